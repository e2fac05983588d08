// Reads the manager's commands a line at a time, and prints the answers.
import cli
import io
import ./career { Career }
import ./commands
import ./save_file { NotASave, SaveFile }

// Manage a village soccer club for five seasons. Type `help` in the game for its commands.
data Options {
  seed: Int?,       // found the league from this number, to play the same one again
  save: cli.File?,  // keep the game in this file, and carry on from it if it exists
}

Options is cli.Cli { seed as "--seed N", save as "--save FILE" }

const random_seed_count = 1_000_000

data OtherLeague { seed: Int }

// The career to play, and the words that greet its manager.
fn begin(seed: Int?, file: SaveFile?) -> (Career, Text) {
  if file is some(kept) and kept.load() is some(career) {
    if seed is some(asked) and asked != career.world.seed {
      fail OtherLeague { seed: career.world.seed }
    }

    greeting = commands.welcome_back(career)
    return (career, greeting)
  }

  career = Career(seed else Random.below(random_seed_count))
  greeting = commands.welcome(career, is_saved: file is not none)
  (career, greeting)
}

fn run(options: Options) {
  var file = options.save.map(named => SaveFile.open(named.path()))
  (first, greeting) = begin(options.seed, file)
  var career = first, answer = greeting, input = io.stdin()
  prompt = if Terminal.is_terminal(:input) { "\n> " } else { "\n" }
  loop {
    // Saving comes first, so that nothing which the manager has seen can be lost.
    // allow(slow-guard): checking a career takes about as long as writing it
    if edit file is some(kept) { kept.save(career) }
    io.write_stdout(answer + prompt)
    line = input.read_line() else return
    :show(text) = commands.respond(edit career, line.utf8_lossy()) else return
    answer = text
  }
}

fn main() -> u8 {
  options = cli.read<Options>("eleven") catch e { return cli.report(e) }
  run(options) catch e {
    return match e {
      NotASave(_) => io.report(1, "eleven: that file isn't a saved game, or is damaged")
      OtherLeague(saved) =>
        io.report(2, "eleven: that file holds league {saved.seed}, so leave out --seed")
      io.Error(error) => io.report(1, "eleven: {error}")
    }
  }

  0
}
