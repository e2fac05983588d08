// Reads the manager's commands a line at a time, and prints the answers.
import cli
import io
import ./career { Career }
import ./commands

// Manage a village soccer club for five seasons. Type `help` in the game for its commands.
data Options {
  seed: Int?,  // found the league from this number, to play the same one again
}

Options is cli.Cli { seed as "--seed N" }

const random_seed_count = 1_000_000

fn run(options: Options) {
  var career = Career(options.seed else Random.below(random_seed_count))
  var input = io.stdin()
  is_interactive = Terminal.is_terminal(:input)
  io.write_stdout(commands.welcome(career))
  loop {
    io.write_stdout(if is_interactive { "\n> " } else { "\n" })
    line = input.read_line() else return
    :show(text) = commands.respond(edit career, line.utf8_lossy()) else return
    io.write_stdout(text)
  }
}

fn main() -> u8 {
  options = cli.read<Options>("eleven") catch e { return cli.report(e) }
  run(options) catch e { return io.report(1, "eleven: {e}") }
  0
}
