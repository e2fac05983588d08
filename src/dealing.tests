// Makes arbitrary deals while players rest, and holds what each says against `lineup`.
import random { Rng }
import ./career { Career }
import ./playing { any_surname_at, flowing, say }

// What our `lineup` screen shows. `team` is its pitch and table, and each stand-in is in the words
// that a deal would use.
data Shown { strength: Text, team: Text, bench: Text, stand_ins: List<Text> }

fn read_lineup(edit career: Career) -> Shown {
  screen = flowing(edit career, "lineup")
  (team, some(bench)) = screen.cut_text("Bench:") else panic("a lineup has a bench")
  (_, some(rating)) = team.cut_text("Strength ") else panic("a lineup has a strength")
  words = bench.words().list()
  var stand_ins = List<Text>()
  for at in 0..words.size {
    if words[at..] is [missing, "is", "resting,", "so", name, "stands", "in.", ..] {
      stand_ins.push("{name} stands in for {missing}.")
    }
  }

  Shown { strength: rating.cut(' ').0, team, bench, stand_ins }
}

// Makes the deal if it's allowed, and returns the number of new stand-ins.
fn check_deal(edit career: Career, verb: Str, name: Str) -> Size {
  before = read_lineup(edit career)
  first_choice = career.world.clubs[0].lineup.players.map(id => career.world.player(id).surname)
  (asked, _) = flowing(edit career, "{verb} {name}").cut_text(" Type `")
  terms = asked.strip_prefix("We can ") else return 0
  expect flowing(edit career, "{verb} {name} yes").starts_with("Done: we {terms} We have £")
  after = read_lineup(edit career)

  expect terms.contains("starts on the bench") == after.bench.contains(" {name} (")
  expect terms.contains("The first team is untouched.")
    == (verb == "sell" and not first_choice.has(name) and after.team == before.team)

  news = after.stand_ins.filter(each => not before.stand_ins.has(each))
  expect terms.count(" stands in ") == news.size
  expect terms.contains("This week") == not news.is_empty()
  strengths = "This week's strength goes from {before.strength} to {after.strength}."
  if not news.is_empty() { expect terms.ends_with(". {news.join(" ")} {strengths}") }
  news.size
}

test "what `buy` and `sell` say about who plays this week agrees with `lineup` after the deal" {
  set_time_limit(120s)
  seed = each(1..=4)
  var career = Career(seed), rng = random.new(seed), counts = Set<(Text, Size)>()
  while not career.is_over() {
    for _ in 0..if career.world.season.is_window_open() { 8 } else { 0 } {
      var dealing = copy career
      for _ in 0..12 {
        ours = any_surname_at(dealing.world, 0, edit rng)
        other = any_surname_at(dealing.world, 0, edit rng)
        theirs = any_surname_at(dealing.world, 1 + rng.below(7), edit rng)
        match rng.below(10) {
          0..=3 => _ = say(edit dealing, "rest {ours}")
          4 => _ = say(edit dealing, "sub {ours} {other} 60")
          5 => _ = say(edit dealing, "swap {ours} {other}")
          6 | 7 => counts.add(("sell", check_deal(edit dealing, "sell", ours)))
          else => counts.add(("buy", check_deal(edit dealing, "buy", theirs)))
        }
      }
    }

    _ = say(edit career, if career.world.season.is_over() { "next" } else { "play 7" })
  }

  expect counts.has(("buy", 1)) and counts.has(("sell", 1)) and counts.has(("sell", 2))
}
