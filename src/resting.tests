// Plays careers with arbitrary rests among the other orders, and keeps its own list of who should
// be resting, by the rules in NOTES.md.
import bytes
import random { Rng }
import ./career { Career }
import ./player { PlayerId }
import ./playing { any_player_at, any_surname_at, flowing, say }
import ./world { World }

fn ready_to_play(world: World, resting: [PlayerId]) -> List<PlayerId> {
  world.squad(0).filter(id => world.player(id).absence is none and not resting.has(id))
}

// Gives any order that doesn't move the calendar on, and returns its answer.
fn give_any_order(edit career: Career, edit resting: List<PlayerId>, edit rng: Rng) -> Text {
  id = any_player_at(career.world, 0, edit rng)
  name = copy career.world.player(id).surname
  other = any_surname_at(career.world, 0, edit rng)
  theirs = any_surname_at(career.world, 1 + rng.below(7), edit rng)
  ready = ready_to_play(career.world, resting)
  order = match rng.below(20) {
    0..=9 => {
      if ready.has(id) and ready.size > 11 { resting.push(id) }
      "rest {name}"
    }
    10 => {
      resting.retain(each => each != id)
      "unrest {name}"
    }
    11..=13 => "sell {name} yes"
    14 => "buy {theirs} yes"
    15 | 16 => "sub {name} {other} {rng.between(2, 90)}"
    17 => "swap {name} {other}"
    18 => "unsub {name}"
    else => ["auto", "coach", "formation 433", "formation 532"][rng.below(4)]
  }

  answer = say(edit career, order)
  resting.retain(each => career.world.player(each).club == 0)
  answer
}

fn check_rests(take career: Career, resting: [PlayerId]) {
  names = resting.map(id => career.world.player(id).surname)
  shown = flowing(edit career, "rest")
  expect shown.starts_with("Resting: {if names.is_empty() { "nobody" } else { names.join(", ") }}")
  expect shown.count(" is resting, so ")
    == career.world.clubs[0].lineup.players.count(id => resting.has(id))
  expect say(edit career, "squad").count("resting") == resting.size
  expect ready_to_play(career.world, resting).size >= 11
}

// Plays a week, in which just those who are ready take part, and the first choice among them start.
fn check_week(edit career: Career, resting: [PlayerId]) {
  before = copy career.world
  _ = say(edit career, "play")
  played = career.world.season.matches.last_where(each => each.fixture.has(0))
    else panic("we play every week")
  team = if played.fixture.home == 0 { played.record.home } else { played.record.away }
  ready = ready_to_play(before, resting)
  expect team.players.all(id => ready.has(id))
  expect played.record.replacements.all(made => ready.has(made.on))
  for slot, id in before.clubs[0].lineup.players {
    if ready.has(id) { expect team.players[slot] == id }
  }

  for pair in career.world.understanding.pairs() {
    if not resting.has(pair.low) and not resting.has(pair.high) { continue }
    was = before.understanding.bond(pair)
    now = career.world.understanding.bond(pair)
    is_due = before.clubs[0].training.has(pair)
      and [pair.low, pair.high].all(id => before.player(id).absence is none)
    expect now.passes == was.passes and now.sessions == was.sessions + Int(is_due)
  }
}

test "a resting player misses just one match, through a career of arbitrary rests and deals" {
  set_time_limit(120s)
  seed = each(1..=4)
  var career = Career(seed), rng = random.new(seed), rests = 0, refusals = 0
  while not career.is_over() {
    if career.world.season.is_over() { _ = say(edit career, "next") }
    var resting = List<PlayerId>()
    for _ in 0..if career.world.season.is_window_open() { 20 } else { rng.below(8) } {
      answer = give_any_order(edit career, edit resting, edit rng)
      refusals += Int(answer.contains("couldn't field eleven"))
      check_rests(career, resting)
    }

    expect bytes.try_decode<Career>(bytes.encode(career)) == career and career.is_sound()
    check_week(edit career, resting)
    check_rests(career, [])
    rests += resting.size
  }

  expect rests >= 50 and refusals >= 10
}
