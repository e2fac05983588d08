// Plays careers with arbitrary plans, and works out from the `lineup` screen and the rules in
// NOTES.md who should have been on the pitch for each move.
import random { Rng }
import ./career { Career }
import ./club { club_name }
import ./league { Match }
import ./playing { any_surname_at, say, single_spaced }
import ./record { Side }
import ./understanding { Bond, Pair }
import ./world { World }

// A line of the plan, as it's shown.
data Entry { on: PlayerId, off: PlayerId, minute: Int, condition: Text, is_idle: Bool }

fn named(world: World, surname: Str) -> PlayerId {
  world.squad(0).first_where(id => world.player(id).surname == surname)
    else panic("the plan names our own players")
}

fn plan_shown(take career: Career) -> List<Entry> {
  screen = say(edit career, "lineup")
  (_, some(plan)) = screen.cut_text(" planned\n") else return []
  plan.lines().map(line => {
    words = line.words().list()
    [on, "for", off, "from", minute, ..] = words else panic("each line is an entry")
    Entry {
      on: named(career.world, on),
      off: named(career.world, off),
      minute: minute.trim_suffix("'").to_int() else panic("a minute is a number"),
      condition: if words.get(5) == "if" { words[6] } else { "always" },
      is_idle: line.ends_with(" (not this week)"),
    }
  })
}

fn holds(condition: Str, ours: Int, theirs: Int) -> Bool {
  match condition {
    "ahead" => ours > theirs
    "behind" => ours < theirs
    "settled" => ours >= theirs + 2 or theirs >= ours + 2
    else => true
  }
}

// What `moves` should say of our match, and the passes that it should teach.
data Replay { words: Text = "", passes: Map<Pair, Int> = Map(), changes: Size = 0 }

fn replay(before: Career, after: World, played: Match) -> Replay {
  clubs = [played.fixture.home, played.fixture.away]
  us = if clubs[0] == 0 { 0 } else { 1 }
  var pitch = clubs.map(club => copy before.world.team_sheet(club).players)
  var waiting = plan_shown(before).filter(entry => not entry.is_idle)
  var goals = [0, 0], seen = Replay {}
  for move in played.record.moves {
    due = waiting.filter(entry => {
      (move.start == :kickoff or move.start == :goal_kick)
        and move.minute >= entry.minute
        and holds(entry.condition, goals[us], goals[1 - us])
    })

    waiting.retain(entry => not due.has(entry))
    for entry in due {
      slot = pitch[us].find(entry.off) else panic("the one to go off is playing")
      pitch[us][slot] = entry.on
      who = "{after.player(entry.on).surname} for {after.player(entry.off).surname}"
      seen.words.add(" {move.minute}' SUB for Nether Wallop: {who}")
      seen.changes += 1
    }

    side = if move.side == Side.home { 0 } else { 1 }
    chain = move.chain.map(slot => pitch[side][slot])
    for step in 1..chain.size { seen.passes.increment(Pair(chain[step - 1], chain[step])) }
    ending = match move.ending {
      :goal => "GOAL"
      :saved => "saved"
      :wide => "wide"
      :cut_out(pass) => "cut out by {after.player(pitch[1 - side][pass.taken_by]).surname}"
    }

    names = chain.map(id => after.player(id).surname).join(" > ")
    seen.words.add(" {move.minute}' {club_name(clubs[side])} {names}: {ending}")
    if move.ending == :goal { goals[side] += 1 }

    // The last pass was played with that pair's understanding as it stood after training.
    last = if move.ending is :cut_out(pass) {
      Pair(chain[chain.size - 1], pitch[side][pass.meant_for])
    } else {
      Pair(chain[chain.size - 1], chain[chain.size - 2])
    }

    sessions = after.understanding.bond(last).sessions
    expect move.rapport == Bond { ..before.world.understanding.bond(last), sessions }.level()
  }

  seen
}

// Plays a week, and returns the number of changes that we made.
fn check_week(edit career: Career) -> Size {
  before = copy career
  report = say(edit career, "play")
  world = copy career.world
  matches = world.season.matches[before.world.season.matches.size..]
  expect matches.all(played => played.fixture.has(0) or played.record.replacements.is_empty())
  played = matches.first_where(each => each.fixture.has(0)) else panic("we play every week")
  expected = replay(before, world, played)
  expect report.count("SUB") == expected.changes
  moves = single_spaced(say(edit career, "moves").lines()[1..].join(" "))
  expect " {moves}" == expected.words

  ours = before.world.squad(0)
  for pair in world.understanding.pairs() + expected.passes.keys() {
    if not ours.has(pair.low) and not ours.has(pair.high) { continue }
    expect world.understanding.bond(pair).passes
      == before.world.understanding.bond(pair).passes + (expected.passes.get(pair) else 0)
  }

  expected.changes
}

// The marks are right, and each understudy who is called for starts. Returns how many do.
fn check_team(career: Career) -> Size {
  first_choice = career.world.clubs[0].lineup
  starters = career.world.team_sheet(0).players
  var standing_in = 0
  for entry in plan_shown(career) {
    is_fit = career.world.player(entry.on).absence is none
    expect entry.is_idle != (starters.has(entry.off) and is_fit and not starters.has(entry.on))
    slot = first_choice.slot_of(entry.off) else continue
    if career.world.player(entry.off).absence is none { continue }
    if is_fit and not first_choice.players.has(entry.on) {
      expect starters[slot] == entry.on
      standing_in += 1
    }
  }

  standing_in
}

// Just the entries of those who have left are gone, and their understudies have their places.
fn check_departures(before: World, after: World) {
  squad = after.squad(0)
  was = before.clubs[0]
  expect after.clubs[0].substitutions
    == was.substitutions.filter(entry => squad.has(entry.on) and squad.has(entry.off))
  for entry in was.substitutions {
    slot = was.lineup.slot_of(entry.off) else continue
    if not squad.has(entry.off) and squad.has(entry.on) and not was.lineup.players.has(entry.on) {
      expect after.clubs[0].lineup.players[slot] == entry.on
    }
  }
}

fn any_order(world: World, edit rng: Rng) -> Text {
  one = any_surname_at(world, 0, edit rng)
  other = any_surname_at(world, 0, edit rng)
  minute = [2, 45, 46, 47, 90, rng.between(2, 90), rng.between(2, 90)][rng.below(7)]
  condition = ["", "", "ahead", "behind", "settled"][rng.below(5)]
  match rng.below(20) {
    0 => "swap {one} {other}"
    1..=3 => "unsub {one}"
    4 => ["auto", "coach", "formation 433", "formation 532"][rng.below(4)]
    5 | 6 => "sell {one} yes"
    else => "sub {one} {other} {minute} {condition}"
  }
}

test "the plan that's shown is carried out, through a career of arbitrary plans" {
  set_time_limit(120s)
  seed = each(1..=6)
  var career = Career(seed), rng = random.new(seed), changes = 0, understudies = 0
  while not career.is_over() {
    for _ in 0..5 {
      order = if career.world.season.is_over() { "next" } else { any_order(career.world, edit rng) }
      before = copy career.world
      _ = say(edit career, order)
      if not order.contains("sub ") { check_departures(before, career.world) }
    }

    understudies += check_team(career)
    changes += check_week(edit career)
    expect career.is_sound()
  }

  expect changes >= 30 and understudies >= 1
}
