// A forged save that's accepted has to be playable, and what it leads to has to open in its turn.
import bytes
import random
import ../career { Career }
import ../commands
import ../save_file { decode_body, reopened }
import ../understanding { Pair }
import ./helpers { RawCareer, honest, load, opened, tour }

// Plays to the end, with a sale in each window, and opens what would be saved after each order.
fn expect_every_save_to_open(take career: Career) {
  while not career.is_over() {
    ours = career.world.player(career.world.clubs[0].lineup.players[5]).surname
    for line in ["sell {ours} yes", "coach", "play", "play 7", "next"] {
      _ = commands.respond(edit career, line)
      expect reopened(career) is not none
    }
  }
}

test "a save with any byte forged is refused, or else can be played" {
  set_time_limit(120s)

  // Moves and bonds would fill most of the file, so few are kept.
  weeks = each(0, 7, 14)
  var raw = honest(weeks), passed = Set<Pair>()
  for at, edit played in raw.world.season.matches {
    played.record.moves.truncate(if at >= 4 * (weeks - 1) { 12 } else { 0 })
    passed.extend(played.record.passes())
  }

  raw.world.understanding.bonds.retain((pair, _) => passed.has(pair) or pair.high < 16)
  body = bytes.encode(raw)
  var rng = random.new(weeks), played_on = 0
  for _ in 0..200 {
    var forged = copy body
    forged[rng.below(forged.size)] ^= 1 << rng.below(8)
    tour(decode_body(forged) else continue)
    played_on += 1
  }

  expect played_on >= 10
}

test "a save that's edited to hold £999,999,999 still opens after a sale" {
  var raw = honest(0)
  raw.world.clubs[0].funds = 999_999_999
  var career = opened(raw)
  _ = commands.respond(edit career, "sell dhillon yes")
  expect career.world.clubs[0].funds > 1_000_000_000
  expect reopened(career) is not none
}

type Count = our_money | all_money | rolls | passes | sessions

fn with_count(take raw: RawCareer, count: Count, value: Size) -> RawCareer {
  match count {
    :our_money => raw.world.clubs[0].funds = value
    :all_money => for edit club in raw.world.clubs { club.funds = value }
    :rolls => raw.world.rolls = value
    :passes => for _, edit bond in raw.world.understanding.bonds { bond.passes = value }
    :sessions => for _, edit bond in raw.world.understanding.bonds { bond.sessions = value }
  }

  raw
}

test "a save with the largest count that's accepted can be played to the end, and always opens" {
  set_time_limit(120s)
  raw = honest(each(0, 14))
  count = each(Count.all)
  var accepted: Size = 1_000_000_000, refused: Size = 1 << 56
  while refused - accepted > 1 {
    middle = (accepted + refused) / 2
    if load(with_count(raw, count, middle)) is none { refused = middle } else { accepted = middle }
  }

  expect_every_save_to_open(opened(with_count(raw, count, accepted)))
}

// The surnames that the youths of the coming summers get, if nothing is edited.
fn surnames_to_come(raw: RawCareer) -> List<Text> {
  var career = opened(raw)
  while not career.is_over() {
    for line in ["play 7", "next"] { _ = commands.respond(edit career, line) }
  }

  career.world.players[raw.world.players.size..].map(player => copy player.surname)
}

test "a save in which a player is renamed Cobbold still opens once a Cobb could have joined" {
  set_time_limit(120s)
  var raw = honest(0)
  expect surnames_to_come(raw).has("Cobb")
  for edit player in raw.world.players {
    if player.surname == "Dale" { player.surname = "Cobbold" }
  }

  expect_every_save_to_open(opened(raw))
}

type Renaming = longer | shorter | capitals

test "a save whose surnames resemble those to come can be played to the end, and always opens" {
  set_time_limit(120s)
  var raw = honest(0)
  renaming = each(Renaming.all)
  wanted = surnames_to_come(raw).map(name => match renaming {
    :longer => "{name}son"
    :shorter => "{name.first_bytes(3)}"
    :capitals => name.upper_ascii()
  })

  // Each goes to another of the younger players, unless the save would then be refused.
  var at = 0, renamed = 0
  for surname in wanted {
    while raw.world.players[at].club is none or raw.world.players[at].age > 30 { at += 1 }
    var edited = copy raw
    edited.world.players[at].surname = surname
    if load(edited) is none { continue }
    raw = edited
    at += 1
    renamed += 1
  }

  expect renamed >= 10
  expect_every_save_to_open(opened(raw))
}

test "a save whose surnames leave too few for the youths is refused, or else can be played" {
  set_time_limit(120s)

  // The first few players are named by an initial each, which starts every name with that initial.
  initials = "ABCDEFGHIJKLMNOPQRSTUVWY".first_bytes(each(2, 3, 4, 24))
  var raw = honest(0), at = 0
  for edit player in raw.world.players {
    if player.club is none or player.age > 30 or at >= initials.size {
      player.surname = "X{player.surname}"
    } else {
      player.surname = initials[at..at + 1]
      at += 1
    }
  }

  if initials.size == 2 { expect load(raw) is not none }
  if load(raw) is some(career) { expect_every_save_to_open(career) }
}
