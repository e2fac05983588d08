import bytes
import random
import system { FakeDisk }
import ./commands
import ./player { Absence, Player, PlayerId }
import ./record { Ending, Interception, Move, Record, Replacement }
import ./save_file/helpers { RawCareer, honest, load, opened, reserves, tour }
import ./substitution { Substitution }
import ./understanding { Bond, Pair }
import ./world { Deal }

// A file that holds these bytes as its career.
pub fn with_checksum(body: [u8]) -> List<u8> {
  concat([heading, crc.crc32(0, body).be_bytes(), body])
}

pub fn decode_body(body: [u8]) -> Career? { decode(with_checksum(body)) }

// What the next sitting would get, if this career were saved.
pub fn reopened(career: Career) -> Career? { decode(encode(career)) }

fn expect_refused(raw: RawCareer, forge: fn(edit RawCareer)) {
  var forged = copy raw
  forge(edit forged)
  expect load(forged) is none
}

const flu = Absence { excuse: :flu, weeks: 1 }

test "a save is refused if a club's squad breaks the rules" {
  raw = honest(1)
  expect_refused(
    raw,
    (edit forged) => for at in reserves(raw)[..3] { forged.world.players[at].club = none },
  )
  expect_refused(
    raw,
    (edit forged) => for edit player in forged.world.players {
      if player.club is none { player.club = 0 }
    },
  )
  expect_refused(
    raw,
    (edit forged) => for edit player in forged.world.players {
      if player.club == 3 { player.role = :forward }
    },
  )
  expect_refused(
    raw,
    (edit forged) => for id in raw.world.clubs[0].lineup.players[..6] {
      forged.world.players[Int(id)].absence = flu
    },
  )
}

test "a save is refused if a club's plans name a player who isn't its own" {
  raw = honest(1)
  ours = raw.world.clubs[0].lineup.players[0]
  outsider = each(raw.world.clubs[1].lineup.players[0], PlayerId(raw.world.players.size))
  expect_refused(raw, (edit forged) => {
    forged.world.clubs[0].lineup = raw.world.clubs[0].lineup.placing(outsider, 3)
  })

  expect_refused(raw, (edit forged) => { forged.world.clubs[0].training = [Pair(ours, outsider)] })
}

test "a save is refused if a substitution names an outsider, or is planned by a rival" {
  var raw = honest(1)
  starter = raw.world.clubs[0].lineup.players[0]
  entry = Substitution { on: PlayerId(reserves(raw)[0]), off: starter, minute: 46 }
  raw.world.clubs[0].substitutions = [entry]
  expect opened(raw).world.clubs[0].substitutions == [entry]

  theirs = raw.world.clubs[1].lineup.players
  for outsider in [theirs[0], PlayerId(raw.world.players.size)] {
    for other in [Substitution { ..entry, on: outsider }, Substitution { ..entry, off: outsider }] {
      expect_refused(raw, (edit forged) => { forged.world.clubs[0].substitutions = [other] })
    }
  }

  expect_refused(raw, (edit forged) => {
    forged.world.clubs[1].substitutions = [Substitution { ..entry, on: theirs[0], off: theirs[1] }]
  })
}

test "a save is refused if it has a rest that couldn't have been given" {
  var raw = honest(0)
  ours = copy raw.world.clubs[0].lineup.players
  raw.world.clubs[0].resting = copy ours[..reserves(raw).size]
  expect opened(raw).world.available(0).size == 11
  tour(opened(raw))
  expect_refused(raw, (edit forged) => forged.world.clubs[0].resting.push(ours[10]))

  theirs = raw.world.clubs[1].lineup.players[0]
  for outsider in [theirs, PlayerId(raw.world.players.size)] {
    expect_refused(raw, (edit forged) => { forged.world.clubs[0].resting = [outsider] })
  }

  expect_refused(raw, (edit forged) => { forged.world.clubs[1].resting = [theirs] })
  expect_refused(honest(14), (edit forged) => { forged.world.clubs[0].resting = [ours[0]] })

  var with_flu = honest(1)
  with_flu.world.players[Int(ours[0])].absence = flu
  expect load(with_flu) is not none
  expect_refused(with_flu, (edit forged) => { forged.world.clubs[0].resting = [ours[0]] })
}

test "a save is refused if it remembers a shape wrongly, but not for a player who has gone" {
  var raw = honest(1)
  team = raw.world.clubs[0].lineup
  raw.former_lineups[:four_four_two] = team.placing(raw.world.clubs[1].lineup.players[0], 3)
  tour(opened(raw))
  expect_refused(raw, (edit forged) => { forged.former_lineups[:four_three_three] = team })
  expect_refused(raw, (edit forged) => {
    forged.former_lineups[:four_four_two] = team.placing(PlayerId(raw.world.players.size), 3)
  })
}

test "a save is refused if its calendar is impossible" {
  expect_refused(honest(1), (edit forged) => forged.world.season.matches.truncate(3))
  expect_refused(honest(1), (edit forged) => forged.world.season.matches.swap(0, 1))
  expect_refused(honest(7), (edit forged) => {
    forged.world.players[reserves(forged)[0]].absence = flu
  })
}

test "a save is refused if it mentions a player who never was" {
  raw = honest(1)
  nobody = PlayerId(raw.world.players.size)
  team = raw.world.season.matches[0].record.away
  expect_refused(raw, (edit forged) => {
    forged.world.season.matches[0].record.away = team.placing(nobody, 3)
  })

  expect_refused(raw, (edit forged) => {
    forged.world.understanding.bonds[Pair(6, nobody)] = Bond { passes: 1 }
  })

  expect_refused(raw, (edit forged) => {
    forged.rival_deals = [Deal { player: nobody, seller: 1, buyer: 2, fee: 5 }]
  })

  expect_refused(raw, (edit forged) => {
    forged.bid = Deal { player: nobody, seller: 0, buyer: 2, fee: 5 }
  })
}

test "a save is refused if a number is so large that the game could overflow" {
  raw = honest(1)
  huge = 1 << 56
  pair = raw.world.understanding.bonds.keys()[0]
  expect_refused(raw, (edit forged) => { forged.world.rolls = huge })
  expect_refused(raw, (edit forged) => { forged.world.clubs[5].funds = huge })
  expect_refused(raw, (edit forged) => { forged.world.understanding.bonds[pair].passes = huge })
  expect_refused(raw, (edit forged) => { forged.world.understanding.bonds[pair].sessions = huge })
}

test "a save is refused if a player couldn't be in the league" {
  raw = honest(1)
  at = reserves(raw)[0]
  player = raw.world.players[at]
  taken = raw.world.players[reserves(raw)[1]].surname
  impossible = [
    Player { ..player, age: 16 },
    Player { ..player, age: 36 },
    Player { ..player, absence: Absence { ..flu, weeks: 2 } },
    Player { ..player, first_name: "\u{1b}[2J" },
    Player { ..player, first_name: "" },
    Player { ..player, surname: "Van Dyke" },
    Player { ..player, surname: "Z".repeat(21) },
    Player { ..player, surname: taken },
    Player { ..player, surname: "{taken.lower_ascii()}son" },
  ]
  for other in impossible {
    expect_refused(raw, (edit forged) => { forged.world.players[at] = other })
  }
}

test "a save is refused if a match's record couldn't have been played" {
  raw = honest(1)
  record = raw.world.season.matches[0].record
  at = record.moves.find_where(move => move.start == :won_ball) else panic("a pass is cut out")
  lost = record.moves[at - 1]
  to_self = Interception {
    meant_for: lost.chain[lost.chain.size - 1],
    taken_by: record.moves[at].chain[0],
  }

  impossible = [
    Record { ..record, moves: copy record.moves[at..] },
    Record { ..record, moves: [Move { ..lost, start: :kickoff, ending: :cut_out(to_self) }] },
    Record { ..record, moves: [Move { ..record.moves[0], minute: 0 }] },
    Record { ..record, moves: [Move { ..record.moves[0], minute: 91 }] },
    Record { ..record, away: record.home, moves: [] },
  ]
  for other in impossible {
    expect_refused(raw, (edit forged) => { forged.world.season.matches[0].record = other })
  }
}

test "a save is refused if a match has a change that no plan could have made" {
  var raw = honest(1)
  at = raw.world.season.matches.find_where(played => played.fixture.has(0))
    else panic("we play every week")
  played = copy raw.world.season.matches[at]
  (ours, theirs) = if played.fixture.home == 0 {
    (played.record.home, played.record.away)
  } else {
    (played.record.away, played.record.home)
  }

  // Neither move has a completed pass, which the substitute would need to have learned from.
  ending = Ending.cut_out(Interception { meant_for: 9, taken_by: 10 })
  kickoff = Move { ..played.record.moves[0], minute: 46, chain: [10], ending }
  moves: List<Move> = [kickoff, Move { ..kickoff, side: :away, start: :won_ball }]
  made = Replacement { on: PlayerId(reserves(raw)[0]), off: ours.players[10], before: 0 }
  raw.world.season.matches[at].record = Record { ..played.record, moves, replacements: [made] }
  tour(opened(raw))

  impossible = [
    Replacement { ..made, before: 1 },
    Replacement { ..made, before: 2 },
    Replacement { ..made, on: PlayerId(raw.world.players.size) },
    Replacement { ..made, off: theirs.players[10] },
  ]
  for other in impossible {
    expect_refused(raw, (edit forged) => {
      forged.world.season.matches[at].record.replacements = [other]
    })
  }
}

test "a save is refused if a pair has lost passes that the season's records show" {
  raw = honest(1)
  passes = raw.world.season.matches.flat_map(played => played.record.passes())
  pair = passes[passes.size - 1]
  var forged = copy raw
  forged.world.understanding.bonds[pair].passes = passes.count(each => each == pair)
  expect load(forged) is not none
  forged.world.understanding.bonds[pair].passes -= 1
  expect load(forged) is none
}

test "a save is refused if a final table doesn't add up" {
  raw = honest(0)
  expect_refused(raw, (edit forged) => forged.past_tables[0].retain(row => row.club != 0))
  expect_refused(raw, (edit forged) => {
    forged.past_tables[0][0].club = raw.past_tables[0][1].club
  })

  expect_refused(raw, (edit forged) => forged.past_tables[0].reverse())
  expect_refused(raw, (edit forged) => { forged.past_tables[0][0].drawn += 2 })
  expect_refused(raw, (edit forged) => { forged.past_tables[0][0].scored += 1 })
  expect_refused(raw, (edit forged) => {
    forged.past_tables[0][0].won += 1
    forged.past_tables[0][0].lost -= 1
  })
}

test "a save with any byte forged is refused, or else can be played" {
  set_time_limit(120s)

  // Moves and bonds would fill most of the file, so few are kept.
  weeks = each(0, 7, 14)
  var raw = honest(weeks), passed = Set<Pair>()
  for at, edit played in raw.world.season.matches {
    played.record.moves.truncate(if at >= 4 * (weeks - 1) { 12 } else { 0 })
    passed.extend(played.record.passes())
  }

  raw.world.understanding.bonds.retain((pair, _) => passed.has(pair) or pair.high < 16)
  body = bytes.encode(raw)
  var rng = random.new(weeks), played_on = 0
  for _ in 0..200 {
    var forged = copy body
    forged[rng.below(forged.size)] ^= 1 << rng.below(8)
    tour(decode_body(forged) else continue)
    played_on += 1
  }

  expect played_on >= 10
}

test "a career is read back exactly, after every week and every summer" {
  set_time_limit(120s)
  var career = Career(each(2, 3))
  while not career.is_over() {
    if career.world.season.is_over() {
      _ = career.start_next_season()
    } else {
      _ = career.play_week()
    }

    expect reopened(career) == career
  }
}

test "a save that's edited to hold £999,999,999 still opens after a sale" {
  var raw = honest(0)
  raw.world.clubs[0].funds = 999_999_999
  var career = opened(raw)
  _ = commands.respond(edit career, "sell dhillon yes")
  expect career.world.clubs[0].funds > 1_000_000_000
  expect reopened(career) is not none
}

// Plays to the end, with a sale in each window, and opens what would be saved after each order.
fn expect_every_save_to_open(take career: Career) {
  while not career.is_over() {
    ours = career.world.player(career.world.clubs[0].lineup.players[5]).surname
    for line in ["sell {ours} yes", "coach", "play", "play 7", "next"] {
      _ = commands.respond(edit career, line)
      expect reopened(career) is not none
    }
  }
}

type Count = our_money | all_money | rolls | passes | sessions

fn with_count(take raw: RawCareer, count: Count, value: Size) -> RawCareer {
  match count {
    :our_money => raw.world.clubs[0].funds = value
    :all_money => for edit club in raw.world.clubs { club.funds = value }
    :rolls => raw.world.rolls = value
    :passes => for _, edit bond in raw.world.understanding.bonds { bond.passes = value }
    :sessions => for _, edit bond in raw.world.understanding.bonds { bond.sessions = value }
  }

  raw
}

test "a save with the largest count that's accepted can be played to the end, and always opens" {
  set_time_limit(120s)
  raw = honest(each(0, 14))
  count = each(Count.all)
  var accepted: Size = 1_000_000_000, refused: Size = 1 << 56
  while refused - accepted > 1 {
    middle = (accepted + refused) / 2
    if load(with_count(raw, count, middle)) is none { refused = middle } else { accepted = middle }
  }

  expect_every_save_to_open(opened(with_count(raw, count, accepted)))
}

test "a save in which a player is renamed Cobbold still opens once a Cobb could have joined" {
  set_time_limit(120s)
  var raw = honest(0)
  expect surnames_to_come(raw).has("Cobb")
  for edit player in raw.world.players {
    if player.surname == "Dale" { player.surname = "Cobbold" }
  }

  expect_every_save_to_open(opened(raw))
}

// The surnames that the youths of the coming summers get, if nothing is edited.
fn surnames_to_come(raw: RawCareer) -> List<Text> {
  var career = opened(raw)
  while not career.is_over() {
    for line in ["play 7", "next"] { _ = commands.respond(edit career, line) }
  }

  career.world.players[raw.world.players.size..].map(player => copy player.surname)
}

type Renaming = longer | shorter | capitals

test "a save whose surnames resemble those to come can be played to the end, and always opens" {
  set_time_limit(120s)
  var raw = honest(0)
  renaming = each(Renaming.all)
  wanted = surnames_to_come(raw).map(name => match renaming {
    :longer => "{name}son"
    :shorter => "{name.first_bytes(3)}"
    :capitals => name.upper_ascii()
  })

  // Each goes to another of the younger players, unless the save would then be refused.
  var at = 0, renamed = 0
  for surname in wanted {
    while raw.world.players[at].club is none or raw.world.players[at].age > 30 { at += 1 }
    var edited = copy raw
    edited.world.players[at].surname = surname
    if load(edited) is none { continue }
    raw = edited
    at += 1
    renamed += 1
  }

  expect renamed >= 10
  expect_every_save_to_open(opened(raw))
}

test "a save whose surnames leave too few for the youths is refused, or else can be played" {
  set_time_limit(120s)

  // The first few players are named by an initial each, which starts every name with that initial.
  initials = "ABCDEFGHIJKLMNOPQRSTUVWY".first_bytes(each(2, 3, 4, 24))
  var raw = honest(0), at = 0
  for edit player in raw.world.players {
    if player.club is none or player.age > 30 or at >= initials.size {
      player.surname = "X{player.surname}"
    } else {
      player.surname = initials[at..at + 1]
      at += 1
    }
  }

  if initials.size == 2 { expect load(raw) is not none }
  if load(raw) is some(career) { expect_every_save_to_open(career) }
}

test "another kind of file is refused without being read whole"
    with Fs, Disk, FileInfo, FileControl = FakeDisk.new() {
  Fs.files["film"] = List.filled(100_000, u8(0))
  expect SaveFile.open("film") fails NotASave {}
  expect Fs.read never called
}
