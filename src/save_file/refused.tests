// Forged saves that have to be refused, with a test for each kind of fault.
import ../player { Absence, Player, PlayerId }
import ../record { Ending, Interception, Move, Record, Replacement }
import ../substitution { Substitution }
import ../understanding { Bond, Pair }
import ../world { Deal }
import ./helpers { RawCareer, honest, load, opened, reserves, tour }

const flu = Absence { excuse: :flu, weeks: 1 }

fn expect_refused(raw: RawCareer, forge: fn(edit RawCareer)) {
  var forged = copy raw
  forge(edit forged)
  expect load(forged) is none
}

test "a save is refused if a club's squad breaks the rules" {
  raw = honest(1)
  expect_refused(
    raw,
    (edit forged) => for at in reserves(raw)[..3] { forged.world.players[at].club = none },
  )
  expect_refused(
    raw,
    (edit forged) => for edit player in forged.world.players {
      if player.club is none { player.club = 0 }
    },
  )
  expect_refused(
    raw,
    (edit forged) => for edit player in forged.world.players {
      if player.club == 3 { player.role = :forward }
    },
  )
  expect_refused(
    raw,
    (edit forged) => for id in raw.world.clubs[0].lineup.players[..6] {
      forged.world.players[Int(id)].absence = flu
    },
  )
}

test "a save is refused if a club's plans name a player who isn't its own" {
  raw = honest(1)
  ours = raw.world.clubs[0].lineup.players[0]
  outsider = each(raw.world.clubs[1].lineup.players[0], PlayerId(raw.world.players.size))
  expect_refused(raw, (edit forged) => {
    forged.world.clubs[0].lineup = raw.world.clubs[0].lineup.placing(outsider, 3)
  })

  expect_refused(raw, (edit forged) => { forged.world.clubs[0].training = [Pair(ours, outsider)] })
}

test "a save is refused if a substitution names an outsider, or is planned by a rival" {
  var raw = honest(1)
  starter = raw.world.clubs[0].lineup.players[0]
  entry = Substitution { on: PlayerId(reserves(raw)[0]), off: starter, minute: 46 }
  raw.world.clubs[0].substitutions = [entry]
  expect opened(raw).world.clubs[0].substitutions == [entry]

  theirs = raw.world.clubs[1].lineup.players
  for outsider in [theirs[0], PlayerId(raw.world.players.size)] {
    for other in [Substitution { ..entry, on: outsider }, Substitution { ..entry, off: outsider }] {
      expect_refused(raw, (edit forged) => { forged.world.clubs[0].substitutions = [other] })
    }
  }

  expect_refused(raw, (edit forged) => {
    forged.world.clubs[1].substitutions = [Substitution { ..entry, on: theirs[0], off: theirs[1] }]
  })
}

test "a save is refused if it has a rest that couldn't have been given" {
  var raw = honest(0)
  ours = copy raw.world.clubs[0].lineup.players
  raw.world.clubs[0].resting = copy ours[..reserves(raw).size]
  expect opened(raw).world.available(0).size == 11
  tour(opened(raw))
  expect_refused(raw, (edit forged) => forged.world.clubs[0].resting.push(ours[10]))

  theirs = raw.world.clubs[1].lineup.players[0]
  for outsider in [theirs, PlayerId(raw.world.players.size)] {
    expect_refused(raw, (edit forged) => { forged.world.clubs[0].resting = [outsider] })
  }

  expect_refused(raw, (edit forged) => { forged.world.clubs[1].resting = [theirs] })
  expect_refused(honest(14), (edit forged) => { forged.world.clubs[0].resting = [ours[0]] })

  var with_flu = honest(1)
  with_flu.world.players[Int(ours[0])].absence = flu
  expect load(with_flu) is not none
  expect_refused(with_flu, (edit forged) => { forged.world.clubs[0].resting = [ours[0]] })
}

test "a save is refused if it remembers a shape wrongly, but not for a player who has gone" {
  var raw = honest(1)
  team = raw.world.clubs[0].lineup
  raw.former_lineups[:four_four_two] = team.placing(raw.world.clubs[1].lineup.players[0], 3)
  tour(opened(raw))
  expect_refused(raw, (edit forged) => { forged.former_lineups[:four_three_three] = team })
  expect_refused(raw, (edit forged) => {
    forged.former_lineups[:four_four_two] = team.placing(PlayerId(raw.world.players.size), 3)
  })
}

test "a save is refused if its calendar is impossible" {
  expect_refused(honest(1), (edit forged) => forged.world.season.matches.truncate(3))
  expect_refused(honest(1), (edit forged) => forged.world.season.matches.swap(0, 1))
  expect_refused(honest(7), (edit forged) => {
    forged.world.players[reserves(forged)[0]].absence = flu
  })
}

test "a save is refused if it mentions a player who never was" {
  raw = honest(1)
  nobody = PlayerId(raw.world.players.size)
  team = raw.world.season.matches[0].record.away
  expect_refused(raw, (edit forged) => {
    forged.world.season.matches[0].record.away = team.placing(nobody, 3)
  })

  expect_refused(raw, (edit forged) => {
    forged.world.understanding.bonds[Pair(6, nobody)] = Bond { passes: 1 }
  })

  expect_refused(raw, (edit forged) => {
    forged.rival_deals = [Deal { player: nobody, seller: 1, buyer: 2, fee: 5 }]
  })

  expect_refused(raw, (edit forged) => {
    forged.bid = Deal { player: nobody, seller: 0, buyer: 2, fee: 5 }
  })
}

test "a save is refused if a number is so large that the game could overflow" {
  raw = honest(1)
  huge = 1 << 56
  pair = raw.world.understanding.bonds.keys()[0]
  expect_refused(raw, (edit forged) => { forged.world.rolls = huge })
  expect_refused(raw, (edit forged) => { forged.world.clubs[5].funds = huge })
  expect_refused(raw, (edit forged) => { forged.world.understanding.bonds[pair].passes = huge })
  expect_refused(raw, (edit forged) => { forged.world.understanding.bonds[pair].sessions = huge })
}

test "a save is refused if a player couldn't be in the league" {
  raw = honest(1)
  at = reserves(raw)[0]
  player = raw.world.players[at]
  taken = raw.world.players[reserves(raw)[1]].surname
  impossible = [
    Player { ..player, age: 16 },
    Player { ..player, age: 36 },
    Player { ..player, absence: Absence { ..flu, weeks: 2 } },
    Player { ..player, first_name: "\u{1b}[2J" },
    Player { ..player, first_name: "" },
    Player { ..player, surname: "Van Dyke" },
    Player { ..player, surname: "Z".repeat(21) },
    Player { ..player, surname: taken },
    Player { ..player, surname: "{taken.lower_ascii()}son" },
  ]
  for other in impossible {
    expect_refused(raw, (edit forged) => { forged.world.players[at] = other })
  }
}

test "a save is refused if a match's record couldn't have been played" {
  raw = honest(1)
  record = raw.world.season.matches[0].record
  at = record.moves.find_where(move => move.start == :won_ball) else panic("a pass is cut out")
  lost = record.moves[at - 1]
  to_self = Interception {
    meant_for: lost.chain[lost.chain.size - 1],
    taken_by: record.moves[at].chain[0],
  }

  impossible = [
    Record { ..record, moves: copy record.moves[at..] },
    Record { ..record, moves: [Move { ..lost, start: :kickoff, ending: :cut_out(to_self) }] },
    Record { ..record, moves: [Move { ..record.moves[0], minute: 0 }] },
    Record { ..record, moves: [Move { ..record.moves[0], minute: 91 }] },
    Record { ..record, away: record.home, moves: [] },
  ]
  for other in impossible {
    expect_refused(raw, (edit forged) => { forged.world.season.matches[0].record = other })
  }
}

test "a save is refused if a match has a change that no plan could have made" {
  var raw = honest(1)
  at = raw.world.season.matches.find_where(played => played.fixture.has(0))
    else panic("we play every week")
  played = copy raw.world.season.matches[at]
  (ours, theirs) = if played.fixture.home == 0 {
    (played.record.home, played.record.away)
  } else {
    (played.record.away, played.record.home)
  }

  // Neither move has a completed pass, which the substitute would need to have learned from.
  ending = Ending.cut_out(Interception { meant_for: 9, taken_by: 10 })
  kickoff = Move { ..played.record.moves[0], minute: 46, chain: [10], ending }
  moves: List<Move> = [kickoff, Move { ..kickoff, side: :away, start: :won_ball }]
  made = Replacement { on: PlayerId(reserves(raw)[0]), off: ours.players[10], before: 0 }
  raw.world.season.matches[at].record = Record { ..played.record, moves, replacements: [made] }
  tour(opened(raw))

  impossible = [
    Replacement { ..made, before: 1 },
    Replacement { ..made, before: 2 },
    Replacement { ..made, on: PlayerId(raw.world.players.size) },
    Replacement { ..made, off: theirs.players[10] },
  ]
  for other in impossible {
    expect_refused(raw, (edit forged) => {
      forged.world.season.matches[at].record.replacements = [other]
    })
  }
}

test "a save is refused if a pair has lost passes that the season's records show" {
  raw = honest(1)
  passes = raw.world.season.matches.flat_map(played => played.record.passes())
  pair = passes[passes.size - 1]
  var forged = copy raw
  forged.world.understanding.bonds[pair].passes = passes.count(each => each == pair)
  expect load(forged) is not none
  forged.world.understanding.bonds[pair].passes -= 1
  expect load(forged) is none
}

test "a save is refused if a final table doesn't add up" {
  raw = honest(0)
  expect_refused(raw, (edit forged) => forged.past_tables[0].retain(row => row.club != 0))
  expect_refused(raw, (edit forged) => {
    forged.past_tables[0][0].club = raw.past_tables[0][1].club
  })

  expect_refused(raw, (edit forged) => forged.past_tables[0].reverse())
  expect_refused(raw, (edit forged) => { forged.past_tables[0][0].drawn += 2 })
  expect_refused(raw, (edit forged) => { forged.past_tables[0][0].scored += 1 })
  expect_refused(raw, (edit forged) => {
    forged.past_tables[0][0].won += 1
    forged.past_tables[0][0].lost -= 1
  })
}
