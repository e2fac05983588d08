import ./samples { acquaint, add_team, ids, sample_player }

const star = PlayerId(11)
const spare_keeper = PlayerId(12)

// Eleven modest players who have exchanged this many passes, and two strangers on the bench.
fn with_club(passes: Size, check: fn(Knowledge, Lineup)) {
  var players = List<Player>(), understanding = Understanding.new()
  lineup = add_team(edit players, :four_four_two, 4)
  acquaint(edit understanding, lineup, passes)
  players.extend([sample_player(:midfielder, 9), sample_player(:keeper, 2)])
  check(Knowledge { players, understanding }, lineup)
}

test "a starter changes places, and a reserve sends someone to the bench" {
  with_club(0, (_, lineup) => {
    expect lineup.placing(PlayerId(1), 2).players[..4] == [0, 2, 1, 3]
    expect lineup.placing(star, 2).players[..4] == [0, 1, 11, 3]
  })
}

test "the rating is the average strength of neighbors" {
  with_club(100, (knowledge, lineup) => {
    expect knowledge.rate(lineup) == Rating { talent: 32.0, understanding: 50.0 }
  })
}

test "a hole is what the side loses with a stranger in that place" {
  with_club(100, (knowledge, lineup) => {
    expect knowledge.hole(lineup, 6) == 14.0
    expect knowledge.rate(lineup.placing(star, 6)).understanding == 50.0 - 14.0
    expect knowledge.hole(lineup, 1) == 6.0
  })
}

test "a gap is filled by the reserve who suits it" {
  with_club(100, (knowledge, lineup) => {
    expect knowledge.fill_gaps(lineup, ids(1, 13)) == lineup.placing(spare_keeper, 0)
    expect knowledge.fill_gaps(lineup, ids(0, 13)) == lineup
  })
}

test "a gifted stranger gets into a side of strangers, but not a settled one" {
  with_club(0, (knowledge, lineup) => {
    expect knowledge.improve(lineup, ids(0, 13)).slot_of(star) is some(6 | 7)
  })

  with_club(400, (knowledge, lineup) => { expect knowledge.improve(lineup, ids(0, 13)) == lineup })
}

test "a stranger of the right kind is picked ahead of an old friend of the wrong one" {
  var players = List<Player>(), understanding = Understanding.new()
  lineup = add_team(edit players, :four_four_two, 4)
  players.extend([sample_player(:midfielder, 1), sample_player(:keeper, 1)])
  (outfielder, keeper) = (PlayerId(11), PlayerId(12))
  acquaint(edit understanding, lineup.placing(outfielder, 0), 400)
  acquaint(edit understanding, lineup.placing(keeper, 6), 400)
  knowledge = Knowledge { players, understanding }
  expect knowledge.best_for(lineup, 0, ids(0, 13)) == keeper
  expect knowledge.best_for(lineup, 6, ids(0, 13)) == outfielder
}

test "of those who are equally misplaced the best is picked, and of equals the first" {
  var players = List<Player>(), understanding = Understanding.new()
  lineup = add_team(edit players, :four_four_two, 4)
  players.extend(List.filled(3, sample_player(:defender, 4)))
  expect Knowledge { players, understanding }.best_for(lineup, 0, ids(0, 14)) == 11
  acquaint(edit understanding, lineup.placing(12, 0), 100)
  expect Knowledge { players, understanding }.best_for(lineup, 0, ids(0, 14)) == 12
}
