import ./lineup { Lineup }
import ./record { Move }
import ./samples { ids }

type Goals = Int where 0 <= it <= 4

fn record_of(home_goals: Size, away_goals: Size) -> Record {
  goal = Move {
    minute: 1,
    side: :home,
    start: :won_ball,
    chain: [6, 9],
    reached: :box,
    rapport: 0,
    ending: :goal,
  }

  Record {
    home: Lineup { formation: :four_four_two, players: ids(0, 11) },
    away: Lineup { formation: :four_four_two, players: ids(11, 22) },
    moves: List.filled(home_goals, goal)
      + [Move { ..goal, ending: :saved }]
      + List.filled(away_goals, Move { ..goal, side: :away }),
  }
}

test "every club plays once a week, and never three times running at home or away" {
  season = Season(each(0..8))
  for club in 0..8 {
    var venues = ""
    for week in 0..14 {
      own = season.fixtures_in(week).filter(fixture => fixture.has(club))
      expect own.size == 1
      venues.add(if own[0].home == club { "H" } else { "A" })
    }

    expect not venues.contains("HHH") and not venues.contains("AAA")
  }
}

test "ties go to goal difference, then goals scored, then the clubs' own order" {
  var season = Season(0)
  for (home, away) in [(1, 0), (2, 1), (3, 0), (2, 2)] { season.enter(record_of(home, away)) }
  expect season.fixtures_in(0).map(each => (each.home, each.away))
    == [(0, 7), (1, 6), (5, 2), (3, 4)]
  expect season.table().map(row => row.club) == [5, 1, 0, 3, 4, 6, 7, 2]
  expect season.table().map(row => row.points()) == [3, 3, 3, 1, 1, 0, 0, 0]
  expect season.position(5) == 1 and season.position(2) == 8
}

test "the table balances" (draw: Draw, scores: List<(Goals, Goals)>) {
  var season = Season(draw)
  played = scores.first_items(56)
  for (home, away) in played { season.enter(record_of(home, away)) }
  rows = season.table()
  expect rows.sum(row => row.scored) == played.sum(((home, away)) => home + away)
  expect rows.sum(row => row.goal_difference()) == 0
  expect rows.sum(row => row.played()) == 2 * played.size
  expect rows.sum(row => row.points())
    == played.sum(((home, away)) => if home == away { 2 } else { 3 })
}
