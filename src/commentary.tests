import ./career { Career }
import ./league
import ./record { Interception, Record }

const founded: World = World(1)

fn surname(id: Size) -> Text { founded.players[id].surname }

test "a report tells the goal as it was recorded" {
  cut = Interception { meant_for: 9, taken_by: 6 }
  lost = Move {
    minute: 1,
    side: :away,
    start: :kickoff,
    chain: [10],
    reached: :midfield,
    rapport: 0,
    ending: :cut_out(cut),
  }

  goal = Move {
    ..lost,
    side: :home,
    start: :won_ball,
    chain: [6, 7, 10],
    reached: :box,
    rapport: 80,
    ending: :goal,
  }

  record = Record {
    home: founded.clubs[0].lineup,
    away: founded.clubs[1].lineup,
    moves: [lost, goal],
  }

  played = Match { fixture: league.Fixture { home: 0, away: 1 }, record }
  text = report(founded, played).words().list().join(" ")
  expect text.starts_with("Nether Wallop 1-0 Grange Park 1' GOAL for Nether Wallop, 1-0")
  expect text.contains("{surname(6)} reads {surname(26)}'s pass in midfield.")
  expect text.contains("{surname(7)} plays the old trick with {surname(10)}, who thumps it in")
  expect text.contains("{surname(6)} > {surname(7)} > {surname(10)} Nether Wallop: 1 shot, 2 of 2")
  expect text.contains("Grange Park: 0 shots, 0 of 1 passes.")
}

test "the reports of a season show every goal, with its whole chain of passes" {
  var career = Career(5)
  while not career.world.season.is_over() { _ = career.play_week() }
  for played in career.world.season.matches {
    goals = played.record.moves.filter(move => move.ending == :goal)
    for text in [report(career.world, played), every_move(career.world, played)] {
      expect text.count("GOAL") == goals.size
      flowing = text.words().list().join(" ")
      for goal in goals {
        players = goal.players(played.record.lineup(goal.side))
        expect flowing.contains(players.map(id => career.world.player(id).surname).join(" > "))
      }
    }
  }
}
