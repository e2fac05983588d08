import ./career { Career }
import ./league
import ./playing { single_spaced }
import ./record { Interception, Record, Replacement }

const founded: World = World(1)

fn surname(id: Size) -> Text { founded.players[id].surname }

test "a report tells the goal as it was recorded" {
  cut = Interception { meant_for: 9, taken_by: 6 }
  lost = Move {
    minute: 1,
    side: :away,
    start: :kickoff,
    chain: [10],
    reached: :midfield,
    rapport: 0,
    ending: :cut_out(cut),
  }

  goal = Move {
    ..lost,
    side: :home,
    start: :won_ball,
    chain: [6, 7, 10],
    reached: :box,
    rapport: 80,
    ending: :goal,
  }

  record = Record {
    home: founded.clubs[0].lineup,
    away: founded.clubs[1].lineup,
    moves: [lost, goal],
  }

  played = Match { fixture: league.Fixture { home: 0, away: 1 }, record }
  text = single_spaced(report(founded, played))
  expect text.starts_with("Nether Wallop 1-0 Grange Park 1' GOAL for Nether Wallop, 1-0")
  expect text.contains("{surname(6)} reads {surname(26)}'s pass in midfield.")
  expect text.contains("{surname(7)} plays the old trick with {surname(10)}, who thumps it in")
  expect text.contains("{surname(6)} > {surname(7)} > {surname(10)} Nether Wallop: 1 shot, 2 of 2")
  expect text.contains("Grange Park: 0 shots, 0 of 1 passes.")
}

// We're away, and change a midfielder and the keeper between two spells of the same three moves.
fn match_with_changes() -> Match {
  lost = Move {
    minute: 10,
    side: :away,
    start: :goal_kick,
    chain: [0, 2, 6, 7],
    reached: :midfield,
    rapport: 0,
    ending: :cut_out(Interception { meant_for: 6, taken_by: 5 }),
  }

  goal = Move { ..lost, side: :home, start: :won_ball, chain: [5, 9], ending: :goal }
  won = Move {
    ..lost,
    side: :home,
    start: :from_keeper,
    chain: [0],
    ending: :cut_out(Interception { meant_for: 2, taken_by: 6 }),
  }

  spell: List<Move> = [lost, goal, won]
  record = Record {
    home: founded.clubs[1].lineup,
    away: founded.clubs[0].lineup,
    moves: spell + spell.map(move => Move { ..move, minute: 50 }),
    replacements: [
      Replacement { on: 13, off: 6, before: 3 },
      Replacement { on: 11, off: 0, before: 3 },
    ],
  }

  Match { fixture: league.Fixture { home: 1, away: 0 }, record }
}

test "`moves` shows each change before the next move, and names whoever was on the pitch" {
  lines = every_move(founded, match_with_changes()).lines()
  expect lines[1].contains("{surname(0)} > {surname(2)} > {surname(6)} > {surname(7)}:")
  expect lines[3].ends_with("cut out by {surname(6)}")
  expect lines[4] == "  50'  SUB for Nether Wallop: {surname(13)} for {surname(6)}"
  expect lines[5] == "  50'  SUB for Nether Wallop: {surname(11)} for {surname(0)}"
  expect lines[6].contains("{surname(11)} > {surname(2)} > {surname(13)} > {surname(7)}:")
  expect lines[8].ends_with("cut out by {surname(13)}")
}

test "a report's keepers and passing figures are those of whoever was on the pitch" {
  played = match_with_changes()
  text = single_spaced(report(founded, played))
  (before, some(after)) = text.cut_text("50' SUB for") else panic("there was a change")
  expect before.contains("beats {surname(0)} from") and after.contains("beats {surname(11)} from")
  traffic = Broadcast { played, world: founded }.traffic(:away)
  expect traffic.size == 6 and traffic[Pair(0, 2)] == traffic[Pair(2, 11)]
  expect traffic[Pair(6, 7)] == Traffic { completed: 1, lost: 1 }
  expect traffic[Pair(7, 13)] == Traffic { completed: 1, lost: 1 }
}

test "the reports of a season show every goal, with its whole chain of passes" {
  var career = Career(5)
  while not career.world.season.is_over() { _ = career.play_week() }
  for played in career.world.season.matches {
    goals = played.record.moves.filter(move => move.ending == :goal)
    for text in [report(career.world, played), every_move(career.world, played)] {
      expect text.count("GOAL") == goals.size
      flowing = single_spaced(text)
      for goal in goals {
        players = goal.chain.map(slot => played.record.lineup(goal.side).players[slot])
        expect flowing.contains(players.map(id => career.world.player(id).surname).join(" > "))
      }
    }
  }
}
