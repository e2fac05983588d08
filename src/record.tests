import ./samples { ids }

fn move_by(side: Side, take chain: List<Slot>, ending: Ending) -> Move {
  Move { minute: 1, side, start: :won_ball, chain, reached: :box, rapport: 0, ending }
}

fn sample_record() -> Record {
  Record {
    home: Lineup { formation: :four_four_two, players: ids(0, 11) },
    away: Lineup { formation: :four_four_two, players: ids(20, 31) },
    moves: [
      move_by(:home, [6, 9, 6], :goal),
      move_by(:away, [9], :cut_out(Interception { meant_for: 10, taken_by: 7 })),
      move_by(:home, [7, 10], :saved),
      move_by(:away, [0, 2], :wide),
    ],
  }
}

test "the score is counted from the moves" {
  expect sample_record().goals(:home) == 1 and sample_record().goals(:away) == 0
}

test "each completed pass is listed, and an intercepted one isn't" {
  expect sample_record().passes() == [Pair(6, 9), Pair(6, 9), Pair(7, 10), Pair(20, 22)]
}

test "a substitute has the passes of that place from the next move on, and not before" {
  replacements: List<Replacement> = [
    Replacement { on: 11, off: 7, before: 2 },
    Replacement { on: 12, off: 6, before: 1 },
    Replacement { on: 13, off: 2, before: 1 },
  ]
  expect Record { ..sample_record(), replacements }.passes()
    == [Pair(6, 9), Pair(6, 9), Pair(10, 11), Pair(20, 22)]
}
