import ./samples { ids }

fn move_by(side: Side, take chain: List<Slot>, ending: Ending) -> Move {
  Move { minute: 1, side, start: :won_ball, chain, reached: :box, rapport: 0, ending }
}

fn sample_record() -> Record {
  Record {
    home: Lineup { formation: :four_four_two, players: ids(0, 11) },
    away: Lineup { formation: :four_four_two, players: ids(20, 31) },
    moves: [
      move_by(:home, [6, 9, 6], :goal),
      move_by(:away, [9], :cut_out(Interception { meant_for: 10, taken_by: 7 })),
      move_by(:home, [7, 10], :saved),
      move_by(:away, [0, 2], :wide),
    ],
  }
}

test "the score is counted from the moves" {
  expect sample_record().goals(:home) == 1 and sample_record().goals(:away) == 0
}

test "each completed pass is listed, and an intercepted one isn't" {
  expect sample_record().passes() == [Pair(6, 9), Pair(6, 9), Pair(7, 10), Pair(20, 22)]
}
