const ash = PlayerId(0)
const bell = PlayerId(1)
const cole = PlayerId(2)

test "a pass in either direction teaches both players, and nobody else" {
  var understanding = Understanding.new()
  understanding.add_passes([Pair(ash, bell), Pair(bell, ash), Pair(bell, cole)])
  expect understanding.bond(Pair(ash, bell)) == Bond { passes: 2 }
  expect understanding.bond(Pair(cole, bell)) == Bond { passes: 1 }
  expect understanding.bond(Pair(ash, cole)) == Bond {}
}

test "a training session is worth twelve passes" {
  var understanding = Understanding.new()
  understanding.add_sessions([Pair(ash, bell)])
  expect understanding.level(bell, ash) == Bond { passes: 12 }.level()
  expect understanding.level(ash, cole) == 0
}

test "understanding grows more and more slowly" {
  expect [0, 25, 100, 400, 1_000_000].map(passes => Bond { passes }.level()) == [0, 20, 50, 80, 99]
  expect Bond { passes: 1 << 56, sessions: 1 << 56 }.level() == 99
}
