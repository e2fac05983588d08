// `train`, `untrain` and `coach`.
import ../playing { say }
import ../understanding { Pair }
import ./helpers { expect_refusal, fresh, name }

test "a training plan holds three pairs, and repeats each week" {
  var career = fresh()
  for partner in [1, 2, 3] { _ = say(edit career, "train {name(13)} {name(partner)}") }
  expect_refusal(career, "train {name(1)} {name(13)}", "already train together")
  expect_refusal(career, "train {name(4)} {name(13)}", "only 3 pairs a week")
  expect_refusal(career, "train {name(4)} {name(4)}", "It takes two")
  expect say(edit career, "untrain {name(3)}").contains("2 of 3")

  pair = Pair(1, 13)
  expect say(edit career, "play 2").count("{name(1)} & {name(13)} ") >= 2
  expect career.world.understanding.bond(pair).sessions
    == fresh().world.understanding.bond(pair).sessions + 2
  expect say(edit career, "untrain").contains("0 of 3")
  expect say(edit career, "coach").contains("3 of 3")
}
