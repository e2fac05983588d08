// `train`, `untrain` and `coach`.
import ../career { Career }
import ../playing { say }
import ../understanding { Pair }
import ./helpers { expect_answer, expect_refusal, fresh, name }

test "a training plan holds three pairs, and repeats each week" {
  var career = fresh()
  for partner in [1, 2, 3] { _ = say(edit career, "train {name(13)} {name(partner)}") }
  expect_refusal(career, "train {name(1)} {name(13)}", "already train together")
  expect_refusal(career, "train {name(4)} {name(13)}", "only 3 pairs a week")
  expect_refusal(career, "train {name(4)} {name(4)}", "It takes two")
  expect say(edit career, "untrain {name(3)}").contains("2 of 3")

  pair = Pair(1, 13)
  expect say(edit career, "play 2").count("{name(1)} & {name(13)} ") >= 2
  expect career.world.understanding.bond(pair).sessions
    == fresh().world.understanding.bond(pair).sessions + 2
  expect say(edit career, "untrain").contains("0 of 3")
  expect say(edit career, "coach").contains("3 of 3")
}

test "`coach` picks the weakest pairs of this week's team, and `untrain` drops them" {
  var career = Career(3)
  expect_answer(
    edit career,
    "coach",
    """
      Training: 3 of 3 weekly sessions in use
                        Passes  Sessions      Understanding
        Miller & Joyce     145         0  59  ######.... old friends
        Price & Yates      168         0  62  ######.... old friends
        Price & Baker      175         0  63  ######.... old friends
      """,
  )
  expect_answer(
    edit career,
    "untrain price",
    """
      Training: 1 of 3 weekly sessions in use
                        Passes  Sessions      Understanding
        Miller & Joyce     145         0  59  ######.... old friends
      """,
  )
  expect_answer(
    edit career,
    "train",
    """
      Training: 1 of 3 weekly sessions in use
                        Passes  Sessions      Understanding
        Miller & Joyce     145         0  59  ######.... old friends
      """,
  )
  expect_answer(
    edit career,
    "rest baker",
    """
      Resting: Baker
      Baker is resting, so Salt stands in.
      """,
  )
  expect_answer(
    edit career,
    "coach",
    """
      Training: 3 of 3 weekly sessions in use
                       Passes  Sessions      Understanding
        Price & Salt        2         0   1  .......... strangers
        Peake & Salt       10         0   9  #......... strangers
        Miller & Salt      18         0  15  ##........ on nodding terms
      """,
  )
  expect_answer(
    edit career,
    "untrain",
    "Training: 0 of 3 weekly sessions in use. Try `train NAME NAME`, or `coach`.",
  )
}
