// `play` and `next`, from the first week to the verdict.
import ../career { Career }
import ../commands { welcome_back }
import ../playing { flowing, say }
import ./helpers { after_orders, expect_refusal, fresh, name }

test "playing stops at the winter break and at the end of the season" {
  var career = fresh()
  expect say(edit career, "  PLAY\t14 ").contains("week 8 of 14")
  expect say(edit career, "play 14").contains("Final table, season 1")
  expect_refusal(career, "play", "Type `next`")
  final_table = say(edit career, "table")
  expect say(edit career, "next").contains("Season 2 of 5, week 1 of 14")
  expect say(edit career, "table 1") == final_table
}

test "`play 7` is seven single weeks" {
  var at_once = after_orders(4, ["train bains mason", "train bains dunn"])
  var singly = copy at_once
  _ = say(edit at_once, "play 7")
  for _ in 0..7 { _ = say(edit singly, "play") }
  expect at_once == singly
}

test "the summer says who takes a retired player's place" {
  var career = fresh(), summers = ""
  for _ in 0..3 {
    for line in ["play 7", "play 7"] { _ = say(edit career, line) }
    summers.add(say(edit career, "next").replace("\n", " "))
  }

  expect summers.contains("comes in for {name(6)}")
}

test "the career ends with a verdict after five seasons, and can still be looked at" {
  var career = fresh(), last = ""
  for _ in 0..5 {
    expect not last.contains("Your 5 seasons")
    for line in ["next", "play 7", "play 7"] { last = say(edit career, line) }
  }

  expect last.contains("Your 5 seasons") and last.contains("The partnerships that you leave behind")
  expect_refusal(career, each("play", "next"), "Your five seasons are up")
  expect_refusal(
    career,
    "sell {career.world.player(career.world.squad(0)[0]).surname} yes",
    "week 1",
  )
  expect welcome_back(career).contains("Your 5 seasons")
  expect say(edit career, "report 14").contains("Nether Wallop")
}

test "without a plan, a career ends just as it did before there were substitutions" {
  var career = Career(2), last = ""
  for _ in 0..5 {
    for line in ["next", "coach", "play 7", "auto", "play 7"] { last = flowing(edit career, line) }
  }

  expect last.contains("1 8th 7 Grange Park 2 7th 14 Grange Park 3 8th 11 Mill End 4 6th 17 Grange")
  expect last.contains("Reed & Flint 1469 0 93") and last.contains("Reed & Thorne 407 23 87")
}
