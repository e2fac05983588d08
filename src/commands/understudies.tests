// The reserve in a substitution, as a stand-in and as a successor.
import ../playing { flowing, say }
import ./helpers { after_orders, with_three_absent }

test "an understudy stands in, and then the game fills the other gaps" {
  var career =
    with_three_absent(["sub bains judd 80 ahead", "sub wade pugh 46", "sub dale dunn 20 behind"])
  expect say(edit career, "lineup").lines().last_items(8) == [
    "Bench: Adeyemi (MF 3), Dale (FW 3)",
    "Wyatt pulled a hamstring (2 weeks), so Wade stands in.",
    "Judd turned an ankle on a molehill (3 weeks), so Bains stands in.",
    "Mensah has the flu (1 week), so Kirk stands in.",
    "Substitutions: 3 of 3 planned",
    "  Bains for Judd from 80' if ahead (not this week)",
    "  Wade for Pugh from 46' (not this week)",
    "  Dale for Dunn from 20' if behind",
  ]
}

test "an understudy is the manager's pick, even if that takes the last fit keeper out of goal" {
  var career = with_three_absent(["sub wade mensah 60"])
  shown = flowing(edit career, "lineup")
  expect shown.contains("Mensah has the flu (1 week), so Wade stands in.")
  expect shown.contains("MF Wade 1") and not shown.contains("GK Wade")
}

test "an understudy who is absent, or in the first choice, doesn't stand in" {
  var absent = with_three_absent(["swap dale mensah", "sub mensah judd 60"])
  expect not say(edit absent, "").contains("Mensah stands in")
  var picked = with_three_absent(["sub bains judd 60", "swap bains dunn"])
  expect flowing(edit picked, "lineup").contains("Mason -0- Bains")
  expect not say(edit picked, "").contains("Bains stands in")
}

test "an understudy succeeds a player who retires, before the game fills another gap" {
  // Yates and Hicks both retire, and the game would give the first of their places to Dale.
  (entry, successors) = each(
    ("sub west yates 75", "West comes in for Yates and Dale comes in for Hicks."),
    ("sub dale hicks 75", "West comes in for Yates and Dale comes in for Hicks."),
    ("sub ives hicks 75", "Dale comes in for Yates and Ives comes in for Hicks."),
  )
  var career = after_orders(1, [entry, "play 7", "play 7"])
  expect flowing(edit career, "next").contains(successors)
}

test "an understudy who retires in the same summer succeeds nobody" {
  var career = after_orders(1, ["swap west hicks", "sub hicks yates 60", "play 7", "play 7"])
  expect flowing(edit career, "next").contains("Dale comes in for Yates.")
  expect say(edit career, "sub") == "Substitutions: 0 of 3 planned\n"
}

test "an heir who has come on all season takes over in the summer" {
  var career = after_orders(1, ["sub west yates 75", "sub pike alcock 80", "play 7", "play 7"])
  expect flowing(edit career, "next").contains("Strength is now 90.6")
  shown = flowing(edit career, "lineup")
  expect shown.contains("Gill -88- Dhillon -8- West -2- Dale")
  expect shown.ends_with("Substitutions: 1 of 3 planned Pike for Alcock from 80'")
}
