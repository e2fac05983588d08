// `rest` and `unrest`. What a rest does to a deal is in buying.tests and selling.tests.
import ../club { our_club }
import ../playing { flowing, say }
import ./helpers {
  after_orders, ask, changes_in, expect_refusal, fresh, with_five_resting, with_three_absent,
}

test "`rest` and `unrest` say who is resting, in the order given, and who stands in" {
  var career = fresh()
  stand_in = "Yates is resting, so Dale stands in.\n"
  expect say(edit career, "rest") == "Resting: nobody\n"
  expect say(edit career, "rest yates") == "Resting: Yates\n{stand_in}"
  for line in ["rest pike", "rest yates", "unrest hale", "rest"] {
    expect say(edit career, line) == "Resting: Yates, Pike\n{stand_in}"
  }

  expect say(edit career, "unrest yates") == "Resting: Pike\n"
  expect say(edit career, "rest yates") == "Resting: Pike, Yates\n{stand_in}"
  expect say(edit career, "unrest") == "Resting: nobody\n"
  expect career == fresh()
}

test "the screens show a resting player as they would an absent one" {
  var career = after_orders(1, ["rest yates", "rest pike"])
  stand_in = "Yates is resting, so Dale stands in."
  shown = flowing(edit career, "lineup")
  expect shown.contains("Strength 94.0") and shown.contains("Gill -85- Dhillon -0- Dale -3- Hicks")
  expect shown.ends_with("Bench: Ives (GK 5), Hunt (DF 4), West (MF 4) {stand_in}")
  expect flowing(edit career, "").contains("{stand_in} Season 1 of 5")
  squad = flowing(edit career, "squad")
  expect squad.contains("Rosa Yates 35 3 20.7 £20 resting, last season")
  expect squad.contains("Priya Dale 21 7 stand-in") and squad.ends_with("26 4 bench £145 resting")
  expect not say(edit career, each("squad grange", "lineup grange")).contains("resting")
}

test "a resting player trains, and misses only the first of several matches" {
  var career = after_orders(1, ["train yates dale", "rest yates"])
  weeks = flowing(edit career, "play 2")
  expect weeks.starts_with("Training: Yates & Dale 16 to 24 Nether Wallop 3-0 Fen Drayton")
  expect weeks.contains("Training: Yates & Dale 24 to 30 Piddle Hinton 1-1 Nether Wallop")
  expect weeks.contains("186 of 227 passes") and weeks.contains("Yates & Hicks (14)")
  expect not say(edit career, "moves 1").contains("Yates")
  expect say(edit career, "rest") == "Resting: nobody\n"
  expect flowing(edit career, "train").contains("Yates & Dale 20 2 30")
}

test "a resting player's understudy stands in, and an entry that names one is idle that week" {
  var career = after_orders(1, ["sub west yates 46", "sub pike alcock 60", "rest yates"])
  expect say(edit career, "rest pike")
    == "Resting: Yates, Pike\nYates is resting, so West stands in.\n"
  expect say(edit career, "sub").count("' (not this week)\n") == 2
  week = say(edit career, "play")
  expect week.contains("Nether Wallop 2-0 Fen Drayton") and week.contains("176 of 221 passes")
  expect changes_in(week).is_empty()
  expect say(edit career, "sub").ends_with("West for Yates from 46'\n  Pike for Alcock from 60'\n")
}

test "a resting understudy doesn't stand in, and rests outlast `swap` and `auto`" {
  var career = after_orders(1, ["sub west yates 46", "rest yates"])
  yates = "Yates is resting, so Dale stands in.\n"
  both = "Barlow is resting, so Hunt stands in.\n{yates}"
  expect say(edit career, "rest west") == "Resting: Yates, West\n{yates}"
  expect say(edit career, "swap hunt barlow").ends_with("understanding 65.4)\n{yates}")
  expect say(edit career, "rest barlow") == "Resting: Yates, West, Barlow\n{yates}"
  expect say(edit career, "swap barlow hunt").ends_with("understanding 71.0)\n{both}")
  expect say(edit career, "auto") == "Your assistant wouldn't change a thing.\n"
  expect say(edit career, "rest") == "Resting: Yates, West, Barlow\n{both}"
}

test "a new formation picks the first choice as if nobody were resting" {
  var career = after_orders(1, ["rest yates", "rest hayes", "formation 352", "auto"])
  expect say(edit career, "rest").starts_with("Resting: Yates, Hayes\n")
  _ = say(edit career, "unrest")
  expect career == after_orders(1, ["formation 352", "auto"])
}

test "a rest is refused for the first thing that's wrong with it" {
  var career = after_orders(5, ["play"])
  expect say(edit career, each("rest", "unrest thorne"))
    == "Resting: nobody\nThorne has a wedding to go to (1 week), so Holt stands in.\n"
  expect_refusal(career, "rest thorne", "Thorne is already out.")
  for verb in ["rest", "unrest"] {
    expect_refusal(career, "{verb} zzz", "Nobody in the league is called `zzz`. Use a surname.")
    expect_refusal(career, "{verb} two words", "Write it as `{verb} [NAME]`.")
    expect_refusal(fresh(), "{verb} eccles", "Eccles plays for Grange Park.")
  }
}

test "once a season is over, a rest is refused as `play` is" {
  var career = fresh()
  for _ in 0..5 {
    for line in ["next", "play 7", "play 7"] { _ = say(edit career, line) }
    ours = career.world.player(career.world.squad(our_club)[0]).surname
    expect say(edit career, "rest {ours}") == say(edit career, "play")
    expect_refusal(career, "rest zzz", "Nobody in the league")
    for line in ["rest", "unrest {ours}", "unrest"] {
      expect say(edit career, line) == "Resting: nobody\n"
    }
  }
}

test "a rest that would leave fewer than eleven to play is refused" {
  var career = with_five_resting()
  expect_refusal(career, "rest gill", "Without Gill we couldn't field eleven.")
  expect_refusal(career, "rest dale", "Without Dale we couldn't field eleven.")
  expect ask(career, "rest yates").contains("Resting: Hayes, Ives, Yates, Hale, Pike")
  expect say(edit career, "lineup").contains("Bench: nobody")
  expect say(edit career, "play").contains("Results, week 1")

  // Absent players count too.
  expect_refusal(
    with_three_absent(["rest dale", "rest bains"]),
    "rest dunn",
    "Without Dunn we couldn't field eleven.",
  )
}
