// `sub` and `unsub`, and the changes that they lead to in a match.
import ../career { Career }
import ../club { our_club }
import ../playing { flowing, say }
import ./helpers { after_orders, changes_in, expect_refusal, fresh, name, with_three_absent }

// In league 1, Dale, Pike, Hunt, West and Ives are our reserves.
fn with_full_plan() -> Career {
  after_orders(1, ["sub yates dale 46", "sub pike alcock 60 ahead", "sub hunt barlow 90 settled"])
}

test "a plan lists its entries oldest first, whichever way round they were named" {
  var career = fresh()
  expect say(edit career, "sub") == "Substitutions: 0 of 3 planned\n"
  expect say(edit career, "sub yates dale 46")
    == "Substitutions: 1 of 3 planned\n  Dale for Yates from 46'\n"
  _ = say(edit career, "sub pike alcock 90 ahead")
  plan = say(edit career, "sub ives hicks 2 behind")
  expect plan.lines() == [
    "Substitutions: 3 of 3 planned",
    "  Dale for Yates from 46'",
    "  Pike for Alcock from 90' if ahead",
    "  Ives for Hicks from 2' if behind",
  ]
  expect say(edit career, "sub") == plan
}

test "a substitution is refused for the first thing that's wrong with it" {
  career = with_full_plan()
  expect_refusal(
    career,
    each("sub pele", "sub pele yates", "sub pele yates 1 level", "sub west hicks 60 ahead now"),
    "Write it as `sub NAME NAME MINUTE [ahead|behind|settled]`.",
  )
  expect_refusal(career, "sub pele yates 1", "Nobody in the league is called `pele`")
  expect_refusal(
    career,
    "sub dale {name(Int(career.world.squad(1)[0]))} 1",
    "plays for Grange Park",
  )
  for minute in ["1", "91", "-5", "ahead", "99999999999999999999"] {
    expect_refusal(career, "sub pike west {minute}", "The minute must be a number from 2 to 90.")
  }

  for names in ["pike west", "gill hicks", "pike pike", "yates yates"] {
    expect_refusal(career, "sub {names} 60", "Name one first-choice player and one reserve.")
  }

  for (names, taken) in [("west yates", "Yates"), ("dale yates", "Dale"), ("yates dale", "Yates")] {
    reason = "{taken} is already in a substitution. Use `unsub` first."
    expect_refusal(career, "sub {names} 60", reason)
  }

  expect_refusal(
    career,
    "sub west hicks 2 behind",
    "Only 3 substitutions are allowed. Use `unsub` first.",
  )
}

test "`unsub` drops a player's entry, or all of them" {
  var career = with_full_plan()
  plan = say(edit career, "unsub {each("yates", "dale")}")
  expect plan.lines() == [
    "Substitutions: 2 of 3 planned",
    "  Pike for Alcock from 60' if ahead",
    "  Hunt for Barlow from 90' if settled",
  ]
  expect say(edit career, "unsub gill") == plan
  expect_refusal(career, "unsub pele", "Nobody in the league is called `pele`")
  expect_refusal(career, "unsub pike hunt", "Write it as `unsub [NAME]`.")
  expect say(edit career, "unsub") == "Substitutions: 0 of 3 planned\n"
  expect career == fresh()
}

test "our `lineup` ends with the plan, where a swap has left an entry idle" {
  var career = with_full_plan()
  _ = say(edit career, "swap pike alcock")
  expect say(edit career, "lineup").lines().last_items(5) == [
    "Bench: Alcock (FW 4), Ives (GK 5), Hunt (DF 4), West (MF 4), Dale (MF 7)",
    "Substitutions: 3 of 3 planned",
    "  Dale for Yates from 46'",
    "  Pike for Alcock from 60' if ahead (not this week)",
    "  Hunt for Barlow from 90' if settled",
  ]
  expect not say(edit career, "lineup grange").contains("Substitutions")
  _ = say(edit career, "unsub")
  expect not say(edit career, "lineup").contains("Substitutions")
}

test "the plan outlasts matches, summers and new teams, but an entry goes with either player" {
  var career = with_full_plan()
  plan = career.world.clubs[our_club].substitutions
  for line in ["formation 352", "auto", "play 7", "play 7"] { _ = say(edit career, line) }
  expect career.world.clubs[our_club].substitutions == plan

  // Yates retires.
  _ = say(edit career, "next")
  expect career.world.clubs[our_club].substitutions == plan[1..]
  _ = say(edit career, "sell {each("pike", "alcock")} yes")
  expect career.world.clubs[our_club].substitutions == plan[2..]
}

test "substitutes come on when the plan says, and have the passes from then on" {
  var career = after_orders(1, [
    "sub dale yates 46",
    "sub hunt barlow 60 behind",
    "sub pike alcock 30 settled",
  ])
  hunt = say(edit career, "player hunt")
  week = say(edit career, "play")
  expect changes_in(week) == [
    "  46'  SUB for Nether Wallop: Dale for Yates",
    "  60'  SUB for Nether Wallop: Pike for Alcock",
  ]
  report = flowing(edit career, "report")
  expect report.starts_with("Nether Wallop 4-3 Fen Drayton")
  expect report.contains("Dale for Yates 50' GOAL for Nether Wallop, 2-1 Dale gets a toe to Nash's")
  expect report.contains("Joyce cuts out Pike's pass at the back.")
  expect report.contains("Hicks > Dale > Barlow > Turner > Hicks > Pike Nether Wallop: 16 shots")
  expect report.contains("175 of 218 passes.") and report.contains("Yates & Sparks lost 2 of 2.")
  expect flowing(edit career, "moves")
    .contains("Gill: GOAL 60' SUB for Nether Wallop: Pike for Alcock 60' Fen Drayton Platt: cut")
  expect flowing(edit career, "player pike")
    .ends_with("Understanding Hicks 1 0 0 .......... strangers")
  expect say(edit career, "player hunt") == hunt
}

test "changes that are due together are made in the plan's order, and last one match" {
  var career = after_orders(1, ["sub pike hicks 70 ahead", "sub ives hayes 70", "sub dale gill 70"])
  weeks = say(edit career, "play 2")

  // Ives is absent in the second week, when we never lead after the 70th minute.
  expect changes_in(weeks) == [
    "  70'  SUB for Nether Wallop: Pike for Hicks",
    "  70'  SUB for Nether Wallop: Ives for Hayes",
    "  70'  SUB for Nether Wallop: Dale for Gill",
    "  72'  SUB for Nether Wallop: Dale for Gill",
  ]
  expect weeks.contains("Nether Wallop 3-3 Fen Drayton") and weeks.contains("tucks it past Ives.")
  expect weeks.contains("Piddle Hinton 1-1 Nether Wallop") and weeks.contains("180 of 233 passes")
  shown = flowing(edit career, "lineup")
  expect shown.contains("Gill -86- Dhillon -85- Yates -86- Hicks")
  expect shown.contains("Ives for Hayes from 70' (not this week)")
}

test "an idle entry isn't carried out, and `behind` goes by our score when we're away" {
  var career =
    with_three_absent(["sub bains judd 80 ahead", "sub wade pugh 46", "sub dale dunn 20 behind"])
  week = say(edit career, "play")
  expect changes_in(week) == ["  23'  SUB for Nether Wallop: Dale for Dunn"]
  expect week.contains("Piddle Hinton 1-0 Nether Wallop") and week.contains("144 of 204 passes")
}

test "one who starts only as a stand-in can go off" {
  var career = with_three_absent(["sub dale garner 46", "swap kirk garner"])
  expect say(edit career, "").contains("so Garner stands in")
  expect say(edit career, "sub").ends_with("Dale for Garner from 46'\n")
  expect changes_in(say(edit career, "play")) == ["  46'  SUB for Nether Wallop: Dale for Garner"]
}
