import ./commands/helpers {
  after_orders, ask, changes_in, expect_refusal, fresh, name, with_five_resting, with_three_absent,
}
import ./playing { flowing, say }
import ./understanding { Pair }

test "mistakes are explained" {
  expect_refusal(fresh(), "dance", "no command `dance`")
  expect_refusal(fresh(), "\u{1b}[2J", "no command `\u{fffd}[2j`")
  expect_refusal(fresh(), "play 1 2", "Write it as `play [WEEKS]`.")
  expect_refusal(
    fresh(),
    "play {each("0", "-1", "15", "x", "99999999999999999999")}",
    "from 1 to 14",
  )
  expect_refusal(fresh(), "table 2", "from 1 to 1")
  expect_refusal(fresh(), "results", "Nothing has been played")
  expect_refusal(fresh(), "next", "The season isn't over")
}

test "playing stops at the winter break and at the end of the season" {
  var career = fresh()
  expect say(edit career, "  PLAY\t14 ").contains("week 8 of 14")
  expect say(edit career, "play 14").contains("Final table, season 1")
  expect_refusal(career, "play", "Type `next`")
  final_table = say(edit career, "table")
  expect say(edit career, "next").contains("Season 2 of 5, week 1 of 14")
  expect say(edit career, "table 1") == final_table
}

test "any match of the season can be read again" {
  var career = fresh()
  live = say(edit career, "play 2")
  expect live.contains(say(edit career, "report 1")) and live.contains(say(edit career, "report"))
  expect say(edit career, "report 1 grange park").lines()[0].contains("Grange Park")
  expect say(edit career, "moves gr") == say(edit career, "moves 2 grange")
  expect_refusal(career, "report 3", "from 1 to 2")
  expect_refusal(career, "moves 1 arsenal", "no club called `arsenal`")
}

test "a player is named by enough of their surname" {
  var career = fresh()
  expect say(edit career, "player DHILLON").contains("Dhillon, midfielder, Nether Wallop. Age 33")
  expect say(edit career, "player dh") == say(edit career, "player dhillon")
  expect_refusal(career, "player h", "`h` fits Hayes, ")
  expect_refusal(career, "player pele", "Nobody in the league is called `pele`")
  expect_refusal(career, "player", "Write it as `player NAME`.")
}

test "the screens show that the side depends on its central midfield" {
  var career = fresh()
  partners = say(edit career, "partners")
  expect partners.count(" & ") == 25
  expect [6, 7].any(id => partners.contains("leans most on {career.world.players[id].full_name()}"))
  for id in career.world.squad(3) {
    surname = career.world.player(id).surname
    expect say(edit career, "lineup mill").contains(surname)
    expect say(edit career, "squad mill end").contains(surname)
  }
}

test "a training plan holds three pairs, and repeats each week" {
  var career = fresh()
  for partner in [1, 2, 3] { _ = say(edit career, "train {name(13)} {name(partner)}") }
  expect_refusal(career, "train {name(1)} {name(13)}", "already train together")
  expect_refusal(career, "train {name(4)} {name(13)}", "only 3 pairs a week")
  expect_refusal(career, "train {name(4)} {name(4)}", "It takes two")
  expect say(edit career, "untrain {name(3)}").contains("2 of 3")

  pair = Pair(1, 13)
  expect say(edit career, "play 2").count("{name(1)} & {name(13)} ") >= 2
  expect career.world.understanding.bond(pair).sessions
    == fresh().world.understanding.bond(pair).sessions + 2
  expect say(edit career, "untrain").contains("0 of 3")
  expect say(edit career, "coach").contains("3 of 3")
}

test "the career ends with a verdict after five seasons, and can still be looked at" {
  var career = fresh(), last = ""
  for _ in 0..5 {
    expect not last.contains("Your 5 seasons")
    for line in ["next", "play 7", "play 7"] { last = say(edit career, line) }
  }

  expect last.contains("Your 5 seasons") and last.contains("The partnerships that you leave behind")
  expect_refusal(career, each("play", "next"), "Your five seasons are up")
  expect_refusal(
    career,
    "sell {career.world.player(career.world.squad(0)[0]).surname} yes",
    "week 1",
  )
  expect welcome_back(career).contains("Your 5 seasons")
  expect say(edit career, "report 14").contains("Nether Wallop")
}

test "the summer says who takes a retired player's place" {
  var career = fresh(), summers = ""
  for _ in 0..3 {
    for line in ["play 7", "play 7"] { _ = say(edit career, line) }
    summers.add(say(edit career, "next").replace("\n", " "))
  }

  expect summers.contains("comes in for {name(6)}")
}

test "any command answers, whatever its operands" (lines: List<(Verb, Text)>) {
  var career = fresh()
  for (verb, operands) in lines.first_items(20) {
    expect respond(edit career, "{verb.name} {operands}") != :show("")
  }
}

test "`play 7` is seven single weeks" {
  var at_once = after_orders(4, ["train bains mason", "train bains dunn"])
  var singly = copy at_once
  _ = say(edit at_once, "play 7")
  for _ in 0..7 { _ = say(edit singly, "play") }
  expect at_once == singly
}

test "a player of 26 whom a rival lets go isn't said to have retired" {
  var career = after_orders(7, ["sell yeo yes", "play 7", "play 7", "next"])
  expect flowing(edit career, "player carter").contains("Yeo (released) 163 0 61")
}

// In league 1, Dale, Pike, Hunt, West and Ives are our reserves.
fn with_full_plan() -> Career {
  after_orders(1, ["sub yates dale 46", "sub pike alcock 60 ahead", "sub hunt barlow 90 settled"])
}

test "a plan lists its entries oldest first, whichever way round they were named" {
  var career = fresh()
  expect say(edit career, "sub") == "Substitutions: 0 of 3 planned\n"
  expect say(edit career, "sub yates dale 46")
    == "Substitutions: 1 of 3 planned\n  Dale for Yates from 46'\n"
  _ = say(edit career, "sub pike alcock 90 ahead")
  plan = say(edit career, "sub ives hicks 2 behind")
  expect plan.lines() == [
    "Substitutions: 3 of 3 planned",
    "  Dale for Yates from 46'",
    "  Pike for Alcock from 90' if ahead",
    "  Ives for Hicks from 2' if behind",
  ]
  expect say(edit career, "sub") == plan
}

test "a substitution is refused for the first thing that's wrong with it" {
  career = with_full_plan()
  expect_refusal(
    career,
    each("sub pele", "sub pele yates", "sub pele yates 1 level", "sub west hicks 60 ahead now"),
    "Write it as `sub NAME NAME MINUTE [ahead|behind|settled]`.",
  )
  expect_refusal(career, "sub pele yates 1", "Nobody in the league is called `pele`")
  expect_refusal(
    career,
    "sub dale {name(Int(career.world.squad(1)[0]))} 1",
    "plays for Grange Park",
  )
  for minute in ["1", "91", "-5", "ahead", "99999999999999999999"] {
    expect_refusal(career, "sub pike west {minute}", "The minute must be a number from 2 to 90.")
  }

  for names in ["pike west", "gill hicks", "pike pike", "yates yates"] {
    expect_refusal(career, "sub {names} 60", "Name one first-choice player and one reserve.")
  }

  for (names, taken) in [("west yates", "Yates"), ("dale yates", "Dale"), ("yates dale", "Yates")] {
    reason = "{taken} is already in a substitution. Use `unsub` first."
    expect_refusal(career, "sub {names} 60", reason)
  }

  expect_refusal(
    career,
    "sub west hicks 2 behind",
    "Only 3 substitutions are allowed. Use `unsub` first.",
  )
}

test "`unsub` drops a player's entry, or all of them" {
  var career = with_full_plan()
  plan = say(edit career, "unsub {each("yates", "dale")}")
  expect plan.lines() == [
    "Substitutions: 2 of 3 planned",
    "  Pike for Alcock from 60' if ahead",
    "  Hunt for Barlow from 90' if settled",
  ]
  expect say(edit career, "unsub gill") == plan
  expect_refusal(career, "unsub pele", "Nobody in the league is called `pele`")
  expect_refusal(career, "unsub pike hunt", "Write it as `unsub [NAME]`.")
  expect say(edit career, "unsub") == "Substitutions: 0 of 3 planned\n"
  expect career == fresh()
}

test "our `lineup` ends with the plan, where a swap has left an entry idle" {
  var career = with_full_plan()
  _ = say(edit career, "swap pike alcock")
  expect say(edit career, "lineup").lines().last_items(5) == [
    "Bench: Alcock (FW 4), Ives (GK 5), Hunt (DF 4), West (MF 4), Dale (MF 7)",
    "Substitutions: 3 of 3 planned",
    "  Dale for Yates from 46'",
    "  Pike for Alcock from 60' if ahead (not this week)",
    "  Hunt for Barlow from 90' if settled",
  ]
  expect not say(edit career, "lineup grange").contains("Substitutions")
  _ = say(edit career, "unsub")
  expect not say(edit career, "lineup").contains("Substitutions")
}

test "the plan outlasts matches, summers and new teams, but an entry goes with either player" {
  var career = with_full_plan()
  plan = career.world.clubs[our_club].substitutions
  for line in ["formation 352", "auto", "play 7", "play 7"] { _ = say(edit career, line) }
  expect career.world.clubs[our_club].substitutions == plan

  // Yates retires.
  _ = say(edit career, "next")
  expect career.world.clubs[our_club].substitutions == plan[1..]
  _ = say(edit career, "sell {each("pike", "alcock")} yes")
  expect career.world.clubs[our_club].substitutions == plan[2..]
}

test "substitutes come on when the plan says, and have the passes from then on" {
  var career = after_orders(1, [
    "sub dale yates 46",
    "sub hunt barlow 60 behind",
    "sub pike alcock 30 settled",
  ])
  hunt = say(edit career, "player hunt")
  week = say(edit career, "play")
  expect changes_in(week) == [
    "  46'  SUB for Nether Wallop: Dale for Yates",
    "  60'  SUB for Nether Wallop: Pike for Alcock",
  ]
  report = flowing(edit career, "report")
  expect report.starts_with("Nether Wallop 4-3 Fen Drayton")
  expect report.contains("Dale for Yates 50' GOAL for Nether Wallop, 2-1 Dale gets a toe to Nash's")
  expect report.contains("Joyce cuts out Pike's pass at the back.")
  expect report.contains("Hicks > Dale > Barlow > Turner > Hicks > Pike Nether Wallop: 16 shots")
  expect report.contains("175 of 218 passes.") and report.contains("Yates & Sparks lost 2 of 2.")
  expect flowing(edit career, "moves")
    .contains("Gill: GOAL 60' SUB for Nether Wallop: Pike for Alcock 60' Fen Drayton Platt: cut")
  expect flowing(edit career, "player pike")
    .ends_with("Understanding Hicks 1 0 0 .......... strangers")
  expect say(edit career, "player hunt") == hunt
}

test "changes that are due together are made in the plan's order, and last one match" {
  var career = after_orders(1, ["sub pike hicks 70 ahead", "sub ives hayes 70", "sub dale gill 70"])
  weeks = say(edit career, "play 2")

  // Ives is absent in the second week, when we never lead after the 70th minute.
  expect changes_in(weeks) == [
    "  70'  SUB for Nether Wallop: Pike for Hicks",
    "  70'  SUB for Nether Wallop: Ives for Hayes",
    "  70'  SUB for Nether Wallop: Dale for Gill",
    "  72'  SUB for Nether Wallop: Dale for Gill",
  ]
  expect weeks.contains("Nether Wallop 3-3 Fen Drayton") and weeks.contains("tucks it past Ives.")
  expect weeks.contains("Piddle Hinton 1-1 Nether Wallop") and weeks.contains("180 of 233 passes")
  shown = flowing(edit career, "lineup")
  expect shown.contains("Gill -86- Dhillon -85- Yates -86- Hicks")
  expect shown.contains("Ives for Hayes from 70' (not this week)")
}

test "an idle entry isn't carried out, and `behind` goes by our score when we're away" {
  var career =
    with_three_absent(["sub bains judd 80 ahead", "sub wade pugh 46", "sub dale dunn 20 behind"])
  week = say(edit career, "play")
  expect changes_in(week) == ["  23'  SUB for Nether Wallop: Dale for Dunn"]
  expect week.contains("Piddle Hinton 1-0 Nether Wallop") and week.contains("144 of 204 passes")
}

test "one who starts only as a stand-in can go off" {
  var career = with_three_absent(["sub dale garner 46", "swap kirk garner"])
  expect say(edit career, "").contains("so Garner stands in")
  expect say(edit career, "sub").ends_with("Dale for Garner from 46'\n")
  expect changes_in(say(edit career, "play")) == ["  46'  SUB for Nether Wallop: Dale for Garner"]
}

test "`help` explains substitutions, within the width of the screen" {
  var career = fresh()
  expect say(edit career, "help").lines().all(line => line.char_count() <= 78)
  help = flowing(edit career, "help")
  expect help.contains("sub NAME NAME MINUTE [ahead|behind|settled] plan a substitution")
  for words in ["unsub [NAME]", "(2 to 90)", "(not this week)", "each whole 15", "Understudy"] {
    expect help.contains(words)
  }
}

test "without a plan, a career ends just as it did before there were substitutions" {
  var career = Career(2), last = ""
  for _ in 0..5 {
    for line in ["next", "coach", "play 7", "auto", "play 7"] { last = flowing(edit career, line) }
  }

  expect last.contains("1 8th 7 Grange Park 2 7th 14 Grange Park 3 8th 11 Mill End 4 6th 17 Grange")
  expect last.contains("Reed & Flint 1469 0 93") and last.contains("Reed & Thorne 407 23 87")
}

test "`rest` and `unrest` say who is resting, in the order given, and who stands in" {
  var career = fresh()
  stand_in = "Yates is resting, so Dale stands in.\n"
  expect say(edit career, "rest") == "Resting: nobody\n"
  expect say(edit career, "rest yates") == "Resting: Yates\n{stand_in}"
  for line in ["rest pike", "rest yates", "unrest hale", "rest"] {
    expect say(edit career, line) == "Resting: Yates, Pike\n{stand_in}"
  }

  expect say(edit career, "unrest yates") == "Resting: Pike\n"
  expect say(edit career, "rest yates") == "Resting: Pike, Yates\n{stand_in}"
  expect say(edit career, "unrest") == "Resting: nobody\n"
  expect career == fresh()
}

test "the screens show a resting player as they would an absent one" {
  var career = after_orders(1, ["rest yates", "rest pike"])
  stand_in = "Yates is resting, so Dale stands in."
  shown = flowing(edit career, "lineup")
  expect shown.contains("Strength 94.0") and shown.contains("Gill -85- Dhillon -0- Dale -3- Hicks")
  expect shown.ends_with("Bench: Ives (GK 5), Hunt (DF 4), West (MF 4) {stand_in}")
  expect flowing(edit career, "").contains("{stand_in} Season 1 of 5")
  squad = flowing(edit career, "squad")
  expect squad.contains("Rosa Yates 35 3 20.7 £20 resting, last season")
  expect squad.contains("Priya Dale 21 7 stand-in") and squad.ends_with("26 4 bench £145 resting")
  expect not say(edit career, each("squad grange", "lineup grange")).contains("resting")
}

test "a resting player trains, and misses only the first of several matches" {
  var career = after_orders(1, ["train yates dale", "rest yates"])
  weeks = flowing(edit career, "play 2")
  expect weeks.starts_with("Training: Yates & Dale 16 to 24 Nether Wallop 3-0 Fen Drayton")
  expect weeks.contains("Training: Yates & Dale 24 to 30 Piddle Hinton 1-1 Nether Wallop")
  expect weeks.contains("186 of 227 passes") and weeks.contains("Yates & Hicks (14)")
  expect not say(edit career, "moves 1").contains("Yates")
  expect say(edit career, "rest") == "Resting: nobody\n"
  expect flowing(edit career, "train").contains("Yates & Dale 20 2 30")
}

test "a resting player's understudy stands in, and an entry that names one is idle that week" {
  var career = after_orders(1, ["sub west yates 46", "sub pike alcock 60", "rest yates"])
  expect say(edit career, "rest pike")
    == "Resting: Yates, Pike\nYates is resting, so West stands in.\n"
  expect say(edit career, "sub").count("' (not this week)\n") == 2
  week = say(edit career, "play")
  expect week.contains("Nether Wallop 2-0 Fen Drayton") and week.contains("176 of 221 passes")
  expect changes_in(week).is_empty()
  expect say(edit career, "sub").ends_with("West for Yates from 46'\n  Pike for Alcock from 60'\n")
}

test "a resting understudy doesn't stand in, and rests outlast `swap` and `auto`" {
  var career = after_orders(1, ["sub west yates 46", "rest yates"])
  yates = "Yates is resting, so Dale stands in.\n"
  both = "Barlow is resting, so Hunt stands in.\n{yates}"
  expect say(edit career, "rest west") == "Resting: Yates, West\n{yates}"
  expect say(edit career, "swap hunt barlow").ends_with("understanding 65.4)\n{yates}")
  expect say(edit career, "rest barlow") == "Resting: Yates, West, Barlow\n{yates}"
  expect say(edit career, "swap barlow hunt").ends_with("understanding 71.0)\n{both}")
  expect say(edit career, "auto") == "Your assistant wouldn't change a thing.\n"
  expect say(edit career, "rest") == "Resting: Yates, West, Barlow\n{both}"
}

test "a new formation picks the first choice as if nobody were resting" {
  var career = after_orders(1, ["rest yates", "rest hayes", "formation 352", "auto"])
  expect say(edit career, "rest").starts_with("Resting: Yates, Hayes\n")
  _ = say(edit career, "unrest")
  expect career == after_orders(1, ["formation 352", "auto"])
}

test "a rest is refused for the first thing that's wrong with it" {
  var career = after_orders(5, ["play"])
  expect say(edit career, each("rest", "unrest thorne"))
    == "Resting: nobody\nThorne has a wedding to go to (1 week), so Holt stands in.\n"
  expect_refusal(career, "rest thorne", "Thorne is already out.")
  for verb in ["rest", "unrest"] {
    expect_refusal(career, "{verb} zzz", "Nobody in the league is called `zzz`. Use a surname.")
    expect_refusal(career, "{verb} two words", "Write it as `{verb} [NAME]`.")
    expect_refusal(fresh(), "{verb} eccles", "Eccles plays for Grange Park.")
  }
}

test "once a season is over, a rest is refused as `play` is" {
  var career = fresh()
  for _ in 0..5 {
    for line in ["next", "play 7", "play 7"] { _ = say(edit career, line) }
    ours = career.world.player(career.world.squad(our_club)[0]).surname
    expect say(edit career, "rest {ours}") == say(edit career, "play")
    expect_refusal(career, "rest zzz", "Nobody in the league")
    for line in ["rest", "unrest {ours}", "unrest"] {
      expect say(edit career, line) == "Resting: nobody\n"
    }
  }
}

test "a rest that would leave fewer than eleven to play is refused" {
  var career = with_five_resting()
  expect_refusal(career, "rest gill", "Without Gill we couldn't field eleven.")
  expect_refusal(career, "rest dale", "Without Dale we couldn't field eleven.")
  expect ask(career, "rest yates").contains("Resting: Hayes, Ives, Yates, Hale, Pike")
  expect say(edit career, "lineup").contains("Bench: nobody")
  expect say(edit career, "play").contains("Results, week 1")

  // Absent players count too.
  expect_refusal(
    with_three_absent(["rest dale", "rest bains"]),
    "rest dunn",
    "Without Dunn we couldn't field eleven.",
  )
}

test "`help` lists `rest` and `unrest`, and says how long a rest lasts" {
  var career = fresh()
  help = flowing(edit career, "help")
  for words in [" rest [NAME] rest a player", "unrest [NAME] take back", "the next match only"] {
    expect help.contains(words)
  }
}
