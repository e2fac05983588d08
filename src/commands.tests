import ./commands/helpers { after_orders, expect_refusal, fresh, name }
import ./playing { flowing, say }
import ./understanding { Pair }

test "mistakes are explained" {
  expect_refusal(fresh(), "dance", "no command `dance`")
  expect_refusal(fresh(), "\u{1b}[2J", "no command `\u{fffd}[2j`")
  expect_refusal(fresh(), "play 1 2", "Write it as `play [WEEKS]`.")
  expect_refusal(
    fresh(),
    "play {each("0", "-1", "15", "x", "99999999999999999999")}",
    "from 1 to 14",
  )
  expect_refusal(fresh(), "table 2", "from 1 to 1")
  expect_refusal(fresh(), "results", "Nothing has been played")
  expect_refusal(fresh(), "next", "The season isn't over")
}

test "playing stops at the winter break and at the end of the season" {
  var career = fresh()
  expect say(edit career, "  PLAY\t14 ").contains("week 8 of 14")
  expect say(edit career, "play 14").contains("Final table, season 1")
  expect_refusal(career, "play", "Type `next`")
  final_table = say(edit career, "table")
  expect say(edit career, "next").contains("Season 2 of 5, week 1 of 14")
  expect say(edit career, "table 1") == final_table
}

test "any match of the season can be read again" {
  var career = fresh()
  live = say(edit career, "play 2")
  expect live.contains(say(edit career, "report 1")) and live.contains(say(edit career, "report"))
  expect say(edit career, "report 1 grange park").lines()[0].contains("Grange Park")
  expect say(edit career, "moves gr") == say(edit career, "moves 2 grange")
  expect_refusal(career, "report 3", "from 1 to 2")
  expect_refusal(career, "moves 1 arsenal", "no club called `arsenal`")
}

test "a player is named by enough of their surname" {
  var career = fresh()
  expect say(edit career, "player DHILLON").contains("Dhillon, midfielder, Nether Wallop. Age 33")
  expect say(edit career, "player dh") == say(edit career, "player dhillon")
  expect_refusal(career, "player h", "`h` fits Hayes, ")
  expect_refusal(career, "player pele", "Nobody in the league is called `pele`")
  expect_refusal(career, "player", "Write it as `player NAME`.")
}

test "the screens show that the side depends on its central midfield" {
  var career = fresh()
  partners = say(edit career, "partners")
  expect partners.count(" & ") == 25
  expect [6, 7].any(id => partners.contains("leans most on {career.world.players[id].full_name()}"))
  for id in career.world.squad(3) {
    surname = career.world.player(id).surname
    expect say(edit career, "lineup mill").contains(surname)
    expect say(edit career, "squad mill end").contains(surname)
  }
}

test "a training plan holds three pairs, and repeats each week" {
  var career = fresh()
  for partner in [1, 2, 3] { _ = say(edit career, "train {name(13)} {name(partner)}") }
  expect_refusal(career, "train {name(1)} {name(13)}", "already train together")
  expect_refusal(career, "train {name(4)} {name(13)}", "only 3 pairs a week")
  expect_refusal(career, "train {name(4)} {name(4)}", "It takes two")
  expect say(edit career, "untrain {name(3)}").contains("2 of 3")

  pair = Pair(1, 13)
  expect say(edit career, "play 2").count("{name(1)} & {name(13)} ") >= 2
  expect career.world.understanding.bond(pair).sessions
    == fresh().world.understanding.bond(pair).sessions + 2
  expect say(edit career, "untrain").contains("0 of 3")
  expect say(edit career, "coach").contains("3 of 3")
}

test "the career ends with a verdict after five seasons, and can still be looked at" {
  var career = fresh(), last = ""
  for _ in 0..5 {
    expect not last.contains("Your 5 seasons")
    for line in ["next", "play 7", "play 7"] { last = say(edit career, line) }
  }

  expect last.contains("Your 5 seasons") and last.contains("The partnerships that you leave behind")
  expect_refusal(career, each("play", "next"), "Your five seasons are up")
  expect_refusal(
    career,
    "sell {career.world.player(career.world.squad(0)[0]).surname} yes",
    "week 1",
  )
  expect welcome_back(career).contains("Your 5 seasons")
  expect say(edit career, "report 14").contains("Nether Wallop")
}

test "the summer says who takes a retired player's place" {
  var career = fresh(), summers = ""
  for _ in 0..3 {
    for line in ["play 7", "play 7"] { _ = say(edit career, line) }
    summers.add(say(edit career, "next").replace("\n", " "))
  }

  expect summers.contains("comes in for {name(6)}")
}

test "any command answers, whatever its operands" (lines: List<(Verb, Text)>) {
  var career = fresh()
  for (verb, operands) in lines.first_items(20) {
    expect respond(edit career, "{verb.name} {operands}") != :show("")
  }
}

test "`play 7` is seven single weeks" {
  var at_once = after_orders(4, ["train bains mason", "train bains dunn"])
  var singly = copy at_once
  _ = say(edit at_once, "play 7")
  for _ in 0..7 { _ = say(edit singly, "play") }
  expect at_once == singly
}

test "a player of 26 whom a rival lets go isn't said to have retired" {
  var career = after_orders(7, ["sell yeo yes", "play 7", "play 7", "next"])
  expect flowing(edit career, "player carter").contains("Yeo (released) 163 0 61")
}

test "`help` explains substitutions, within the width of the screen" {
  var career = fresh()
  expect say(edit career, "help").lines().all(line => line.char_count() <= 78)
  help = flowing(edit career, "help")
  expect help.contains("sub NAME NAME MINUTE [ahead|behind|settled] plan a substitution")
  for words in ["unsub [NAME]", "(2 to 90)", "(not this week)", "each whole 15", "Understudy"] {
    expect help.contains(words)
  }
}

test "without a plan, a career ends just as it did before there were substitutions" {
  var career = Career(2), last = ""
  for _ in 0..5 {
    for line in ["next", "coach", "play 7", "auto", "play 7"] { last = flowing(edit career, line) }
  }

  expect last.contains("1 8th 7 Grange Park 2 7th 14 Grange Park 3 8th 11 Mill End 4 6th 17 Grange")
  expect last.contains("Reed & Flint 1469 0 93") and last.contains("Reed & Thorne 407 23 87")
}

test "`help` lists `rest` and `unrest`, and says how long a rest lasts" {
  var career = fresh()
  help = flowing(edit career, "help")
  for words in [" rest [NAME] rest a player", "unrest [NAME] take back", "the next match only"] {
    expect help.contains(words)
  }
}
