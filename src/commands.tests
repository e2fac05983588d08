// How a line is read, and `help`. The tests of what each command does are in commands/, by topic.
import ./commands/helpers { expect_refusal, fresh }
import ./playing { flowing, say }

test "mistakes are explained" {
  expect_refusal(fresh(), "dance", "no command `dance`")
  expect_refusal(fresh(), "\u{1b}[2J", "no command `\u{fffd}[2j`")
  expect_refusal(fresh(), "play 1 2", "Write it as `play [WEEKS]`.")
  expect_refusal(
    fresh(),
    "play {each("0", "-1", "15", "x", "99999999999999999999")}",
    "from 1 to 14",
  )
  expect_refusal(fresh(), "table 2", "from 1 to 1")
  expect_refusal(fresh(), "results", "Nothing has been played")
  expect_refusal(fresh(), "next", "The season isn't over")
}

test "a player is named by enough of their surname" {
  var career = fresh()
  expect say(edit career, "player DHILLON").contains("Dhillon, midfielder, Nether Wallop. Age 33")
  expect say(edit career, "player dh") == say(edit career, "player dhillon")
  expect_refusal(career, "player h", "`h` fits Hayes, ")
  expect_refusal(career, "player pele", "Nobody in the league is called `pele`")
  expect_refusal(career, "player", "Write it as `player NAME`.")
}

test "any command answers, whatever its operands" (lines: List<(Verb, Text)>) {
  var career = fresh()
  for (verb, operands) in lines.first_items(20) {
    expect respond(edit career, "{verb.name} {operands}") != :show("")
  }
}

test "`help` explains substitutions, within the width of the screen" {
  var career = fresh()
  expect say(edit career, "help").lines().all(line => line.char_count() <= 78)
  help = flowing(edit career, "help")
  expect help.contains("sub NAME NAME MINUTE [ahead|behind|settled] plan a substitution")
  for words in ["unsub [NAME]", "(2 to 90)", "(not this week)", "each whole 15", "Understudy"] {
    expect help.contains(words)
  }
}

test "`help` lists `rest` and `unrest`, and says how long a rest lasts" {
  var career = fresh()
  help = flowing(edit career, "help")
  for words in [" rest [NAME] rest a player", "unrest [NAME] take back", "the next match only"] {
    expect help.contains(words)
  }
}
