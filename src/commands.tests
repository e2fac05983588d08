const fresh: Career = Career(1)

fn say(edit career: Career, line: Str) -> Text {
  :show(text) = respond(edit career, line) else panic("the game was left")
  text
}

// Expects the line to be refused with these words, and to change nothing.
fn expect_refusal(career: Career, line: Str, reason: Str) {
  var after = copy career
  expect say(edit after, line).replace("\n", " ").contains(reason)
  expect after == career
}

test "mistakes are explained" {
  expect_refusal(fresh, "dance", "no command `dance`")
  expect_refusal(fresh, "\u{1b}[2J", "no command `\u{fffd}[2j`")
  expect_refusal(fresh, "play 1 2", "Write it as `play [WEEKS]`.")
  expect_refusal(fresh, "play {each("0", "-1", "15", "x", "99999999999999999999")}", "from 1 to 14")
  expect_refusal(fresh, "table 2", "from 1 to 1")
  expect_refusal(fresh, "results", "Nothing has been played")
  expect_refusal(fresh, "next", "The season isn't over")
}

test "playing stops at the winter break and at the end of the season" {
  var career = copy fresh
  expect say(edit career, "  PLAY\t14 ").contains("week 8 of 14")
  expect say(edit career, "play 14").contains("Final table, season 1")
  expect_refusal(career, "play", "Type `next`")
  final_table = say(edit career, "table")
  expect say(edit career, "next").contains("Season 2 of 5, week 1 of 14")
  expect say(edit career, "table 1") == final_table
}

test "any match of the season can be read again" {
  var career = copy fresh
  live = say(edit career, "play 2")
  expect live.contains(say(edit career, "report 1")) and live.contains(say(edit career, "report"))
  expect say(edit career, "report 1 grange park").lines()[0].contains("Grange Park")
  expect say(edit career, "moves gr") == say(edit career, "moves 2 grange")
  expect_refusal(career, "report 3", "from 1 to 2")
  expect_refusal(career, "moves 1 arsenal", "no club called `arsenal`")
}

test "a player is named by enough of their surname" {
  var career = copy fresh
  expect say(edit career, "player DHILLON").contains("Dhillon, midfielder, Nether Wallop. Age 33")
  expect say(edit career, "player dh") == say(edit career, "player dhillon")
  expect_refusal(career, "player h", "`h` fits Hayes, ")
  expect_refusal(career, "player pele", "Nobody in the league is called `pele`")
  expect_refusal(career, "player", "Write it as `player NAME`.")
}

test "the screens show that the side depends on its central midfield" {
  var career = copy fresh
  partners = say(edit career, "partners")
  expect partners.count(" & ") == 25
  expect [6, 7].any(id => partners.contains("leans most on {career.world.players[id].full_name()}"))
  for id in career.world.squad(3) {
    surname = career.world.player(id).surname
    expect say(edit career, "lineup mill").contains(surname)
    expect say(edit career, "squad mill end").contains(surname)
  }
}
