import ./commands/helpers {
  after_orders, ask, changes_in, expect_refusal, fresh, name, our_first_match, with_five_resting,
  with_three_absent,
}
import ./playing { flowing, say }
import ./understanding { Pair }

test "mistakes are explained" {
  expect_refusal(fresh(), "dance", "no command `dance`")
  expect_refusal(fresh(), "\u{1b}[2J", "no command `\u{fffd}[2j`")
  expect_refusal(fresh(), "play 1 2", "Write it as `play [WEEKS]`.")
  expect_refusal(
    fresh(),
    "play {each("0", "-1", "15", "x", "99999999999999999999")}",
    "from 1 to 14",
  )
  expect_refusal(fresh(), "table 2", "from 1 to 1")
  expect_refusal(fresh(), "results", "Nothing has been played")
  expect_refusal(fresh(), "next", "The season isn't over")
}

test "playing stops at the winter break and at the end of the season" {
  var career = fresh()
  expect say(edit career, "  PLAY\t14 ").contains("week 8 of 14")
  expect say(edit career, "play 14").contains("Final table, season 1")
  expect_refusal(career, "play", "Type `next`")
  final_table = say(edit career, "table")
  expect say(edit career, "next").contains("Season 2 of 5, week 1 of 14")
  expect say(edit career, "table 1") == final_table
}

test "any match of the season can be read again" {
  var career = fresh()
  live = say(edit career, "play 2")
  expect live.contains(say(edit career, "report 1")) and live.contains(say(edit career, "report"))
  expect say(edit career, "report 1 grange park").lines()[0].contains("Grange Park")
  expect say(edit career, "moves gr") == say(edit career, "moves 2 grange")
  expect_refusal(career, "report 3", "from 1 to 2")
  expect_refusal(career, "moves 1 arsenal", "no club called `arsenal`")
}

test "a player is named by enough of their surname" {
  var career = fresh()
  expect say(edit career, "player DHILLON").contains("Dhillon, midfielder, Nether Wallop. Age 33")
  expect say(edit career, "player dh") == say(edit career, "player dhillon")
  expect_refusal(career, "player h", "`h` fits Hayes, ")
  expect_refusal(career, "player pele", "Nobody in the league is called `pele`")
  expect_refusal(career, "player", "Write it as `player NAME`.")
}

test "the screens show that the side depends on its central midfield" {
  var career = fresh()
  partners = say(edit career, "partners")
  expect partners.count(" & ") == 25
  expect [6, 7].any(id => partners.contains("leans most on {career.world.players[id].full_name()}"))
  for id in career.world.squad(3) {
    surname = career.world.player(id).surname
    expect say(edit career, "lineup mill").contains(surname)
    expect say(edit career, "squad mill end").contains(surname)
  }
}

test "the manager picks the lineup, and it's the one that plays" {
  var career = fresh()
  expect say(edit career, "swap {name(6)} {name(13)}").contains("{name(13)} comes in for {name(6)}")
  expect say(edit career, "swap {name(1)} {name(2)}").contains("changes places with")
  _ = say(edit career, "play")
  played = our_first_match(career)
  lineup = played.record.lineup(if played.fixture.home == our_club { :home } else { :away })
  expect lineup.players[6] == 13 and lineup.players[1] == 2 and lineup.players[2] == 1

  _ = say(edit career, "auto")
  expect career.world.clubs[our_club].lineup.players.has(6)
}

test "a new formation keeps the same eleven" {
  var career = fresh()
  _ = say(edit career, "formation {each("3-5-2", "352")}")
  lineup = career.world.clubs[our_club].lineup
  expect lineup.formation == :three_five_two
  expect lineup.players.sorted() == fresh().world.clubs[our_club].lineup.players.sorted()
}

test "impossible lineups are refused" {
  expect_refusal(fresh(), "swap {name(6)} {name(6)}", "two different players")
  expect_refusal(fresh(), "swap {name(12)} {name(13)}", "Neither is in the first-choice eleven")
  rival = name(Int(fresh().world.squad(1)[0]))
  expect_refusal(fresh(), "swap {name(6)} {rival}", "plays for Grange Park")
  expect_refusal(fresh(), "formation 2-3-5", "4-4-2, 4-3-3, 3-5-2 and 5-3-2")
}

test "a training plan holds three pairs, and repeats each week" {
  var career = fresh()
  for partner in [1, 2, 3] { _ = say(edit career, "train {name(13)} {name(partner)}") }
  expect_refusal(career, "train {name(1)} {name(13)}", "already train together")
  expect_refusal(career, "train {name(4)} {name(13)}", "only 3 pairs a week")
  expect_refusal(career, "train {name(4)} {name(4)}", "It takes two")
  expect say(edit career, "untrain {name(3)}").contains("2 of 3")

  pair = Pair(1, 13)
  expect say(edit career, "play 2").count("{name(1)} & {name(13)} ") >= 2
  expect career.world.understanding.bond(pair).sessions
    == fresh().world.understanding.bond(pair).sessions + 2
  expect say(edit career, "untrain").contains("0 of 3")
  expect say(edit career, "coach").contains("3 of 3")
}

test "the career ends with a verdict after five seasons, and can still be looked at" {
  var career = fresh(), last = ""
  for _ in 0..5 {
    expect not last.contains("Your 5 seasons")
    for line in ["next", "play 7", "play 7"] { last = say(edit career, line) }
  }

  expect last.contains("Your 5 seasons") and last.contains("The partnerships that you leave behind")
  expect_refusal(career, each("play", "next"), "Your five seasons are up")
  expect_refusal(
    career,
    "sell {career.world.player(career.world.squad(0)[0]).surname} yes",
    "week 1",
  )
  expect welcome_back(career).contains("Your 5 seasons")
  expect say(edit career, "report 14").contains("Nether Wallop")
}

test "the summer says who takes a retired player's place" {
  var career = fresh(), summers = ""
  for _ in 0..3 {
    for line in ["play 7", "play 7"] { _ = say(edit career, line) }
    summers.add(say(edit career, "next").replace("\n", " "))
  }

  expect summers.contains("comes in for {name(6)}")
}

test "any command answers, whatever its operands" (lines: List<(Verb, Text)>) {
  var career = fresh()
  for (verb, operands) in lines.first_items(20) {
    expect respond(edit career, "{verb.name} {operands}") != :show("")
  }
}

// Week 2 of league 17, where one more week of training would make Mason a better stand-in than
// Oakes.
fn with_mason_in_training() -> Career {
  after_orders(17, ["train mason alcock", "train mason wells", "train mason brook", "play"])
}

test "the stand-in who is announced plays, though a reserve overtakes them in training" {
  var career = with_mason_in_training()
  shown = flowing(edit career, "lineup")
  expect shown.contains("Mason (DF 5) Grant put their back out (2 weeks), so Oakes stands in.")

  week = flowing(edit career, "play")
  moves = flowing(edit career, "moves")
  expect moves.contains("Oakes") and not moves.contains("Mason")
  expect week.contains("Brook & Mason 10 to 19 Piddle Hinton 2-2 Nether Wallop")
  expect week.contains("Nether Wallop: 9 shots, 167 of 214 passes.")
  expect flowing(edit career, "player oakes").contains("Brook 10 0 9")
  mason = flowing(edit career, "player mason")
  expect mason.count(" 0 2 19 ") == 3 and mason.count("#.") == 3
}

test "a reserve in training stays on the bench when several weeks are played at once" {
  var career = after_orders(4, ["train bains mason", "train bains dunn", "play 2"])
  expect say(edit career, "report").contains("Piddle Hinton 1-0 Nether Wallop")
  expect flowing(edit career, "player adeyemi").contains("Garner 10 0 9")
  bains = flowing(edit career, "player bains")
  expect bains.count(" 0 2 19 ") == 2 and bains.count("#.") == 2
}

test "a rival fields the stand-in whom its lineup shows" {
  var career = after_orders(1920, ["play"])
  expect flowing(edit career, "lineup cold").contains("so Roach stands in")
  _ = say(edit career, "play")
  expect say(edit career, "player lane").contains("Hasn't played or trained with anyone yet.")
  expect flowing(edit career, "player roach").contains("Abbott 22 1 25")
  expect say(edit career, "report cold").contains("Grange Park 2-2 Cold Ashby")
}

test "a swap overrules the stand-in" {
  var career = with_mason_in_training()
  expect say(edit career, "swap mason grant").contains("Mason comes in for Grant.")
  _ = say(edit career, "play")
  moves = say(edit career, "moves")
  expect moves.contains("Mason") and not moves.contains("Oakes")
  expect flowing(edit career, "player oakes").contains("Brook 3 0 2")
}

test "a stand-in is chosen afresh each week, so training can win the place for the next" {
  var career = after_orders(17, ["train shah brook", "train shah kowal", "train shah russell"])
  expect say(edit career, "play")
    .contains("Grant put their back out (2 weeks), so Oakes stands in.")
  expect say(edit career, "play").contains("Grant put their back out (1 week), so Shah stands in.")
  expect not say(edit career, "moves").contains("Shah")
  _ = say(edit career, "play")
  expect say(edit career, "moves").contains("Shah")
}

test "`play 7` is seven single weeks" {
  var at_once = after_orders(4, ["train bains mason", "train bains dunn"])
  var singly = copy at_once
  _ = say(edit at_once, "play 7")
  for _ in 0..7 { _ = say(edit singly, "play") }
  expect at_once == singly
}

test "`squad` doesn't put this week's stand-in on the bench" {
  var career = with_mason_in_training()
  squad = flowing(edit career, "squad")
  expect squad.contains("Rosa Oakes 24 4 stand-in") and squad.contains("Lou Mason 17 5 bench")
}

test "a player of 26 whom a rival lets go isn't said to have retired" {
  var career = after_orders(7, ["sell yeo yes", "play 7", "play 7", "next"])
  expect flowing(edit career, "player carter").contains("Yeo (released) 163 0 61")
}

test "`auto` may give up strength for a better keeper, and `help` says why" {
  var career = Career(27)
  expect flowing(edit career, "auto").contains("Dawes First-choice strength: 98.2 becomes 94.3")
  expect not say(edit career, "help").contains("strongest")
  expect flowing(edit career, "help")
    .contains("leaves out shooting and saving, which `auto` counts")
}

test "a rival's keeper plays in goal, though a midfielder knows the defenders better" {
  var career = Career(4)
  shown = flowing(edit career, "lineup piddle")
  expect shown.contains("GK Dawes 4") and shown.contains("Strength 89.0")
}

test "outfield players stand in at the back, ahead of a keeper" {
  var career = after_orders(183, ["play"])
  shown = flowing(edit career, "lineup")
  expect shown.contains("Bench: Novak (GK 7), Dhillon (FW 3), Hobbs (DF 2)")
  expect shown.contains("so Russell stands in") and shown.contains("so Poole stands in")
}

test "a rival's spare keeper is on the bench, and not in midfield" {
  var career = Career(1)
  shown = flowing(edit career, "lineup piddle")
  expect not shown.contains("really a keeper")
  expect shown.contains("Swift -27- Nolan -36- Stone") and shown.contains("Bench: Tanner (GK 5)")
}

test "a keeper stands in outfield only when the others have run out" {
  var career = after_orders(14, ["play"])
  shown = flowing(edit career, "lineup grange")
  expect shown.contains("Hooper -0- Kaur -0- Odell -0- Sawyer")
  expect shown.contains("MF Alcock 1 1.3 Hooper 28 Peake 0 really a keeper")
  expect shown.contains("Bench: nobody")
}

test "`swap` may misplace players, who play there until `auto` puts them right" {
  var career = after_orders(93, ["swap moon russell", "swap fox dawes"])
  expect flowing(edit career, "play").contains("who rounds Moon and taps in")
  shown = flowing(edit career, "lineup")
  expect shown.contains("GK Moon 1") and shown.contains("DF Fox 1 0.2 Abbott 4")
  expect flowing(edit career, "auto")
    .contains("Rigby -70- Dawes Russell First-choice strength: 99.4 becomes 112.6")
}

// In league 1, Dale, Pike, Hunt, West and Ives are our reserves.
fn with_full_plan() -> Career {
  after_orders(1, ["sub yates dale 46", "sub pike alcock 60 ahead", "sub hunt barlow 90 settled"])
}

test "a plan lists its entries oldest first, whichever way round they were named" {
  var career = fresh()
  expect say(edit career, "sub") == "Substitutions: 0 of 3 planned\n"
  expect say(edit career, "sub yates dale 46")
    == "Substitutions: 1 of 3 planned\n  Dale for Yates from 46'\n"
  _ = say(edit career, "sub pike alcock 90 ahead")
  plan = say(edit career, "sub ives hicks 2 behind")
  expect plan.lines() == [
    "Substitutions: 3 of 3 planned",
    "  Dale for Yates from 46'",
    "  Pike for Alcock from 90' if ahead",
    "  Ives for Hicks from 2' if behind",
  ]
  expect say(edit career, "sub") == plan
}

test "a substitution is refused for the first thing that's wrong with it" {
  career = with_full_plan()
  expect_refusal(
    career,
    each("sub pele", "sub pele yates", "sub pele yates 1 level", "sub west hicks 60 ahead now"),
    "Write it as `sub NAME NAME MINUTE [ahead|behind|settled]`.",
  )
  expect_refusal(career, "sub pele yates 1", "Nobody in the league is called `pele`")
  expect_refusal(
    career,
    "sub dale {name(Int(career.world.squad(1)[0]))} 1",
    "plays for Grange Park",
  )
  for minute in ["1", "91", "-5", "ahead", "99999999999999999999"] {
    expect_refusal(career, "sub pike west {minute}", "The minute must be a number from 2 to 90.")
  }

  for names in ["pike west", "gill hicks", "pike pike", "yates yates"] {
    expect_refusal(career, "sub {names} 60", "Name one first-choice player and one reserve.")
  }

  for (names, taken) in [("west yates", "Yates"), ("dale yates", "Dale"), ("yates dale", "Yates")] {
    reason = "{taken} is already in a substitution. Use `unsub` first."
    expect_refusal(career, "sub {names} 60", reason)
  }

  expect_refusal(
    career,
    "sub west hicks 2 behind",
    "Only 3 substitutions are allowed. Use `unsub` first.",
  )
}

test "`unsub` drops a player's entry, or all of them" {
  var career = with_full_plan()
  plan = say(edit career, "unsub {each("yates", "dale")}")
  expect plan.lines() == [
    "Substitutions: 2 of 3 planned",
    "  Pike for Alcock from 60' if ahead",
    "  Hunt for Barlow from 90' if settled",
  ]
  expect say(edit career, "unsub gill") == plan
  expect_refusal(career, "unsub pele", "Nobody in the league is called `pele`")
  expect_refusal(career, "unsub pike hunt", "Write it as `unsub [NAME]`.")
  expect say(edit career, "unsub") == "Substitutions: 0 of 3 planned\n"
  expect career == fresh()
}

test "our `lineup` ends with the plan, where a swap has left an entry idle" {
  var career = with_full_plan()
  _ = say(edit career, "swap pike alcock")
  expect say(edit career, "lineup").lines().last_items(5) == [
    "Bench: Alcock (FW 4), Ives (GK 5), Hunt (DF 4), West (MF 4), Dale (MF 7)",
    "Substitutions: 3 of 3 planned",
    "  Dale for Yates from 46'",
    "  Pike for Alcock from 60' if ahead (not this week)",
    "  Hunt for Barlow from 90' if settled",
  ]
  expect not say(edit career, "lineup grange").contains("Substitutions")
  _ = say(edit career, "unsub")
  expect not say(edit career, "lineup").contains("Substitutions")
}

test "the plan outlasts matches, summers and new teams, but an entry goes with either player" {
  var career = with_full_plan()
  plan = career.world.clubs[our_club].substitutions
  for line in ["formation 352", "auto", "play 7", "play 7"] { _ = say(edit career, line) }
  expect career.world.clubs[our_club].substitutions == plan

  // Yates retires.
  _ = say(edit career, "next")
  expect career.world.clubs[our_club].substitutions == plan[1..]
  _ = say(edit career, "sell {each("pike", "alcock")} yes")
  expect career.world.clubs[our_club].substitutions == plan[2..]
}

test "an understudy stands in, and then the game fills the other gaps" {
  var career =
    with_three_absent(["sub bains judd 80 ahead", "sub wade pugh 46", "sub dale dunn 20 behind"])
  expect say(edit career, "lineup").lines().last_items(8) == [
    "Bench: Adeyemi (MF 3), Dale (FW 3)",
    "Wyatt pulled a hamstring (2 weeks), so Wade stands in.",
    "Judd turned an ankle on a molehill (3 weeks), so Bains stands in.",
    "Mensah has the flu (1 week), so Kirk stands in.",
    "Substitutions: 3 of 3 planned",
    "  Bains for Judd from 80' if ahead (not this week)",
    "  Wade for Pugh from 46' (not this week)",
    "  Dale for Dunn from 20' if behind",
  ]
}

test "an understudy is the manager's pick, even if that takes the last fit keeper out of goal" {
  var career = with_three_absent(["sub wade mensah 60"])
  shown = flowing(edit career, "lineup")
  expect shown.contains("Mensah has the flu (1 week), so Wade stands in.")
  expect shown.contains("MF Wade 1") and not shown.contains("GK Wade")
}

test "an understudy who is absent, or in the first choice, doesn't stand in" {
  var absent = with_three_absent(["swap dale mensah", "sub mensah judd 60"])
  expect not say(edit absent, "").contains("Mensah stands in")
  var picked = with_three_absent(["sub bains judd 60", "swap bains dunn"])
  expect flowing(edit picked, "lineup").contains("Mason -0- Bains")
  expect not say(edit picked, "").contains("Bains stands in")
}

test "an understudy succeeds a player who retires, before the game fills another gap" {
  // Yates and Hicks both retire, and the game would give the first of their places to Dale.
  (entry, successors) = each(
    ("sub west yates 75", "West comes in for Yates and Dale comes in for Hicks."),
    ("sub dale hicks 75", "West comes in for Yates and Dale comes in for Hicks."),
    ("sub ives hicks 75", "Dale comes in for Yates and Ives comes in for Hicks."),
  )
  var career = after_orders(1, [entry, "play 7", "play 7"])
  expect flowing(edit career, "next").contains(successors)
}

test "an understudy who retires in the same summer succeeds nobody" {
  var career = after_orders(1, ["swap west hicks", "sub hicks yates 60", "play 7", "play 7"])
  expect flowing(edit career, "next").contains("Dale comes in for Yates.")
  expect say(edit career, "sub") == "Substitutions: 0 of 3 planned\n"
}

test "substitutes come on when the plan says, and have the passes from then on" {
  var career = after_orders(1, [
    "sub dale yates 46",
    "sub hunt barlow 60 behind",
    "sub pike alcock 30 settled",
  ])
  hunt = say(edit career, "player hunt")
  week = say(edit career, "play")
  expect changes_in(week) == [
    "  46'  SUB for Nether Wallop: Dale for Yates",
    "  60'  SUB for Nether Wallop: Pike for Alcock",
  ]
  report = flowing(edit career, "report")
  expect report.starts_with("Nether Wallop 4-3 Fen Drayton")
  expect report.contains("Dale for Yates 50' GOAL for Nether Wallop, 2-1 Dale gets a toe to Nash's")
  expect report.contains("Joyce cuts out Pike's pass at the back.")
  expect report.contains("Hicks > Dale > Barlow > Turner > Hicks > Pike Nether Wallop: 16 shots")
  expect report.contains("175 of 218 passes.") and report.contains("Yates & Sparks lost 2 of 2.")
  expect flowing(edit career, "moves")
    .contains("Gill: GOAL 60' SUB for Nether Wallop: Pike for Alcock 60' Fen Drayton Platt: cut")
  expect flowing(edit career, "player pike")
    .ends_with("Understanding Hicks 1 0 0 .......... strangers")
  expect say(edit career, "player hunt") == hunt
}

test "changes that are due together are made in the plan's order, and last one match" {
  var career = after_orders(1, ["sub pike hicks 70 ahead", "sub ives hayes 70", "sub dale gill 70"])
  weeks = say(edit career, "play 2")

  // Ives is absent in the second week, when we never lead after the 70th minute.
  expect changes_in(weeks) == [
    "  70'  SUB for Nether Wallop: Pike for Hicks",
    "  70'  SUB for Nether Wallop: Ives for Hayes",
    "  70'  SUB for Nether Wallop: Dale for Gill",
    "  72'  SUB for Nether Wallop: Dale for Gill",
  ]
  expect weeks.contains("Nether Wallop 3-3 Fen Drayton") and weeks.contains("tucks it past Ives.")
  expect weeks.contains("Piddle Hinton 1-1 Nether Wallop") and weeks.contains("180 of 233 passes")
  shown = flowing(edit career, "lineup")
  expect shown.contains("Gill -86- Dhillon -85- Yates -86- Hicks")
  expect shown.contains("Ives for Hayes from 70' (not this week)")
}

test "an idle entry isn't carried out, and `behind` goes by our score when we're away" {
  var career =
    with_three_absent(["sub bains judd 80 ahead", "sub wade pugh 46", "sub dale dunn 20 behind"])
  week = say(edit career, "play")
  expect changes_in(week) == ["  23'  SUB for Nether Wallop: Dale for Dunn"]
  expect week.contains("Piddle Hinton 1-0 Nether Wallop") and week.contains("144 of 204 passes")
}

test "one who starts only as a stand-in can go off" {
  var career = with_three_absent(["sub dale garner 46", "swap kirk garner"])
  expect say(edit career, "").contains("so Garner stands in")
  expect say(edit career, "sub").ends_with("Dale for Garner from 46'\n")
  expect changes_in(say(edit career, "play")) == ["  46'  SUB for Nether Wallop: Dale for Garner"]
}

test "an heir who has come on all season takes over in the summer" {
  var career = after_orders(1, ["sub west yates 75", "sub pike alcock 80", "play 7", "play 7"])
  expect flowing(edit career, "next").contains("Strength is now 90.6")
  shown = flowing(edit career, "lineup")
  expect shown.contains("Gill -88- Dhillon -8- West -2- Dale")
  expect shown.ends_with("Substitutions: 1 of 3 planned Pike for Alcock from 80'")
}

test "`help` explains substitutions, within the width of the screen" {
  var career = fresh()
  expect say(edit career, "help").lines().all(line => line.char_count() <= 78)
  help = flowing(edit career, "help")
  expect help.contains("sub NAME NAME MINUTE [ahead|behind|settled] plan a substitution")
  for words in ["unsub [NAME]", "(2 to 90)", "(not this week)", "each whole 15", "Understudy"] {
    expect help.contains(words)
  }
}

test "without a plan, a career ends just as it did before there were substitutions" {
  var career = Career(2), last = ""
  for _ in 0..5 {
    for line in ["next", "coach", "play 7", "auto", "play 7"] { last = flowing(edit career, line) }
  }

  expect last.contains("1 8th 7 Grange Park 2 7th 14 Grange Park 3 8th 11 Mill End 4 6th 17 Grange")
  expect last.contains("Reed & Flint 1469 0 93") and last.contains("Reed & Thorne 407 23 87")
}

test "`rest` and `unrest` say who is resting, in the order given, and who stands in" {
  var career = fresh()
  stand_in = "Yates is resting, so Dale stands in.\n"
  expect say(edit career, "rest") == "Resting: nobody\n"
  expect say(edit career, "rest yates") == "Resting: Yates\n{stand_in}"
  for line in ["rest pike", "rest yates", "unrest hale", "rest"] {
    expect say(edit career, line) == "Resting: Yates, Pike\n{stand_in}"
  }

  expect say(edit career, "unrest yates") == "Resting: Pike\n"
  expect say(edit career, "rest yates") == "Resting: Pike, Yates\n{stand_in}"
  expect say(edit career, "unrest") == "Resting: nobody\n"
  expect career == fresh()
}

test "the screens show a resting player as they would an absent one" {
  var career = after_orders(1, ["rest yates", "rest pike"])
  stand_in = "Yates is resting, so Dale stands in."
  shown = flowing(edit career, "lineup")
  expect shown.contains("Strength 94.0") and shown.contains("Gill -85- Dhillon -0- Dale -3- Hicks")
  expect shown.ends_with("Bench: Ives (GK 5), Hunt (DF 4), West (MF 4) {stand_in}")
  expect flowing(edit career, "").contains("{stand_in} Season 1 of 5")
  squad = flowing(edit career, "squad")
  expect squad.contains("Rosa Yates 35 3 20.7 £20 resting, last season")
  expect squad.contains("Priya Dale 21 7 stand-in") and squad.ends_with("26 4 bench £145 resting")
  expect not say(edit career, each("squad grange", "lineup grange")).contains("resting")
}

test "a resting player trains, and misses only the first of several matches" {
  var career = after_orders(1, ["train yates dale", "rest yates"])
  weeks = flowing(edit career, "play 2")
  expect weeks.starts_with("Training: Yates & Dale 16 to 24 Nether Wallop 3-0 Fen Drayton")
  expect weeks.contains("Training: Yates & Dale 24 to 30 Piddle Hinton 1-1 Nether Wallop")
  expect weeks.contains("186 of 227 passes") and weeks.contains("Yates & Hicks (14)")
  expect not say(edit career, "moves 1").contains("Yates")
  expect say(edit career, "rest") == "Resting: nobody\n"
  expect flowing(edit career, "train").contains("Yates & Dale 20 2 30")
}

test "a resting player's understudy stands in, and an entry that names one is idle that week" {
  var career = after_orders(1, ["sub west yates 46", "sub pike alcock 60", "rest yates"])
  expect say(edit career, "rest pike")
    == "Resting: Yates, Pike\nYates is resting, so West stands in.\n"
  expect say(edit career, "sub").count("' (not this week)\n") == 2
  week = say(edit career, "play")
  expect week.contains("Nether Wallop 2-0 Fen Drayton") and week.contains("176 of 221 passes")
  expect changes_in(week).is_empty()
  expect say(edit career, "sub").ends_with("West for Yates from 46'\n  Pike for Alcock from 60'\n")
}

test "a resting understudy doesn't stand in, and rests outlast `swap` and `auto`" {
  var career = after_orders(1, ["sub west yates 46", "rest yates"])
  yates = "Yates is resting, so Dale stands in.\n"
  both = "Barlow is resting, so Hunt stands in.\n{yates}"
  expect say(edit career, "rest west") == "Resting: Yates, West\n{yates}"
  expect say(edit career, "swap hunt barlow").ends_with("understanding 65.4)\n{yates}")
  expect say(edit career, "rest barlow") == "Resting: Yates, West, Barlow\n{yates}"
  expect say(edit career, "swap barlow hunt").ends_with("understanding 71.0)\n{both}")
  expect say(edit career, "auto") == "Your assistant wouldn't change a thing.\n"
  expect say(edit career, "rest") == "Resting: Yates, West, Barlow\n{both}"
}

test "a new formation picks the first choice as if nobody were resting" {
  var career = after_orders(1, ["rest yates", "rest hayes", "formation 352", "auto"])
  expect say(edit career, "rest").starts_with("Resting: Yates, Hayes\n")
  _ = say(edit career, "unrest")
  expect career == after_orders(1, ["formation 352", "auto"])
}

test "a rest is refused for the first thing that's wrong with it" {
  var career = after_orders(5, ["play"])
  expect say(edit career, each("rest", "unrest thorne"))
    == "Resting: nobody\nThorne has a wedding to go to (1 week), so Holt stands in.\n"
  expect_refusal(career, "rest thorne", "Thorne is already out.")
  for verb in ["rest", "unrest"] {
    expect_refusal(career, "{verb} zzz", "Nobody in the league is called `zzz`. Use a surname.")
    expect_refusal(career, "{verb} two words", "Write it as `{verb} [NAME]`.")
    expect_refusal(fresh(), "{verb} eccles", "Eccles plays for Grange Park.")
  }
}

test "once a season is over, a rest is refused as `play` is" {
  var career = fresh()
  for _ in 0..5 {
    for line in ["next", "play 7", "play 7"] { _ = say(edit career, line) }
    ours = career.world.player(career.world.squad(our_club)[0]).surname
    expect say(edit career, "rest {ours}") == say(edit career, "play")
    expect_refusal(career, "rest zzz", "Nobody in the league")
    for line in ["rest", "unrest {ours}", "unrest"] {
      expect say(edit career, line) == "Resting: nobody\n"
    }
  }
}

test "a rest that would leave fewer than eleven to play is refused" {
  var career = with_five_resting()
  expect_refusal(career, "rest gill", "Without Gill we couldn't field eleven.")
  expect_refusal(career, "rest dale", "Without Dale we couldn't field eleven.")
  expect ask(career, "rest yates").contains("Resting: Hayes, Ives, Yates, Hale, Pike")
  expect say(edit career, "lineup").contains("Bench: nobody")
  expect say(edit career, "play").contains("Results, week 1")

  // Absent players count too.
  expect_refusal(
    with_three_absent(["rest dale", "rest bains"]),
    "rest dunn",
    "Without Dunn we couldn't field eleven.",
  )
}

test "`help` lists `rest` and `unrest`, and says how long a rest lasts" {
  var career = fresh()
  help = flowing(edit career, "help")
  for words in [" rest [NAME] rest a player", "unrest [NAME] take back", "the next match only"] {
    expect help.contains(words)
  }
}

test "going back to a shape brings back the team that we left it with" {
  var career = Career(176)
  first = flowing(edit career, "formation 4-3-3")
  expect first.contains("108.7 becomes 105.0")
  expect flowing(edit career, "formation 4-4-2").contains("105.0 becomes 108.7")
  expect flowing(edit career, "formation 3-5-2").contains("108.7 becomes 96.1")
  expect flowing(edit career, "formation 5-3-2").contains("96.1 becomes 106.6")
  expect flowing(edit career, "formation 4-3-3") == first.replace("108.7", "106.6")
  expect flowing(edit career, "formation 4-4-2").contains("105.0 becomes 108.7")
  expect career.world == Career(176).world
}

test "a shape's places are remembered for the eleven who last left it, as they left it" {
  var career = after_orders(176, ["formation 4-3-3", "swap chalk costa"])
  expect flowing(edit career, "formation 4-4-2").contains("103.4 becomes 94.3")
  expect flowing(edit career, "formation 4-3-3").contains("94.3 becomes 103.4")
  expect flowing(edit career, "swap howe rowe").contains("103.4 becomes 92.9")
  expect flowing(edit career, "formation 5-3-2").contains("92.9 becomes 106.5")
  expect flowing(edit career, "formation 4-3-3")
    .contains("Chalk -0- Rowe -74- Nunn -75- Roach Howe First-choice strength: 106.5 becomes 103.4")
}

test "swapping two reserves gets advice on understudies, if someone is standing in" {
  var career = fresh()
  reason = "Neither is in the first-choice eleven."
  expect flowing(edit career, "swap dale west") == reason
  advice = "To choose a stand-in, make them the understudy with `sub`, and `unsub` afterwards."
  _ = say(edit career, "rest yates")
  expect flowing(edit career, "swap dale west") == "{reason} {advice}"
  expect_refusal(with_three_absent([]), "swap bains dale", advice)
}

test "doing as the advice says picks any stand-in for one match, and costs nobody their place" {
  career = fresh()
  first_choice = career.world.clubs[our_club].lineup
  reserves = career.world.squad(our_club).filter(id => not first_choice.players.has(id))
  for slot, id in first_choice.players {
    for chosen in reserves {
      var trying = copy career
      (missing, reserve) = (career.world.player(id).surname, career.world.player(chosen).surname)
      _ = say(edit trying, "rest {missing}")
      advice = flowing(edit trying, "swap dale west")
        .words()
        .map(word => word.trim_chars(ascii_set("`,.")).lower_ascii())
      if advice.has("swap") { _ = say(edit trying, "swap {reserve} {missing}") }
      if advice.has("sub") { _ = say(edit trying, "sub {reserve} {missing} 90") }
      _ = say(edit trying, "play")
      if advice.has("unsub") { _ = say(edit trying, "unsub {reserve}") }

      expect our_first_match(trying).record.home == first_choice.placing(chosen, slot)
      expect trying.world.clubs[our_club] == career.world.clubs[our_club]
    }
  }
}
