// `swap`, `auto` and `formation`, and the teams that the rivals pick.
import ../career { Career }
import ../club { our_club }
import ../playing { flowing, say }
import ./helpers { after_orders, expect_refusal, fresh, name, our_first_match }

test "the manager picks the lineup, and it's the one that plays" {
  var career = fresh()
  expect say(edit career, "swap {name(6)} {name(13)}").contains("{name(13)} comes in for {name(6)}")
  expect say(edit career, "swap {name(1)} {name(2)}").contains("changes places with")
  _ = say(edit career, "play")
  played = our_first_match(career)
  lineup = played.record.lineup(if played.fixture.home == our_club { :home } else { :away })
  expect lineup.players[6] == 13 and lineup.players[1] == 2 and lineup.players[2] == 1

  _ = say(edit career, "auto")
  expect career.world.clubs[our_club].lineup.players.has(6)
}

test "impossible lineups are refused" {
  expect_refusal(fresh(), "swap {name(6)} {name(6)}", "two different players")
  expect_refusal(fresh(), "swap {name(12)} {name(13)}", "Neither is in the first-choice eleven")
  rival = name(Int(fresh().world.squad(1)[0]))
  expect_refusal(fresh(), "swap {name(6)} {rival}", "plays for Grange Park")
  expect_refusal(fresh(), "formation 2-3-5", "4-4-2, 4-3-3, 3-5-2 and 5-3-2")
}

test "`swap` may misplace players, who play there until `auto` puts them right" {
  var career = after_orders(93, ["swap moon russell", "swap fox dawes"])
  expect flowing(edit career, "play").contains("who rounds Moon and taps in")
  shown = flowing(edit career, "lineup")
  expect shown.contains("GK Moon 1") and shown.contains("DF Fox 1 0.2 Abbott 4")
  expect flowing(edit career, "auto")
    .contains("Rigby -70- Dawes Russell First-choice strength: 99.4 becomes 112.6")
}

test "`auto` may give up strength for a better keeper, and `help` says why" {
  var career = Career(27)
  expect flowing(edit career, "auto").contains("Dawes First-choice strength: 98.2 becomes 94.3")
  expect not say(edit career, "help").contains("strongest")
  expect flowing(edit career, "help")
    .contains("leaves out shooting and saving, which `auto` counts")
}

test "a new formation keeps the same eleven" {
  var career = fresh()
  _ = say(edit career, "formation {each("3-5-2", "352")}")
  lineup = career.world.clubs[our_club].lineup
  expect lineup.formation == :three_five_two
  expect lineup.players.sorted() == fresh().world.clubs[our_club].lineup.players.sorted()
}

test "going back to a shape brings back the team that we left it with" {
  var career = Career(176)
  first = flowing(edit career, "formation 4-3-3")
  expect first.contains("108.7 becomes 105.0")
  expect flowing(edit career, "formation 4-4-2").contains("105.0 becomes 108.7")
  expect flowing(edit career, "formation 3-5-2").contains("108.7 becomes 96.1")
  expect flowing(edit career, "formation 5-3-2").contains("96.1 becomes 106.6")
  expect flowing(edit career, "formation 4-3-3") == first.replace("108.7", "106.6")
  expect flowing(edit career, "formation 4-4-2").contains("105.0 becomes 108.7")
  expect career.world == Career(176).world
}

test "a shape's places are remembered for the eleven who last left it, as they left it" {
  var career = after_orders(176, ["formation 4-3-3", "swap chalk costa"])
  expect flowing(edit career, "formation 4-4-2").contains("103.4 becomes 94.3")
  expect flowing(edit career, "formation 4-3-3").contains("94.3 becomes 103.4")
  expect flowing(edit career, "swap howe rowe").contains("103.4 becomes 92.9")
  expect flowing(edit career, "formation 5-3-2").contains("92.9 becomes 106.5")
  expect flowing(edit career, "formation 4-3-3")
    .contains("Chalk -0- Rowe -74- Nunn -75- Roach Howe First-choice strength: 106.5 becomes 103.4")
}

test "a rival's keeper plays in goal, though a midfielder knows the defenders better" {
  var career = Career(4)
  shown = flowing(edit career, "lineup piddle")
  expect shown.contains("GK Dawes 4") and shown.contains("Strength 89.0")
}

test "a rival's spare keeper is on the bench, and not in midfield" {
  var career = Career(1)
  shown = flowing(edit career, "lineup piddle")
  expect not shown.contains("really a keeper")
  expect shown.contains("Swift -27- Nolan -36- Stone") and shown.contains("Bench: Tanner (GK 5)")
}
