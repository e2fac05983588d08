// The commands that only show something: a side, a player, a match or the league.
import ../playing { flowing, say }
import ./helpers { after_orders, expect_refusal, fresh }

test "the screens show that the side depends on its central midfield" {
  var career = fresh()
  partners = say(edit career, "partners")
  expect partners.count(" & ") == 25
  expect [6, 7].any(id => partners.contains("leans most on {career.world.players[id].full_name()}"))
  for id in career.world.squad(3) {
    surname = career.world.player(id).surname
    expect say(edit career, "lineup mill").contains(surname)
    expect say(edit career, "squad mill end").contains(surname)
  }
}

test "a player of 26 whom a rival lets go isn't said to have retired" {
  var career = after_orders(7, ["sell yeo yes", "play 7", "play 7", "next"])
  expect flowing(edit career, "player carter").contains("Yeo (released) 163 0 61")
}

test "any match of the season can be read again" {
  var career = fresh()
  live = say(edit career, "play 2")
  expect live.contains(say(edit career, "report 1")) and live.contains(say(edit career, "report"))
  expect say(edit career, "report 1 grange park").lines()[0].contains("Grange Park")
  expect say(edit career, "moves gr") == say(edit career, "moves 2 grange")
  expect_refusal(career, "report 3", "from 1 to 2")
  expect_refusal(career, "moves 1 arsenal", "no club called `arsenal`")
}
