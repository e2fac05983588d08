// `market` and `buy`.
import ../club { our_club }
import ../playing { flowing, say }
import ./helpers { after_orders, expect_preview, expect_refusal, fresh, name }

test "whoever the market lists can be bought at that price" {
  var career = fresh()
  [_, surname, _, _, _, talent, price, ..] =
    say(edit career, "market fw").lines()[2].words().list() else panic("a listing has nine columns")
  expect_preview(career, "buy {surname}", "talent {talent}) from")
  expect say(edit career, "buy {surname} yes").starts_with("Done")
  expect price == "£{600 - career.world.clubs[our_club].funds}"
  expect_refusal(career, "buy {surname}", "already ours")

  _ = say(edit career, "play")
  expect_refusal(career, each("market", "sell {name(6)} yes"), "before week 1 and before week 8")
}

test "a buyer is warned of a player's last season" {
  career = fresh()
  veteran = career.world.players.first_where(player => player.age == 35 and player.club == 2)
    else panic("Abbots Leigh have a player of 35")
  expect_preview(career, "buy {veteran.surname}", "retires after this season")
}

test "a signing who will stand in is said to, and not to start on the bench" {
  var career = after_orders(1, ["rest sparks"])
  prospects = "Neal knows nobody here. In place of Alcock (talent 4), our strength of 108.2 would"
    + " be 100.4. Neal stands in for Sparks. This week's strength goes from 98.5 to 99.0."
  expect_preview(career, "buy neal", "{prospects} Type `buy neal yes`")
  expect_preview(
    career,
    "buy holt",
    "and starts on the bench. In place of Hayes (talent 6), our strength of 108.2 would be 102.7. Type",
  )
  expect flowing(edit career, "buy neal yes").ends_with("{prospects} We have £305 and 17 players.")
  expect say(edit career, "rest") == "Resting: Sparks\nSparks is resting, so Neal stands in.\n"
}
