// `sell`: what it says, who takes the place, what stops it, and the bids.
import ../career { Career }
import ../club { our_club }
import ../playing { flowing, say }
import ./helpers { after_orders, expect_preview, expect_refusal, fresh, name, with_five_resting }

test "a sale shows its damage first, and happens only on a yes" {
  var career = fresh()
  expect_preview(career, "sell {name(6)}", "That tears up partnerships with")
  expect_refusal(career, "sell {name(6)} no", "Write it as `sell NAME [yes]`.")
  expect say(edit career, "sell {name(6)} yes").starts_with("Done")
  expect career.world.player(6).club != our_club
  expect career.world.clubs[our_club].funds == 600 + fresh().world.player(6).value()
  expect_refusal(career, "buy {name(6)} yes", "already moved once")
}

test "selling a stand-in says who plays instead, and not that the first team is untouched" {
  var career = after_orders(1, ["rest yates"])
  damage = "for £540. Dale knows Yates 16 here. West stands in for Yates."
    + " This week's strength goes from 94.0 to 89.6."
  expect_preview(career, "sell dale", "{damage} Type `sell dale yes`")
  expect_preview(career, "sell hunt", "The first team is untouched. Hunt knows Hayes 28 here. Type")
  expect flowing(edit career, "sell dale yes").ends_with("{damage} We have £1140 and 15 players.")
  expect say(edit career, "rest") == "Resting: Yates\nYates is resting, so West stands in.\n"
}

test "selling a first choice names a new stand-in if the successor was standing in, or is resting" {
  career = after_orders(1, ["rest yates"])
  expect_preview(
    career,
    "sell gill",
    "108.2 to 98.8. West stands in for Yates. This week's strength goes from 94.0 to 80.2. Type",
  )
  expect_preview(
    career,
    "sell yates",
    "Dale stepping in, our strength goes from 108.2 to 94.0. Type",
  )
  expect_preview(
    after_orders(1, ["rest dale"]),
    "sell yates",
    "108.2 to 94.0. West stands in for Dale. This week's strength goes from 108.2 to 89.6. Type",
  )
}

test "a deal ends with each new stand-in, in the lineup's order, and with none who stays" {
  var career = after_orders(1, ["rest hale", "rest whittle"])
  expect_preview(
    career,
    "sell dale",
    "Hunt stands in for Hale. West stands in for Whittle. This week's strength goes from 85.5 to 81.0.",
  )
  expect flowing(edit career, "buy harper yes").contains(
    "retires after this season. Harper stands in for Hale. This week's strength goes from 85.5 to 86.0."
  )
}

test "a fit keeper on the bench succeeds one who is sold" {
  var career = Career(93)
  expect flowing(edit career, "sell russell").contains("With Fox stepping in")
  expect flowing(edit career, "sell russell yes").contains("goes from 112.2 to 105.6.")
  shown = flowing(edit career, "lineup")
  expect shown.contains("GK Fox 3") and shown.contains("Bench: Moon (DF 5)")
}

test "an understudy takes the place of a player who is sold, as `sell` shows beforehand" {
  var career = after_orders(1, ["sub pike yates 60", "sub hunt barlow 70"])
  damage = "With Pike stepping in, our strength goes from 108.2 to 86.4."
  expect_preview(career, "sell yates", damage)
  expect flowing(edit career, "sell yates yes").contains(damage)
  expect flowing(edit career, "sub") == "Substitutions: 1 of 3 planned Hunt for Barlow from 70'"
  expect flowing(edit career, "sell hunt yes").contains("The first team is untouched.")
  expect say(edit career, "sub") == "Substitutions: 0 of 3 planned\n"
  shown = flowing(edit career, "lineup")
  expect shown.contains("Gill -85- Dhillon -0- Pike -0- Hicks")
  expect shown.ends_with("Bench: Ives (GK 5), West (MF 4), Dale (MF 7)")
}

test "a resting player can succeed one who is sold, and a rest ends with a sale" {
  var career = after_orders(1, ["rest dale"])
  expect flowing(edit career, "sell yates yes")
    .contains("With Dale stepping in, our strength goes from 108.2 to 94.0.")
  expect say(edit career, "rest") == "Resting: Dale\nDale is resting, so West stands in.\n"
  expect flowing(edit career, "sell dale yes")
    .contains("With West stepping in, our strength goes from 94.0 to 89.6.")
  expect say(edit career, "rest") == "Resting: nobody\n"
}

test "a sale that would leave fewer than eleven to play waits for an `unrest`, and so does a bid" {
  var career = with_five_resting()
  expect_refusal(
    career,
    each("sell gill", "sell gill yes"),
    "Without Gill we couldn't field eleven. Use `unrest` first.",
  )
  expect flowing(edit career, "").contains("Cold Ashby bid £335 for our Nell Gill")
  expect say(edit career, "sell pike yes").starts_with("Done")
  expect_refusal(career, "sell gill yes", "Without Gill we couldn't field eleven.")
  _ = say(edit career, "unrest hale")
  expect flowing(edit career, "sell gill yes").contains("to Cold Ashby for £335.")
}

test "a small sale doesn't take the place that a bidder needs" {
  var career = Career(243)
  expect flowing(edit career, "").contains("Grange Park bid £530 for our Col Voss")
  expect flowing(edit career, "sell sharp").contains("to Abbots Leigh for £20.")
  expect flowing(edit career, "sell sharp yes").contains("to Abbots Leigh for £20.")
  sale = flowing(edit career, "sell voss yes")
  expect sale.contains("to Grange Park for £530.")
    and sale.contains("We have £1150 and 14 players.")
}

test "a bidder that can manage both buys both" {
  var career = Career(6)
  expect flowing(edit career, "sell mudd yes").contains("to Abbots Leigh for £45.")
  expect flowing(edit career, "sell crane yes").contains("to Abbots Leigh for £215.")
}

test "a window that opens while we have 14 players has a bid, to be taken once we have 15" {
  var career = after_orders(1, ["sell hunt yes", "sell pike yes"])
  expect flowing(edit career, "play 7").contains("Abbots Leigh bid £265 for our Arthur Alcock")
  expect_refusal(career, "sell alcock yes", "Nether Wallop can't go below 14 players.")
  _ = say(edit career, "buy neal yes")
  expect_preview(career, "sell hale", "to Grange Park for £325.")
  expect flowing(edit career, "sell alcock yes").contains("to Abbots Leigh for £265.")
}

test "a bid is still shown after we fall to 14 players" {
  var career = after_orders(1, ["sell hunt yes", "sell pike yes"])
  expect flowing(edit career, "").contains("Cold Ashby bid £335 for our Nell Gill")
  expect_refusal(career, "sell gill yes", "Nether Wallop can't go below 14 players.")
}
