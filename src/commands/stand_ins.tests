// Who plays in place of a first choice who is absent or resting.
import ../career { Career }
import ../club { our_club }
import ../playing { flowing, say }
import ./helpers { after_orders, expect_refusal, fresh, our_first_match, with_three_absent }

// Week 2 of league 17, where one more week of training would make Mason a better stand-in than
// Oakes.
fn with_mason_in_training() -> Career {
  after_orders(17, ["train mason alcock", "train mason wells", "train mason brook", "play"])
}

test "the stand-in who is announced plays, though a reserve overtakes them in training" {
  var career = with_mason_in_training()
  shown = flowing(edit career, "lineup")
  expect shown.contains("Mason (DF 5) Grant put their back out (2 weeks), so Oakes stands in.")

  week = flowing(edit career, "play")
  moves = flowing(edit career, "moves")
  expect moves.contains("Oakes") and not moves.contains("Mason")
  expect week.contains("Brook & Mason 10 to 19 Piddle Hinton 2-2 Nether Wallop")
  expect week.contains("Nether Wallop: 9 shots, 167 of 214 passes.")
  expect flowing(edit career, "player oakes").contains("Brook 10 0 9")
  mason = flowing(edit career, "player mason")
  expect mason.count(" 0 2 19 ") == 3 and mason.count("#.") == 3
}

test "a reserve in training stays on the bench when several weeks are played at once" {
  var career = after_orders(4, ["train bains mason", "train bains dunn", "play 2"])
  expect say(edit career, "report").contains("Piddle Hinton 1-0 Nether Wallop")
  expect flowing(edit career, "player adeyemi").contains("Garner 10 0 9")
  bains = flowing(edit career, "player bains")
  expect bains.count(" 0 2 19 ") == 2 and bains.count("#.") == 2
}

test "a stand-in is chosen afresh each week, so training can win the place for the next" {
  var career = after_orders(17, ["train shah brook", "train shah kowal", "train shah russell"])
  expect say(edit career, "play")
    .contains("Grant put their back out (2 weeks), so Oakes stands in.")
  expect say(edit career, "play").contains("Grant put their back out (1 week), so Shah stands in.")
  expect not say(edit career, "moves").contains("Shah")
  _ = say(edit career, "play")
  expect say(edit career, "moves").contains("Shah")
}

test "a swap overrules the stand-in" {
  var career = with_mason_in_training()
  expect say(edit career, "swap mason grant").contains("Mason comes in for Grant.")
  _ = say(edit career, "play")
  moves = say(edit career, "moves")
  expect moves.contains("Mason") and not moves.contains("Oakes")
  expect flowing(edit career, "player oakes").contains("Brook 3 0 2")
}

test "`squad` doesn't put this week's stand-in on the bench" {
  var career = with_mason_in_training()
  squad = flowing(edit career, "squad")
  expect squad.contains("Rosa Oakes 24 4 stand-in") and squad.contains("Lou Mason 17 5 bench")
}

test "a rival fields the stand-in whom its lineup shows" {
  var career = after_orders(1920, ["play"])
  expect flowing(edit career, "lineup cold").contains("so Roach stands in")
  _ = say(edit career, "play")
  expect say(edit career, "player lane").contains("Hasn't played or trained with anyone yet.")
  expect flowing(edit career, "player roach").contains("Abbott 22 1 25")
  expect say(edit career, "report cold").contains("Grange Park 2-2 Cold Ashby")
}

test "outfield players stand in at the back, ahead of a keeper" {
  var career = after_orders(183, ["play"])
  shown = flowing(edit career, "lineup")
  expect shown.contains("Bench: Novak (GK 7), Dhillon (FW 3), Hobbs (DF 2)")
  expect shown.contains("so Russell stands in") and shown.contains("so Poole stands in")
}

test "a keeper stands in outfield only when the others have run out" {
  var career = after_orders(14, ["play"])
  shown = flowing(edit career, "lineup grange")
  expect shown.contains("Hooper -0- Kaur -0- Odell -0- Sawyer")
  expect shown.contains("MF Alcock 1 1.3 Hooper 28 Peake 0 really a keeper")
  expect shown.contains("Bench: nobody")
}

test "swapping two reserves gets advice on understudies, if someone is standing in" {
  var career = fresh()
  reason = "Neither is in the first-choice eleven."
  expect flowing(edit career, "swap dale west") == reason
  advice = "To choose a stand-in, make them the understudy with `sub`, and `unsub` afterwards."
  _ = say(edit career, "rest yates")
  expect flowing(edit career, "swap dale west") == "{reason} {advice}"
  expect_refusal(with_three_absent([]), "swap bains dale", advice)
}

test "doing as the advice says picks any stand-in for one match, and costs nobody their place" {
  career = fresh()
  first_choice = career.world.clubs[our_club].lineup
  reserves = career.world.squad(our_club).filter(id => not first_choice.players.has(id))
  for slot, id in first_choice.players {
    for chosen in reserves {
      var trying = copy career
      (missing, reserve) = (career.world.player(id).surname, career.world.player(chosen).surname)
      _ = say(edit trying, "rest {missing}")
      advice = flowing(edit trying, "swap dale west")
        .words()
        .map(word => word.trim_chars(ascii_set("`,.")).lower_ascii())
      if advice.has("swap") { _ = say(edit trying, "swap {reserve} {missing}") }
      if advice.has("sub") { _ = say(edit trying, "sub {reserve} {missing} 90") }
      _ = say(edit trying, "play")
      if advice.has("unsub") { _ = say(edit trying, "unsub {reserve}") }

      expect our_first_match(trying).record.home == first_choice.placing(chosen, slot)
      expect trying.world.clubs[our_club] == career.world.clubs[our_club]
    }
  }
}
