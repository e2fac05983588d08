// `market` and `buy`.
import ../club { our_club }
import ../playing { flowing, say }
import ./helpers { after_orders, expect_answer, expect_preview, expect_refusal, fresh, name }

test "whoever the market lists can be bought at that price" {
  var career = fresh()
  [_, surname, _, _, _, talent, price, ..] =
    say(edit career, "market fw").lines()[2].words().list() else panic("a listing has nine columns")
  expect_preview(career, "buy {surname}", "talent {talent}) from")
  expect say(edit career, "buy {surname} yes").starts_with("Done")
  expect price == "£{600 - career.world.clubs[our_club].funds}"
  expect_refusal(career, "buy {surname}", "already ours")

  _ = say(edit career, "play")
  expect_refusal(career, each("market", "sell {name(6)} yes"), "before week 1 and before week 8")
}

test "a buyer is warned of a player's last season" {
  career = fresh()
  veteran = career.world.players.first_where(player => player.age == 35 and player.club == 2)
    else panic("Abbots Leigh have a player of 35")
  expect_preview(career, "buy {veteran.surname}", "retires after this season")
}

test "a signing who will stand in is said to, and not to start on the bench" {
  var career = after_orders(1, ["rest sparks"])
  prospects = "Neal knows nobody here. In place of Alcock (talent 4), our strength of 108.2 would"
    + " be 100.4. Neal stands in for Sparks. This week's strength goes from 98.5 to 99.0."
  expect_preview(career, "buy neal", "{prospects} Type `buy neal yes`")
  expect_preview(
    career,
    "buy holt",
    "and starts on the bench. In place of Hayes (talent 6), our strength of 108.2 would be 102.7. Type",
  )
  expect flowing(edit career, "buy neal yes").ends_with("{prospects} We have £305 and 17 players.")
  expect say(edit career, "rest") == "Resting: Sparks\nSparks is resting, so Neal stands in.\n"
}

test "`market` lists the most talented that we can afford, in any role or in one" {
  var career = fresh()
  expect_answer(
    edit career,
    "market",
    """
      We have £600 and 16 players. The most talented that we can afford:
            Player     Club           Age  Talent  Price  Knows there  Knows here
        DF  Harper     Abbots Leigh    35       8   £270  Appleby 70   nobody
        FW  Neal       Grange Park     34       8   £295  Knott 71     nobody
        MF  Lamb       Abbots Leigh    35       7   £295  Nunn 85      nobody
        FW  Bains      Abbots Leigh    31       7   £440  Rook 58      nobody
        GK  Holt       Cold Ashby      24       7   £560  nobody       nobody
        MF  Zielinski  Cold Ashby      35       6   £365  Ogden 87     nobody
        MF  Swift      Piddle Hinton   31       6   £440  Hooper 79    nobody
        DF  Jarvis     Stoke Parva     32       6   £450  Dunn 76      nobody
        DF  Mead       Piddle Hinton   30       6   £450  Swift 76     nobody
        FW  Poole      Cold Ashby      20       6   £500  Ogden 49     nobody
        DF  Hobbs      Mill End        24       6   £505  Fenn 55      nobody
        FW  Budd       Stoke Parva     24       6   £535  Wolfe 76     nobody
        FW  Duffy      Abbots Leigh    25       6   £570  Lamb 73      nobody
        DF  Oakes      Mill End        24       6   £580  Kowal 75     nobody
        FW  Judd       Mill End        35       5   £140  Murphy 68    nobody
      """,
  )
  expect_answer(
    edit career,
    "market gk",
    """
      We have £600 and 16 players. The most talented that we can afford:
            Player     Club           Age  Talent  Price  Knows there  Knows here
        GK  Holt       Cold Ashby      24       7   £560  nobody       nobody
        GK  Burke      Mill End        24       5   £285  nobody       nobody
        GK  Elder      Grange Park     19       5   £345  Wyatt 31     nobody
        GK  Tanner     Piddle Hinton   23       5   £345  Diggle 13    nobody
        GK  Doyle      Fen Drayton     22       5   £435  Joyce 75     nobody
        GK  Underhill  Stoke Parva     27       4   £185  Carter 13    nobody
        GK  Parry      Fen Drayton     23       4   £225  nobody       nobody
        GK  Upton      Grange Park     17       3   £125  nobody       nobody
        GK  Russell    Stoke Parva     34       3   £165  Walsh 70     nobody
        GK  Fenn       Mill End        32       3   £180  Kowal 74     nobody
        GK  Page       Piddle Hinton   24       3   £255  Mead 74      nobody
        GK  Novak      Fen Drayton     25       2    £50  Hart 44      nobody
      """,
  )
  expect_answer(
    edit career,
    "market forward",
    """
      We have £600 and 16 players. The most talented that we can afford:
            Player  Club           Age  Talent  Price  Knows there   Knows here
        FW  Neal    Grange Park     34       8   £295  Knott 71      nobody
        FW  Bains   Abbots Leigh    31       7   £440  Rook 58       nobody
        FW  Poole   Cold Ashby      20       6   £500  Ogden 49      nobody
        FW  Budd    Stoke Parva     24       6   £535  Wolfe 76      nobody
        FW  Duffy   Abbots Leigh    25       6   £570  Lamb 73       nobody
        FW  Judd    Mill End        35       5   £140  Murphy 68     nobody
        FW  Hooper  Piddle Hinton   31       5   £280  Swift 79      nobody
        FW  Usher   Cold Ashby      34       5   £315  Lane 75       nobody
        FW  Bell    Abbots Leigh    21       5   £345  Shah 24       nobody
        FW  Ellis   Stoke Parva     20       5   £345  Wolfe 45      nobody
        FW  Murphy  Mill End        27       5   £415  Singh 72      nobody
        FW  Finch   Cold Ashby      24       5   £435  Zielinski 77  nobody
        FW  Owen    Fen Drayton     25       4   £185  Bunting 13    nobody
        FW  Blake   Grange Park     18       4   £225  nobody        nobody
        FW  Jenks   Grange Park     17       4   £225  nobody        nobody
      """,
  )
  expect_answer(edit career, "market zz", "The roles are GK, DF, MF and FW.")
}

test "`market` lists fewer once we have spent, and nobody once the window shuts" {
  var career = fresh()
  expect_answer(
    edit career,
    "buy holt yes",
    """
      Done: we buy Fran Holt (GK, age 24, talent 7) from Cold Ashby for £560. Holt
      knows nobody here, and starts on the bench. In place of Hayes (talent 6), our
      strength of 108.2 would be 102.7.
      We have £40 and 17 players.
      """,
  )
  expect_answer(
    edit career,
    "market",
    """
      We have £40 and 17 players. The most talented that we can afford:
            Player  Club          Age  Talent  Price  Knows there  Knows here
        FW  Rudd    Abbots Leigh   33       2    £15  Brook 72     nobody
        MF  Ford    Fen Drayton    35       1    £10  Nash 74      nobody
      """,
  )
  _ = say(edit career, "play")
  expect_answer(
    edit career,
    "market",
    """
      Transfers are made before week 1 and before week 8. We have £40 and 17
      players.
      """,
  )
}
