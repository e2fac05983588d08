// The commands that only show something: a side, a player, a match or the league.
import ../career { Career }
import ../playing { flowing, say }
import ./helpers { after_orders, expect_answer, expect_refusal, fresh }

test "the screens show that the side depends on its central midfield" {
  var career = fresh()
  partners = say(edit career, "partners")
  expect partners.count(" & ") == 25
  expect [6, 7].any(id => partners.contains("leans most on {career.world.players[id].full_name()}"))
  for id in career.world.squad(3) {
    surname = career.world.player(id).surname
    expect say(edit career, "lineup mill").contains(surname)
    expect say(edit career, "squad mill end").contains(surname)
  }
}

test "a player of 26 whom a rival lets go isn't said to have retired" {
  var career = after_orders(7, ["sell yeo yes", "play 7", "play 7", "next"])
  expect flowing(edit career, "player carter").contains("Yeo (released) 163 0 61")
}

test "any match of the season can be read again" {
  var career = fresh()
  live = say(edit career, "play 2")
  expect live.contains(say(edit career, "report 1")) and live.contains(say(edit career, "report"))
  expect say(edit career, "report 1 grange park").lines()[0].contains("Grange Park")
  expect say(edit career, "moves gr") == say(edit career, "moves 2 grange")
  expect_refusal(career, "report 3", "from 1 to 2")
  expect_refusal(career, "moves 1 arsenal", "no club called `arsenal`")
}

test "`partners` lists the pairs in this week's team, from the closest" {
  var career = Career(3)
  _ = say(edit career, "rest baker")
  expect_answer(
    edit career,
    "partners",
    """
      The partnerships in Nether Wallop's team
                         Passes  Sessions      Understanding
        Jolly & Dhillon     596         0  85  #########. telepathic
        Yates & Jolly       541         0  84  ########.. telepathic
        Peake & Budd        339         0  77  ########.. telepathic
        Lloyd & Budd        310         0  75  ########.. telepathic
        Peake & Jolly       294         0  74  #######... old friends
        Budd & Yates        293         0  74  #######... old friends
        Price & Peake       285         0  74  #######... old friends
        Peake & Yates       276         0  73  #######... old friends
        Lloyd & Peake       269         0  72  #######... old friends
        Budd & Dhillon      256         0  71  #######... old friends
        Budd & Potts        253         0  71  #######... old friends
        Budd & Jolly        243         0  70  #######... old friends
        Potts & Dhillon     229         0  69  #######... old friends
        Dhillon & Joyce     229         0  69  #######... old friends
        Potts & Jolly       211         0  67  #######... old friends
        Jolly & Miller      209         0  67  #######... old friends
        Yates & Miller      204         0  67  #######... old friends
        Jolly & Joyce       200         0  66  #######... old friends
        Yates & Joyce       188         0  65  #######... old friends
        Price & Yates       168         0  62  ######.... old friends
        Miller & Joyce      145         0  59  ######.... old friends
        Yates & Salt         34         0  25  ###....... on nodding terms
        Miller & Salt        18         0  15  ##........ on nodding terms
        Peake & Salt         10         0   9  #......... strangers
        Price & Salt          2         0   1  .......... strangers

      The side leans most on Col Jolly (MF, age 35, talent 2). A stranger as
      talented would cost it 20.5 of its strength.
      """,
  )
  expect_answer(
    edit career,
    "partners mill",
    """
      The partnerships in Mill End's team
                            Passes  Sessions      Understanding
        Dyer & Fogg            493         0  83  ########.. telepathic
        Fogg & Cross           435         0  81  ########.. telepathic
        Cross & Owen           408         1  80  ########.. telepathic
        Zielinski & Cross      262         0  72  #######... old friends
        Zielinski & Owen       197         4  71  #######... old friends
        Cross & Thorne         230         1  70  #######... old friends
        Dyer & Thorne          219         2  70  #######... old friends
        Cross & Wyatt          218         2  70  #######... old friends
        Wyatt & Owen           190         4  70  #######... old friends
        Fogg & Thorne          194         3  69  #######... old friends
        Thorne & Wyatt         178         3  68  #######... old friends
        Cross & Ingram          92         5  60  ######.... old friends
        Fogg & Ingram           66         7  60  ######.... old friends
        Dyer & Ingram           60         7  59  ######.... old friends
        Zielinski & Green       19         2  30  ###....... on nodding terms
        Green & Ingram           2         1  12  #......... strangers
        Zielinski & Kemp         2         1  12  #......... strangers
        Wyatt & Kemp             3         0   2  .......... strangers
        Glover & Green           0         0   0  .......... strangers
        Glover & Ingram          0         0   0  .......... strangers
        Glover & Zielinski       0         0   0  .......... strangers
        Glover & Fogg            0         0   0  .......... strangers
        Glover & Cross           0         0   0  .......... strangers
        Glover & Owen            0         0   0  .......... strangers
        Kemp & Owen              0         0   0  .......... strangers

      The side leans most on Arthur Cross (MF, age 34, talent 5). A stranger as
      talented would cost it 17.3 of its strength.
      """,
  )
}

test "`results`, `fixtures` and `table` show the season so far" {
  var career = Career(2)
  expect_answer(edit career, "results", "Nothing has been played yet this season.")
  expect_answer(edit career, "table 2", "The season must be a number from 1 to 1.")
  _ = say(edit career, "play 2")
  expect_answer(
    edit career,
    "results 1",
    """
      Results, week 1
             Mill End  3-4  Abbots Leigh
          Stoke Parva  2-3  Grange Park
        Nether Wallop  2-4  Fen Drayton
           Cold Ashby  2-5  Piddle Hinton
      """,
  )
  expect_answer(edit career, "results 3", "The week must be a number from 1 to 2.")
  expect_answer(
    edit career,
    "fixtures",
    """
        Week 1   Nether Wallop  2-4  Fen Drayton
        Week 2   Piddle Hinton  1-1  Nether Wallop
        Week 3   Nether Wallop   v   Grange Park
        Week 4     Stoke Parva   v   Nether Wallop
        Week 5   Nether Wallop   v   Cold Ashby
        Week 6   Nether Wallop   v   Abbots Leigh
        Week 7        Mill End   v   Nether Wallop
        Week 8     Fen Drayton   v   Nether Wallop
        Week 9   Nether Wallop   v   Piddle Hinton
        Week 10    Grange Park   v   Nether Wallop
        Week 11  Nether Wallop   v   Stoke Parva
        Week 12     Cold Ashby   v   Nether Wallop
        Week 13   Abbots Leigh   v   Nether Wallop
        Week 14  Nether Wallop   v   Mill End
      """,
  )
  expect_answer(
    edit career,
    "table",
    """
      Season 1
           Club           P  W  D  L  F  A  GD  Pts
        1  Grange Park    2  2  0  0  6  2  +4    6
        2  Piddle Hinton  2  1  1  0  6  3  +3    4
        3  Fen Drayton    2  1  1  0  5  3  +2    4
        4  Stoke Parva    2  1  0  1  4  3  +1    3
        5  Abbots Leigh   2  1  0  1  4  5  -1    3
        6  Mill End       2  0  1  1  4  5  -1    1
        7  Nether Wallop  2  0  1  1  3  5  -2    1  <
        8  Cold Ashby     2  0  0  2  2  8  -6    0
      """,
  )
  expect_answer(edit career, "next", "The season isn't over. Type `play`.")
}

test "`squad` shows a rival's prices" {
  var career = Career(8)
  expect_answer(
    edit career,
    "squad grange park",
    """
      Grange Park, with £3295 in the bank
            Player         Age  Talent   Hole  Price
        GK  Hattie Baker    21       7    3.1   £725
        GK  Tom Odell       17       3  bench   £125
        DF  Kit Vickers     34       4    6.9   £150
        DF  Vic Sawyer      31       5   15.4   £390
        DF  Amir Crabbe     26       7    3.1   £605
        DF  Tom Miller      31       5    3.5   £210
        DF  Hattie Thorne   26       7    2.0   £590
        DF  Bert Silva      32       6  bench   £225
        MF  Jo Doyle        28       6   20.5   £715
        MF  Bea Bell        34       6   14.2   £310
        MF  Fran Moss       25       6  bench   £410
        MF  Len Glover      25       4  bench   £185
        FW  Dot Burke       28       8    6.3   £820
        FW  Tess Sparks     24       6   12.5   £595
        FW  Kit Quigley     35       6   10.0   £245  last season
        FW  Dev Hooper      20       6  bench   £500
      """,
  )
  expect_answer(
    edit career,
    "squad arsenal",
    "There's no club called `arsenal`. The `table` lists them.",
  )
}
