// These tests run the real main on a simulated machine.
import server/scenarios {
  becomes_true, check_all_or_nothing, read_file, read_file_bytes, run_command, start_command,
  write_file,
}
import ./save_file/helpers { save_without_our_row }

fn with_tool(scene: fn()) { scenarios.run(main, autostart: false, scene) }

test "the game ends at `quit`, or when the input does" with scenarios {
  with_tool(() => {
    ended = run_command("--seed 1", input: "play\n")
    expect ended.exit_code == 0 and ended.stdout.contains("Results, week 1")
    expect run_command("--seed 1", input: "play\nquit\nplay\n") == ended
  })
}

test "the example in README.md runs as shown" with scenarios {
  with_tool(() => {
    shown = run_command("--seed 1", input: "player yates\nsell yates\ntrain yates dale\n").stdout
    answers = """
      Rosa Yates, midfielder, Nether Wallop. Age 35, talent 3.
      Retires at the end of this season.
      Plays next to Dhillon 85, Hicks 85, Whittle 74, Turner 71, Sparks 69, Alcock
      69 and Barlow 65.

                 Passes  Sessions      Understanding
        Hicks       611         0  85  #########. telepathic
        Dhillon     575         0  85  #########. telepathic
        Whittle     293         0  74  #######... old friends
        Turner      256         0  71  #######... old friends
        Sparks      232         0  69  #######... old friends
        Alcock      232         0  69  #######... old friends
        Barlow      190         0  65  #######... old friends
        Hunt         28         0  21  ##........ on nodding terms
        West         22         0  18  ##........ on nodding terms
        Dale         20         0  16  ##........ on nodding terms
        Ives          4         0   3  .......... strangers

      We can sell Rosa Yates (MF, age 35, talent 3) to Grange Park for £20. That
      tears up partnerships with Dhillon 85, Hicks 85, Whittle 74, Turner 71, Sparks
      69, Alcock 69 and Barlow 65. With Dale stepping in, our strength goes from
      108.2 to 94.0.
      Type `sell yates yes` to go ahead.

      Training: 1 of 3 weekly sessions in use
                      Passes  Sessions      Understanding
        Yates & Dale      20         0  16  ##........ on nodding terms
      """
    expect shown.ends_with("at home to Fen Drayton.\n\n{answers}\n\n")
  })
}

test "a bad option is refused" with scenarios {
  with_tool(() => { expect run_command("--seed x").exit_code == 2 })
}

test "a saved game goes on just as an unbroken one would" with scenarios {
  with_tool(() => {
    unbroken = run_command("--seed 1", input: "coach\nplay 7\nplay 2\n").stdout
    expect run_command("--seed 1 --save game", input: "coach\nplay 7\n").exit_code == 0
    resumed = run_command("--save game", input: "play 2\n").stdout
    (_, some(matches)) = resumed.cut_text("Training:") else panic("no week was played")
    expect resumed.contains("week 8 of 14") and unbroken.ends_with(matches)
    expect run_command("--seed 2 --save game").stderr.contains("holds league 1")
  })
}

test "the stand-in who was announced before a save plays after it" with scenarios {
  with_tool(() => {
    orders = "train mason alcock\ntrain mason wells\ntrain mason brook\nplay\n"
    expect run_command("--seed 17 --save club", input: orders).stdout.contains("Oakes stands in")
    resumed = run_command("--save club", input: "play\nplayer oakes\n").stdout
    expect resumed.contains("(2 weeks), so Oakes stands in")
    expect resumed.contains("Brook               10         0  9")
  })
}

test "a save keeps the plan, and the changes that were made" with scenarios {
  with_tool(() => {
    orders = "sub stone todd 46\nsub ash webb 10 behind\nplay\n"
    first = run_command("--seed 9 --save club", input: orders).stdout
    (_, some(week)) = first.cut_text("Nether Wallop 1-2 Fen Drayton") else panic("we lost")
    (report, _) = week.cut_text("Results")
    expect report.contains("  46'  SUB for Nether Wallop: Stone for Todd\n")

    resumed = run_command("--save club", input: "sub\nunsub\nreport\nplay\n").stdout
    expect resumed.contains("  Stone for Todd from 46'\n  Ash for Webb from 10' if behind\n")
    expect resumed.contains(report) and resumed.count("SUB") == 1
    expect resumed.contains("Piddle Hinton 1-3 Nether Wallop")
  })
}

test "a save keeps the rests until the match" with scenarios {
  with_tool(() => {
    _ = run_command("--seed 1 --save club", input: "rest hayes\nrest hicks\n")
    resumed = run_command("--save club", input: "rest\nplay\nrest\n").stdout
    stand_ins = "Hayes is resting, so Ives stands in.\nHicks is resting, so Dale stands in.\n"
    expect resumed.contains("{stand_ins}Season 1 of 5, week 1 of 14")
    expect resumed.contains("Resting: Hayes, Hicks\n{stand_ins}")
    expect resumed.contains("Nether Wallop 3-4 Fen Drayton") and resumed.contains("147 of 186")
    expect resumed.ends_with("Resting: nobody\n\n")
  })
}

test "a save keeps the places of a shape that we've left" with scenarios {
  with_tool(() => {
    _ = run_command("--seed 176 --save club", input: "formation 4-3-3\nplay\n")
    resumed = run_command("--save club", input: "formation 4-4-2\n").stdout
    expect resumed.contains("Ford -87- Bolt -84- Bragg -85- Bunting")
    expect resumed.contains("106.3 becomes 109.6")
  })
}

test "a `--seed` that isn't the saved game's is refused, and the game is left alone"
    with scenarios {
  with_tool(() => {
    first = run_command("--seed 8 --save club", input: "coach\n").stdout
    (_, some(plan)) = first.cut_text("Training: 3 of 3") else panic("`coach` shows the plan")
    expect plan.contains("Mead & Joyce     133         0  57")
    saved = read_file_bytes("club")

    refused = run_command("--seed 9 --save club", input: "play\n")
    expect refused.exit_code == 2 and refused.stdout == "" and refused.stderr.contains("league 8")
    expect read_file_bytes("club") == saved
    expect run_command("--save club", input: "train\n").stdout.ends_with(plan)
  })
}

test "a file that isn't a saved game is left alone" with scenarios {
  with_tool(() => {
    write_file("diary", "Dear diary")
    refused = run_command("--save diary", input: "play\n")
    expect refused.exit_code == 1 and refused.stderr.contains("isn't a saved game")
    expect refused.stdout == "" and refused.stderr.contains("damaged")
    expect read_file("diary") == "Dear diary"
  })
}

test "a forged save is refused and left alone, though its checksum is right" with scenarios {
  forged = save_without_our_row()
  with_tool(() => {
    write_file("game", forged)
    refused = run_command("--save game", input: "play\n")
    expect refused.exit_code == 1 and refused.stdout == ""
    expect refused.stderr.contains("isn't a saved game, or is damaged")
    expect read_file_bytes("game") == forged
  })
}

test "of two runs on one file, the later to save stops, and undoes nothing" with scenarios {
  with_tool(() => {
    _ = run_command("--seed 1 --save game")
    slow = start_command("--save game")
    expect becomes_true(1s, () => slow.stdout().contains("week 1 of 14"))
    _ = run_command("--save game", input: "play 2\n")
    slow.type_text("play\n")
    expect slow.wait_for_exit(1m) == 1 and slow.stderr().contains("changed")
    expect run_command("--save game").stdout.contains("week 3 of 14")
  })
}

test "whatever fails, the saved game is the old one or the new one" with scenarios {
  with_tool(() => {
    _ = run_command("--seed 1 --save game")

    // The file's bytes are compared. A command in `reads` would get this input too, and play on.
    check_all_or_nothing("--save game", input: "play\n")
  })
}
