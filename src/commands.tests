// How a line is read, and `help`. The tests of what each command does are in commands/, by topic.
import ./commands/helpers { expect_answer, expect_refusal, fresh }
import ./playing { flowing, say }

test "mistakes are explained" {
  expect_refusal(fresh(), "dance", "no command `dance`")
  expect_refusal(fresh(), "\u{1b}[2J", "no command `\u{fffd}[2j`")
  expect_refusal(fresh(), "play 1 2", "Write it as `play [WEEKS]`.")
  expect_refusal(
    fresh(),
    "play {each("0", "-1", "15", "x", "99999999999999999999")}",
    "from 1 to 14",
  )
  expect_refusal(fresh(), "table 2", "from 1 to 1")
  expect_refusal(fresh(), "results", "Nothing has been played")
  expect_refusal(fresh(), "next", "The season isn't over")
}

test "a player is named by enough of their surname" {
  var career = fresh()
  expect say(edit career, "player DHILLON").contains("Dhillon, midfielder, Nether Wallop. Age 33")
  expect say(edit career, "player dh") == say(edit career, "player dhillon")
  expect_refusal(career, "player h", "`h` fits Hayes, ")
  expect_refusal(career, "player pele", "Nobody in the league is called `pele`")
  expect_refusal(career, "player", "Write it as `player NAME`.")
}

test "any command answers, whatever its operands" (lines: List<(Verb, Text)>) {
  var career = fresh()
  for (verb, operands) in lines.first_items(20) {
    expect respond(edit career, "{verb.name} {operands}") != :show("")
  }
}

test "`help` explains substitutions, within the width of the screen" {
  var career = fresh()
  expect say(edit career, "help").lines().all(line => line.char_count() <= 78)
  help = flowing(edit career, "help")
  expect help.contains("sub NAME NAME MINUTE [ahead|behind|settled] plan a substitution")
  for words in ["unsub [NAME]", "(2 to 90)", "(not this week)", "each whole 15", "Understudy"] {
    expect help.contains(words)
  }
}

test "`help` lists `rest` and `unrest`, and says how long a rest lasts" {
  var career = fresh()
  help = flowing(edit career, "help")
  for words in [" rest [NAME] rest a player", "unrest [NAME] take back", "the next match only"] {
    expect help.contains(words)
  }
}

test "`help` lists the commands, and then explains the terms" {
  var career = fresh()
  expect_answer(
    edit career,
    "help",
    """
        play [WEEKS]          train, and play the next match or several
        report [WEEK] [CLUB]  a match report
        moves [WEEK] [CLUB]   every move of a match, pass by pass
        next                  go on to the next season
        lineup [CLUB]         the team for the next match
        partners [CLUB]       the partnerships that it depends on
        squad [CLUB]          all of a club's players
        player NAME           one player, and who they know
        swap NAME NAME        bring a player in for another, or switch two
        formation SHAPE       play 4-4-2, 4-3-3, 3-5-2 or 5-3-2
        auto                  let your assistant pick the first choice
        rest [NAME]           rest a player for one match, or see who's resting
        unrest [NAME]         take back a player's rest, or everyone's
        sub NAME NAME MINUTE [ahead|behind|settled]
                              plan a substitution, or by itself see the plan
        unsub [NAME]          drop a player's substitution, or all of them
        train [NAME NAME]     pair two for weekly training, or see the plan
        untrain [NAME]        end a player's sessions, or everyone's
        coach                 set the team's three weakest pairs to train
        market [ROLE]         players we can afford
        buy NAME [yes]        ask about a player, or with `yes` sign them
        sell NAME [yes]       see the offer and the damage, or with `yes` sell
        table [SEASON]        the league table
        fixtures              our matches this season
        results [WEEK]        all the scores of a week
        help                  this list
        quit                  leave the game

      Names          Any start of a surname or a club's name will do.
      Talent         From 1 to 10, and less out of position. A point of it is worth
                     4 of understanding to each of a player's pairs.
      Understanding  From 0 to 99. Only neighbors in the formation pass to each
                     other. A training session is worth 12 passes.
      Strength       Talent plus understanding, averaged over the team's neighbors.
                     It leaves out shooting and saving, which `auto` counts as well.
      Hole           The strength that's lost if a stranger takes that place.
      Resting        A resting player misses the next match only. They're treated as
                     absent for it, but still train. Rest as many as you like, so
                     long as eleven are left to play.
      Substitutions  Plan up to 3, each of any reserve for any first-choice player,
                     named in either order. The plan stands until you change it or
                     one of the two leaves. A change is made before the first
                     kickoff or goal kick, in that minute (2 to 90) or later, at
                     which its condition holds: `ahead` if we lead, `behind` if we
                     trail, `settled` if either side leads by two or more. It lasts
                     for that match. An entry is idle, and marked "(not this week)",
                     unless the one to go off starts and the one to come on is on
                     the bench.
      Fresh legs     Except in goal, a substitute gains a point of talent for each
                     whole 15 in the minute in which they come on, up to a talent of
                     10.
      Understudy     The reserve in a substitution, whatever its minute and
                     condition. If they're fit and outside the first choice, they
                     take the place when that player is sold or retires. Unless
                     they're resting, they also stand in when that player is absent
                     or resting.
      """,
  )
}

test "`help` and `quit` take no operands, and only `quit` leaves the game" {
  var career = fresh()
  expect_answer(edit career, "help me", "Write it as `help`.")
  expect_answer(edit career, "dance", "There's no command `dance`. Try `help`.")
  expect_answer(edit career, "quit now", "Write it as `quit`.")
  expect respond(edit career, "quit") == :quit and career == fresh()
}
