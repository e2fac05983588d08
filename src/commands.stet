// Turns a line from the manager into an answer.
import printf
import ./career { Career }
import ./club { ClubId, our_club }
import ./commentary
import ./engine { minutes_per_fresh_point }
import ./layout { paragraph }
import ./league { Match, weeks_per_season }
import ./league_screens
import ./market
import ./operands { Refusal, chosen_club, chosen_player, number, refuse }
import ./orders
import ./story
import ./substitution { Condition, earliest_minute, latest_minute, most_substitutions }
import ./team_screens
import ./understanding { passes_per_session }

const sub_operands = "NAME NAME MINUTE [ahead|behind|settled]"

table Verb  | operands: Str   | max_operands: Size | summary: Str {
  play      | "[WEEKS]"       | 1                  | "train, and play the next match or several"
  report    | "[WEEK] [CLUB]" | 3                  | "a match report"
  moves     | "[WEEK] [CLUB]" | 3                  | "every move of a match, pass by pass"
  next      | ""              | 0                  | "go on to the next season"
  lineup    | "[CLUB]"        | 2                  | "the team for the next match"
  partners  | "[CLUB]"        | 2                  | "the partnerships that it depends on"
  squad     | "[CLUB]"        | 2                  | "all of a club's players"
  player    | "NAME"          | 1                  | "one player, and who they know"
  swap      | "NAME NAME"     | 2                  | "bring a player in for another, or switch two"
  formation | "SHAPE"         | 1                  | "play 4-4-2, 4-3-3, 3-5-2 or 5-3-2"
  auto      | ""              | 0                  | "let your assistant pick the first choice"
  rest      | "[NAME]"        | 1                  | "rest a player for one match, or see who's resting"
  unrest    | "[NAME]"        | 1                  | "take back a player's rest, or everyone's"
  sub       | sub_operands    | 4                  | "plan a substitution, or by itself see the plan"
  unsub     | "[NAME]"        | 1                  | "drop a player's substitution, or all of them"
  train     | "[NAME NAME]"   | 2                  | "pair two for weekly training, or see the plan"
  untrain   | "[NAME]"        | 1                  | "end a player's sessions, or everyone's"
  coach     | ""              | 0                  | "set the team's three weakest pairs to train"
  market    | "[ROLE]"        | 1                  | "players we can afford"
  buy       | "NAME [yes]"    | 2                  | "ask about a player, or with `yes` sign them"
  sell      | "NAME [yes]"    | 2                  | "see the offer and the damage, or with `yes` sell"
  table     | "[SEASON]"      | 1                  | "the league table"
  fixtures  | ""              | 0                  | "our matches this season"
  results   | "[WEEK]"        | 1                  | "all the scores of a week"
  help      | ""              | 0                  | "this list"
  quit      | ""              | 0                  | "leave the game"
}

pub type Reply = show(Text) | quit

pub fn respond(edit career: Career, line: Str) -> Reply {
  words = printf.replace_control_chars(line.replace("\t", " "))
    .lower_ascii()
    .words()
    .map(word => copy word)
  first = words.first() else return :show(briefing(career))
  verb =
    Verb.from_name(first) else return :show(paragraph("There's no command `{first}`. Try `help`."))
  operands = words[1..]
  if operands.size > verb.max_operands { return :show(paragraph(usage(verb).reason)) }
  obey(edit career, verb, operands) catch refusal { :show(paragraph(refusal.reason)) }
}

// What the manager should know before the next match.
fn briefing(career: Career) -> Text {
  market.news(career)
    + team_screens.stand_ins(career.world, our_club)
    + league_screens.status(career)
}

fn usage(verb: Verb) -> Refusal {
  refuse("Write it as `{"{verb.name} {verb.operands}".trim()}`.")
}

fn obey(edit career: Career, verb: Verb, operands: [Text]) -> Reply {
  answer = match verb {
    :play => play(edit career, number(operands, "weeks to play", weeks_per_season) else 1)
    :report => commentary.report(career.world, chosen_match(career, operands))
    :moves => commentary.every_move(career.world, chosen_match(career, operands))
    :next => next_season(edit career)
    :lineup => team_screens.lineup(career.world, chosen_club(operands))
    :partners => team_screens.partners(career.world, chosen_club(operands))
    :squad => team_screens.squad(career.world, chosen_club(operands))
    :player => {
      [name] = operands else fail usage(verb)
      (id, club) = chosen_player(career.world, name)
      team_screens.player(career.world, id, club)
    }
    :swap => {
      [first, second] = operands else fail usage(verb)
      orders.swap_players(edit career, first, second)
    }
    :formation => orders.change_formation(edit career, operands.first() else "")
    :auto => orders.let_assistant_pick(edit career)
    :rest => match operands.first() {
      none => team_screens.rests(career.world)
      some(name) => orders.rest(edit career, name)
    }
    :unrest => orders.unrest(edit career, operands.first())
    :sub => match operands {
      [] => team_screens.substitutions(career.world)
      [first, second, minute, ..] => {
        condition = operands.get(3).map(word => Condition.from_name(word) else fail usage(verb))
        orders.plan_substitution(edit career, first, second, minute, condition)
      }
      else => fail usage(verb)
    }
    :unsub => orders.drop_substitutions(edit career, operands.first())
    :train => match operands {
      [] => team_screens.training_plan(career.world)
      [first, second] => orders.train(edit career, first, second)
      else => fail usage(verb)
    }
    :untrain => orders.untrain(edit career, operands.first())
    :coach => orders.train_weakest(edit career)
    :market => market.listings(career.world, operands.first())
    :buy | :sell => {
      is_confirmed = operands is [_, "yes"]
      if operands.size != 1 and not is_confirmed { fail usage(verb) }
      if verb == :buy {
        market.buy(edit career, operands[0], is_confirmed)
      } else {
        market.sell(edit career, operands[0], is_confirmed)
      }
    }
    :table => table(career, number(operands, "season", career.season_number()))
    :fixtures => league_screens.fixtures(career.world)
    :results => results(career, played_week(career, operands))
    :help => help()
    :quit => return :quit
  }

  :show(answer)
}

// The week that the operand names, or else the latest. The result counts from 0.
fn played_week(career: Career, operands: [Text]) -> Size {
  played = career.world.season.weeks_played()
  if played == 0 { fail refuse("Nothing has been played yet this season.") }
  (number(operands, "week", played) else played) - 1
}

fn chosen_match(career: Career, operands: [Text]) -> Match {
  week_words = if operands.first() is some(word) and word.to_int() is not none { 1 } else { 0 }
  match_of(career, played_week(career, operands[..week_words]), chosen_club(operands[week_words..]))
}

fn match_of(career: Career, week: Size, club: ClubId) -> Match {
  career.world.season.matches_in(week).first_where(played => played.fixture.has(club))
    else panic("every club plays every week")
}

const glossary: List<(Text, Text)> = [
  ("Names", "Any start of a surname or a club's name will do."),
  (
    "Talent",
    "From 1 to 10, and less out of position. A point of it is worth 4 of understanding to each of a player's pairs.",
  ),
  (
    "Understanding",
    "From 0 to 99. Only neighbors in the formation pass to each other. A training session is worth {passes_per_session} passes.",
  ),
  (
    "Strength",
    "Talent plus understanding, averaged over the team's neighbors. It leaves out shooting and saving, which `auto` counts as well.",
  ),
  ("Hole", "The strength that's lost if a stranger takes that place."),
  (
    "Resting",
    "A resting player misses the next match only. They're treated as absent for it, but still train. Rest as many as you like, so long as eleven are left to play.",
  ),
  (
    "Substitutions",
    "Plan up to {most_substitutions}, each of any reserve for any first-choice player, named in either order. The plan stands until you change it or one of the two leaves. A change is made before the first kickoff or goal kick, in that minute ({earliest_minute} to {latest_minute}) or later, at which its condition holds: `ahead` if we lead, `behind` if we trail, `settled` if either side leads by two or more. It lasts for that match. An entry is idle, and marked \"(not this week)\", unless the one to go off starts and the one to come on is on the bench.",
  ),
  (
    "Fresh legs",
    "Except in goal, a substitute gains a point of talent for each whole {minutes_per_fresh_point} in the minute in which they come on, up to a talent of 10.",
  ),
  (
    "Understudy",
    "The reserve in a substitution, whatever its minute and condition. If they're fit and outside the first choice, they take the place when that player is sold or retires. Unless they're resting, they also stand in when that player is absent or resting.",
  ),
]

const summary_column = 24

// A form that's too long for its column has a line to itself.
fn describe(verb: Verb) -> Text {
  form = "  {verb.name} {verb.operands}"
  if form.size < summary_column { return paragraph(verb.summary, form.pad_end(summary_column)) }
  "{form}\n{paragraph(verb.summary, " ".repeat(summary_column))}"
}

fn help() -> Text {
  verbs = Verb.all.map(verb => describe(verb)).join("")
  verbs + "\n" + glossary.map(((term, meaning)) => paragraph(meaning, term.pad_end(15))).join("")
}

// Stops early at the winter break or the end of the season, when there are decisions to make.
fn play(edit career: Career, weeks: Size) -> Text {
  if career.world.season.is_over() { fail refuse(league_screens.status(career)) }
  var parts = List<Text>()
  for _ in 0..weeks {
    sessions = career.play_week()
    season = career.world.season
    week = season.weeks_played() - 1
    parts.push(league_screens.training(career.world, sessions))
    parts.push(commentary.report(career.world, match_of(career, week, our_club)))
    parts.push(results(career, week))
    if season.is_over() or season.is_window_open() { break }
  }

  if career.world.season.is_over() {
    parts.push(league_screens.season_review(career))
    if career.is_over() { parts.push(story.ending(career)) }
  } else {
    parts.push(league_screens.table(career.world.season.table()))
  }

  parts.push(briefing(career))
  parts.join("\n")
}

fn next_season(edit career: Career) -> Text {
  if career.is_over() { fail refuse(league_screens.status(career)) }
  if not career.world.season.is_over() { fail refuse("The season isn't over. Type `play`.") }
  lineup_before = career.world.clubs[our_club].lineup
  news = career.start_next_season()
  changes = team_screens.successors(career.world, lineup_before)
  "{league_screens.summer(career.world, news)}{changes}\n{briefing(career)}"
}

fn table(career: Career, chosen: Size?) -> Text {
  season = chosen else career.season_number()
  rows = if career.past_tables.get(season - 1) is some(past) {
    past
  } else {
    career.world.season.table()
  }

  "Season {season}\n{league_screens.table(rows)}"
}

fn results(career: Career, week: Size) -> Text {
  "Results, week {week + 1}\n{league_screens.results(career.world.season.matches_in(week))}"
}

fn title(career: Career) -> Text { "ELEVEN WHO KNOW EACH OTHER (league {career.world.seed})\n" }

pub fn welcome(career: Career, is_saved: Bool) -> Text {
  warning = if is_saved {
    ""
  } else {
    "This game won't be kept. To keep one, start it with --save FILE.\n"
  }

  [title(career), story.opening(career) + warning, briefing(career)].join("\n")
}

pub fn welcome_back(career: Career) -> Text {
  ending = if career.is_over() { story.ending(career) + "\n" } else { "" }
  "{title(career)}\n{ending}{briefing(career)}"
}
