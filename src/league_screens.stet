// Tables, fixtures, and the news of each week and each summer.
import ./career { Career, Session, income, season_count }
import ./club { club_name, our_club }
import ./layout { columns, listed, ordinal, paragraph, signed }
import ./league { Match, Row, weeks_per_season }
import ./world { Change, SummerNews, World }

pub fn table(rows: [Row]) -> Text {
  var lines: List<List<Text>> = [["", "Club", "P", "W", "D", "L", "F", "A", "GD", "Pts"]]
  for at, row in rows {
    counts = [row.played(), row.won, row.drawn, row.lost, row.scored, row.conceded]
    var line: List<Text> = ["{at + 1}", club_name(row.club)]
    line.append(counts.map(count => "{count}"))
    line.extend([signed(row.goal_difference()), "{row.points()}"])
    if row.club == our_club { line.push("<") }
    lines.push(line)
  }

  columns("rlrrrrrrrrl", lines)
}

pub fn score(played: Match) -> Text { "{played.record.goals(:home)}-{played.record.goals(:away)}" }

pub fn results(matches: [Match]) -> Text {
  columns("rll", matches.map(played => {
    line: List<Text> = [
      club_name(played.fixture.home),
      score(played),
      club_name(played.fixture.away),
    ]
    line
  }))
}

pub fn training(world: World, sessions: [Session]) -> Text {
  if sessions.is_empty() { return "Nobody trained this week. Try `train` or `coach`.\n" }
  gains = sessions.map(each => "{world.pair_name(each.pair)} {each.before} to {each.after}")
  paragraph(gains.join(", "), "Training: ")
}

// Our own matches, played and to come.
pub fn fixtures(world: World) -> Text {
  var lines = List<List<Text>>()
  for at, fixture in world.season.fixtures() {
    if not fixture.has(our_club) { continue }
    middle = if world.season.matches.get(at) is some(played) { score(played) } else { " v" }
    lines.push(["Week {lines.size + 1}", club_name(fixture.home), middle, club_name(fixture.away)])
  }

  columns("lrll", lines)
}

// Where the calendar stands, and what to do next.
pub fn status(career: Career) -> Text {
  season = career.world.season
  if career.is_over() { return "Your five seasons are up. Look around, or `quit`.\n" }
  if season.is_over() {
    return "Season {career.season_number()} is over. Type `next` for the summer.\n"
  }

  week = season.weeks_played()
  fixture = season.fixtures_in(week).first_where(each => each.has(our_club))
    else panic("every club plays every week")
  (venue, rival) = if fixture.home == our_club {
    ("at home to", fixture.away)
  } else {
    ("away to", fixture.home)
  }

  place = if week > 0 { " ({ordinal(season.position(rival))})" } else { "" }
  date = "Season {career.season_number()} of {season_count}, week {week + 1} of {weeks_per_season}"
  "{date}: {venue} {club_name(rival)}{place}.\n"
}

pub fn season_review(career: Career) -> Text {
  rows = career.world.season.table()
  position = career.world.season.position(our_club)
  verdict = if position == 1 {
    "{club_name(our_club)} are champions! The church bells ring until somebody complains."
  } else {
    "{club_name(rows[0].club)} are champions. We finish {ordinal(position)}."
  }

  takings = if career.is_over() {
    ""
  } else {
    " The season has brought in £{income(our_club, position)}."
  }

  "Final table, season {career.season_number()}\n{table(rows)}\n{paragraph(verdict + takings)}"
}

table change_label(change: Change) -> Str {
  :retired  => "Retired:  "
  :improved => "Improved: "
  :declined => "Slowed:   "
  :promoted => "Promoted: "
}

pub fn summer(world: World, news: [SummerNews]) -> Text {
  var text = "The summer at {club_name(our_club)}\n"
  for change in Change.all {
    players = news.filter(item => item.club == our_club and item.change == change).map(item => {
      player = world.player(item.player)
      "{player.full_name()} ({player.role.code}, talent {player.talent})"
    })

    if not players.is_empty() {
      text.add(paragraph(listed(players), "  {change_label(change)}"))
    }
  }

  text
}
