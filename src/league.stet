// A season's fixtures and results, and the table that follows from them.
import bytes { Bytes }
import ./club { ClubId, club_count }
import ./record { Record, Side }

pub const weeks_per_season = 14
pub const winter_break_after = weeks_per_season / 2
pub const matches_per_week = 4
const matches_per_season = weeks_per_season * matches_per_week

pub data Fixture { home: ClubId, away: ClubId } where home != away

pub fn Fixture.has(self, club: ClubId) -> Bool { @home == club or @away == club }

// The circle method: one club stays put and the rest rotate. The second half mirrors the first.
fn draw_fixtures(shift: ClubId) -> List<Fixture> {
  rotating = club_count - 1
  var fixtures = List<Fixture>()
  for week in 0..weeks_per_season {
    for seat in 0..matches_per_week {
      first = (week + seat) % rotating
      second = if seat == 0 { rotating } else { (week + rotating - seat) % rotating }

      // Hosts alternate. The fixed club's skip a turn, or the mirror would give a run of three.
      round = week % rotating
      turn = if seat > 0 { seat + 1 } else if round < 4 { round } else { round + 1 }
      (home, away) = if (turn + week / rotating) % 2 == 0 {
        (first, second)
      } else {
        (second, first)
      }

      fixtures.push(Fixture {
        home: (home + shift) % club_count,
        away: (away + shift) % club_count,
      })
    }
  }

  fixtures
}

// Several orders of play, so that one season doesn't repeat the last.
pub type Draw = Int where 0 <= it < club_count
const draws: List<List<Fixture>> = List.filled_by(club_count, shift => draw_fixtures(shift))

fn is_double_round_robin(fixtures: [Fixture]) -> Bool {
  every home in 0..club_count {
    every away in 0..club_count {
      home == away or fixtures.count(fixture => fixture.home == home and fixture.away == away) == 1
    }
  }
}

// The build works this out for all of the draws.
const is_every_draw_fair: Bool =
  draws.all(draw => draw.size == matches_per_season and is_double_round_robin(draw))

pub proof fn clubs_meet_home_and_away() { claim is_every_draw_fair }

proof fn each_club_plays_once(season: Season, week: Int, club: ClubId) {
  require 0 <= week < weeks_per_season
  claim season.fixtures()[4 * week..4 * week + 4]
      .count(fixture => fixture.home == club or fixture.away == club)
    == 1
}

pub proof fn each_week_has_every_club(season: Season, start: Int, club: ClubId) {
  require start >= 0, start % 4 == 0, season.matches.size == start + 4
  claim season.matches[start..].count(
    played => played.fixture.home == club or played.fixture.away == club
  ) == 1

  each_club_plays_once(season, start / 4, club)
  prove season.matches[start..].map(played => played.fixture) == season.fixtures()[start..start + 4]
}

// A match that has been played.
pub data Match { fixture: Fixture, record: Record }

pub fn Match.club(self, side: Side) -> ClubId {
  if side == :home { @fixture.home } else { @fixture.away }
}

pub type Season { draw: Draw, pub readonly matches: List<Match> = [] }
  // The matches are the fixtures, in their order, with none left out or played twice.
  claim @matches.size <= matches_per_season
  claim every at, played in @matches { played.fixture == draws[@draw][at] }

pub Season is Bytes

pub fn Season.new(draw: Draw) -> Season { Season { draw } }

pub fn Season.fixtures(self) -> [Fixture] { draws[@draw] }

pub fn Season.weeks_played(self) -> Size { @matches.size / matches_per_week }

pub fn Season.is_over(self) -> Bool { @matches.size == matches_per_season }

// Players can be transferred before the season and in its winter break.
pub fn Season.is_window_open(self) -> Bool {
  @matches.size == 0 or @matches.size == winter_break_after * matches_per_week
}

// Weeks are counted from 0.
pub fn Season.fixtures_in(self, week: Size) -> [Fixture] {
  require week < weeks_per_season

  @fixtures()[week * matches_per_week..(week + 1) * matches_per_week]
}

pub fn Season.matches_in(self, week: Size) -> [Match] {
  require week < @weeks_played()

  @matches[week * matches_per_week..(week + 1) * matches_per_week]
}

pub fn Season.next_fixture(self) -> Fixture {
  require not @is_over()

  @fixtures()[@matches.size]
}

// Enters the result of the next fixture.
pub fn Season.enter(edit self, take record: Record) {
  require not @is_over()
  claim @matches
    == old @matches + [Match { fixture: (old self).next_fixture(), record: old record }]

  @matches.push(Match { fixture: @next_fixture(), record })
}

// A line of the table.
pub data Row {
  club: ClubId,
  won: Size = 0,
  drawn: Size = 0,
  lost: Size = 0,
  scored: Size = 0,
  conceded: Size = 0,
}

pub fn Row.played(self) -> Size { @won + @drawn + @lost }

pub fn Row.points(self) -> Size { 3 * @won + @drawn }

pub fn Row.goal_difference(self) -> Int { @scored - @conceded }

// The lower this is, the higher the row stands.
fn Row.rank(self) -> (Int, Int, Int) { (-@points(), -@goal_difference(), -@scored) }

fn Row.add(edit self, scored: Size, conceded: Size) {
  @scored += scored
  @conceded += conceded
  if scored > conceded { @won += 1 } else if scored == conceded { @drawn += 1 } else { @lost += 1 }
}

pub fn Season.row(self, club: ClubId) -> Row {
  claim result.club == club and agrees(result, @matches)

  var row = Row { club }
  for at, played in @matches {
    invariant row.club == club and agrees(row, @matches[..at])

    home_goals = played.record.goals(:home)
    away_goals = played.record.goals(:away)
    if played.fixture.home == club { row.add(home_goals, away_goals) }
    if played.fixture.away == club { row.add(away_goals, home_goals) }
  }

  row
}

// Clubs are ranked by points, then goal difference, then goals scored.
pub fn Season.table(self) -> List<Row> {
  claim result.size == club_count
  claim every club in 0..club_count { result.count(row => row.club == club) == 1 }
  claim every row in result { agrees(row, @matches) }
  claim every at in 1..result.size { not outranks(result[at], result[at - 1]) }

  var rows = List.filled_by(club_count, club => @row(club))
  rows.sort_by(row => row.rank())
  rows
}

// Whether a whole season could have ended this way, as far as its totals show.
pub fn is_final_table(rows: [Row]) -> Bool {
  rows.size == club_count
    and Set.of(rows.map(row => row.club)).size == club_count
    and rows.all(row => row.won + row.drawn + row.lost == weeks_per_season)
    and rows.sum(row => row.won - row.lost) == 0
    and rows.sum(row => row.goal_difference()) == 0
    and rows.is_sorted_by(row => row.rank())
}

// The club's place in the table, from 1.
pub fn Season.position(self, club: ClubId) -> Size {
  1 + (@table().find_where(row => row.club == club) else panic("every club is in the table"))
}

// What a table means, stated apart from the code that builds it.
spec fn goals_for(club: Int, played: Match) -> Int {
  played.record.moves.count(move => {
    scorers = if move.side == :home { played.fixture.home } else { played.fixture.away }
    move.ending == :goal and scorers == club
  })
}

spec fn goals_against(club: Int, played: Match) -> Int {
  if played.fixture.home == club { return goals_for(played.fixture.away, played) }
  if played.fixture.away == club { goals_for(played.fixture.home, played) } else { 0 }
}

spec fn agrees(row: Row, matches: [Match]) -> Bool {
  club = row.club
  row.scored == matches.sum(played => goals_for(club, played))
    and row.conceded == matches.sum(played => goals_against(club, played))
    and row.won == matches.count(played => goals_for(club, played) > goals_against(club, played))
    and row.lost == matches.count(played => goals_for(club, played) < goals_against(club, played))
    and row.won + row.drawn + row.lost
      == matches.count(played => played.fixture.home == club or played.fixture.away == club)
}

spec fn outranks(a: Row, b: Row) -> Bool {
  points_ahead = 3 * (a.won - b.won) + a.drawn - b.drawn
  goals_ahead = (a.scored - a.conceded) - (b.scored - b.conceded)
  if points_ahead != 0 { return points_ahead > 0 }
  if goals_ahead != 0 { goals_ahead > 0 } else { a.scored > b.scored }
}
