// The manager's five seasons: the order of things in each week and each year. The parts hold a
// save's checks, the bids, and what the manager can change between weeks.
part audit, bids, our_plans

import bytes { Bytes }
import ./club { Club, ClubId, Rests, TrainingPlan, club_count, our_club, village }
import ./formation { Formation }
import ./league { Fixture, Match, Row, is_final_table, matches_per_week, weeks_per_season }
import ./lineup { Lineup }
import ./names
import ./player { Player, PlayerId, last_playing_age }
import ./rivals
import ./squads
import ./substitution { SubstitutionPlan }
import ./understanding { Level, Pair }
import ./world { Deal, Obstacle, SummerNews, World, largest_squad, youth_age }

pub const season_count = 5

// These are played in full before the manager arrives, so that the understanding which the league
// starts with was earned like any other.
const earlier_seasons = 3

pub type Career {
  pub readonly world: World,
  pub readonly past_tables: List<List<Row>> = [],
  pub readonly rival_deals: List<Deal> = [],  // Those of the latest window.
  bid: Deal? = none,
  former_lineups: Map<Formation, Lineup> = Map(),  // Our first choice when we last left each shape.
} where past_tables.size < season_count
  // Weeks are played whole.
  claim @world.season.matches.size % matches_per_week == 0
  // Understanding changes only in the course of a week.
  claim every method except [play_week, train_our_club] {
    identical(@world.understanding, old @world.understanding)
  }
  // A final table is never rewritten.
  claim every method { (old @past_tables).is_prefix_of(@past_tables) }
  // Nobody is absent in a window, so that a sale can't leave a club short.
  claim if @world.season.is_window_open() { squads.are_all_fit(@world.players) }
  // Nobody rests when there's no match to miss.
  claim if @world.season.is_over() { @world.clubs[our_club].resting.is_empty() }
  // No order of ours changes the bid, or takes away the bidder's room or money. This is a claim on
  // changes and not on every career, since an older save may hold a bid that has lapsed.
  claim every method except [play_week, open_window, start_next_season, turn_year] {
    @bid == old @bid and if (old self).bidder_has_means() { @bidder_has_means() }
  }

pub Career is Bytes { is_saved = true }

pub fn Career.new(seed: Int) -> Career {
  claim result.bidder_has_means() and result.has_bid_if_possible()

  var career = Career { world: World(seed) }
  for year in 1..=earlier_seasons {
    while not career.world.season.is_over() { _ = career.play_week() }
    _ = career.turn_year(year)
  }

  career
}

// Seasons are numbered from 1.
pub fn Career.season_number(self) -> Size { @past_tables.size + 1 }

pub fn Career.is_over(self) -> Bool { @season_number() == season_count and @world.season.is_over() }

// A training session of ours, with the pair's understanding on either side of it.
pub data Session { pair: Pair, before: Level, after: Level }

// Plays a week, and returns the sessions that our club held in it.
pub fn Career.play_week(edit self) -> List<Session> {
  require not @world.season.is_over()

  // Each match of the week is started by the two teams that stood before it, place for place.
  claim @world.season.matches.size == old @world.season.matches.size + matches_per_week
  claim every played in @world.season.matches[old @world.season.matches.size..] {
    played.record.home == (old @world).team_sheet(played.fixture.home)
      and played.record.away == (old @world).team_sheet(played.fixture.away)
  }

  // They change only as our plan says, and always when it does.
  claim every played in @world.season.matches[old @world.season.matches.size..] {
    played.record.follows((old @world).plan_for(played.fixture, (old @world).team_sheet(our_club)))
  }

  // A resting player neither starts nor comes on.
  claim every played in @world.season.matches[old @world.season.matches.size..] {
    every id in old @world.clubs[our_club].resting { not played.record.involves(id) }
  }

  // Every club plays once, and the earlier results stand.
  claim every club in 0..club_count {
    @world.season.matches[old @world.season.matches.size..].count(
      played => played.fixture.home == club or played.fixture.away == club
    ) == 1
  }

  claim (old @world.season.matches).is_prefix_of(@world.season.matches)

  // Each pair gains exactly the passes that the week's records show between them.
  claim every pair: Pair {
    @world.understanding.bond(pair).passes
      == (old @world).understanding.bond(pair).passes
        + @world.season.matches[old @world.season.matches.size..].sum(
          played => played.record.passes_between(pair)
        )
  }

  // A pair gains one session if it's in its club's plan and both are fit, and otherwise none.
  claim every pair: Pair {
    is_ours =
      (old @world).clubs[our_club].training.has(pair) and (old @world).can_train(pair, our_club)
    is_theirs = any club in 1..club_count { (old @world).weakest_pairs(club).has(pair) }
    @world.understanding.bond(pair).sessions
      == (old @world).understanding.bond(pair).sessions + Int(is_ours or is_theirs)
  }

  // Two who were never on the pitch together, on one side, gain no passes.
  claim every pair: Pair {
    @world.understanding.bond(pair).passes == (old @world).understanding.bond(pair).passes
      or any played in @world.season.matches[old @world.season.matches.size..] {
        played.record.had_together(pair)
      }
  }

  // Only the manager deals for our club, or changes its plans, except that every rest ends.
  claim @world.clubs[our_club] == Club { ..old @world.clubs[our_club], resting: [] }
  claim squads.has_same_members(old @world.players, @world.players, our_club)

  // A window opens with a bid if a rival could make one, and the bidder can honor it.
  claim if @world.season.is_window_open() { @has_bid_if_possible() and @bidder_has_means() }

  // The teams are named first, since training can change who would be the best stand-in.
  sheets = @world.team_sheets()
  rivals.train(edit @world)
  sessions = @train_our_club()
  prove every fixture: Fixture {
    @world.plan_for(fixture, sheets[our_club])
      == (old @world).plan_for(fixture, (old @world).team_sheet(our_club))
  }

  @world.play_round(sheets)
  @world.set_resting([])
  if @world.season.is_over() {
    @world.end_absences()
  } else if @world.season.is_window_open() {
    @world.end_absences()
    @open_window()
  } else {
    @world.update_absences()
  }

  sessions
}

fn Career.train_our_club(edit self) -> List<Session> {
  claim identical(@world.players, old @world.players)
    and identical(@world.season, old @world.season)
  claim every pair: Pair {
    was = (old @world).understanding.bond(pair)
    is_due =
      (old @world).clubs[our_club].training.has(pair) and (old @world).can_train(pair, our_club)
    @world.understanding.bond(pair).passes == was.passes
      and @world.understanding.bond(pair).sessions == was.sessions + Int(is_due)
  }

  plan = @world.clubs[our_club].training
  before = Map.of(plan, pair => (pair, @world.understanding.bond(pair).level()))
  present = @world.train(our_club)
  present.map(pair => Session {
    pair,
    before: before[pair],
    after: @world.understanding.bond(pair).level(),
  })
}

fn Career.open_window(edit self) {
  proved require @world.season.is_window_open()
  claim identical(@world.season, old @world.season)
    and @has_bid_if_possible()
    and @bidder_has_means()
  claim @world.clubs[our_club] == old @world.clubs[our_club]
  claim squads.has_same_members(old @world.players, @world.players, our_club)

  @rival_deals = rivals.trade(edit @world)
  @bid = choose_bid(edit @world)
}

const prize_per_place = 20

// What a club earns from a season, at the gate and in prize money.
pub fn income(club: ClubId, position: Size) -> Size {
  village(club).funds / 2 + prize_per_place * (club_count - position)
}

pub fn Career.start_next_season(edit self) -> List<SummerNews> {
  require @world.season.is_over() and not @is_over()
  claim @past_tables == old @past_tables + [(old @world).season.table()]
  claim @world.season.matches.is_empty() and @has_bid_if_possible() and @bidder_has_means()

  @past_tables.push(@world.season.table())
  @world.pay(our_club, income(our_club, @world.season.position(our_club)))
  @turn_year(earlier_seasons + @past_tables.size)
}

fn Career.turn_year(edit self, years_played: Size) -> List<SummerNews> {
  proved require @world.season.is_over()
  claim @past_tables == old @past_tables and @world.season.matches.is_empty()
  claim @has_bid_if_possible() and @bidder_has_means()

  for club in rivals.all() { @world.pay(club, income(club, @world.season.position(club))) }

  // There are eight orders of fixtures, one for each season that the league plays, the three unseen
  // included. The first had draw 0, so counting the years gives each season a draw of its own.
  news = @world.pass_summer(draw: years_played)
  rivals.pick_teams(edit @world)
  @open_window()
  news
}
