// The manager's five seasons: the order of each week and year, and what the rival clubs decide.
import ./club { ClubId, TrainingPlan, club_count, our_club }
import ./league { Row, matches_per_week }
import ./lineup { Lineup }
import ./player { PlayerId }
import ./understanding { Level, Pair }
import ./world { Deal, SummerNews, World, largest_squad }

pub const season_count = 5

// These are played in full before the manager arrives, so that the understanding which the league
// starts with was earned like any other.
const earlier_seasons = 3

pub type Career { pub readonly world: World, pub readonly past_tables: List<List<Row>> = [] }
  where past_tables.size < season_count

pub fn Career.new(seed: Int) -> Career {
  var world = World(seed)
  for year in 0..earlier_seasons {
    while not world.season.is_over() {
      coach_training(edit world, our_club)
      _ = run_week(edit world)
    }

    _ = world.pass_summer(year + 1)
  }

  world.set_training(our_club, [])
  Career { world }
}

// Seasons are numbered from 1.
pub fn Career.season_number(self) -> Size { @past_tables.size + 1 }

pub fn Career.is_over(self) -> Bool { @season_number() == season_count and @world.season.is_over() }

pub fn Career.set_lineup(edit self, take lineup: Lineup) { @world.set_lineup(our_club, lineup) }

pub fn Career.set_training(edit self, take plan: TrainingPlan) {
  @world.set_training(our_club, plan)
}

// The richest rival with room in its squad will pay one of our players' value.
pub fn Career.best_offer(self, player: PlayerId) -> Deal {
  buyer = rivals()
      .max_by(club => (@world.squad_size(club) < largest_squad, @world.clubs[club].funds))
    else panic("we have rivals")
  Deal { player, seller: our_club, buyer, fee: @world.player(player).value() }
}

pub fn Career.transfer(edit self, deal: Deal) { @world.transfer(deal) }

// A training session of ours, with the pair's understanding on either side of it.
pub data Session { pair: Pair, before: Level, after: Level }

// Plays a week, and returns the sessions that our club held in it.
pub fn Career.play_week(edit self) -> List<Session> {
  require not @world.season.is_over()

  run_week(edit @world)
}

fn run_week(edit world: World) -> List<Session> {
  for club in rivals() {
    coach_training(edit world, club)
    _ = world.train(club)
  }

  sessions = train_our_club(edit world)
  for _ in 0..matches_per_week { world.play_fixture() }
  if world.season.is_window_open() or world.season.is_over() {
    world.end_absences()
  } else {
    world.update_absences()
  }

  sessions
}

pub fn rivals() -> List<ClubId> { List.filled_by(club_count - 1, at => our_club + 1 + at) }

fn coach_training(edit world: World, club: ClubId) {
  world.set_training(club, world.weakest_pairs(club))
}

fn train_our_club(edit world: World) -> List<Session> {
  before =
    Map.of(world.clubs[our_club].training, pair => (pair, world.understanding.bond(pair).level()))
  present = world.train(our_club)
  present.map(pair => Session {
    pair,
    before: before[pair],
    after: world.understanding.bond(pair).level(),
  })
}

pub fn Career.start_next_season(edit self) -> List<SummerNews> {
  require @world.season.is_over() and not @is_over()

  @past_tables.push(@world.season.table())
  news = @world.pass_summer(earlier_seasons + @past_tables.size)
  for club in rivals() {
    best = @world.knowledge().improve(@world.clubs[club].lineup, @world.squad(club))
    @world.set_lineup(club, best)
  }

  news
}
