// Saves that earlier versions of the game wrote: first in each form that they had, from the oldest,
// and then with contents that today's game wouldn't write.
import bytes { Bytes }
import ../club { Club, TrainingPlan }
import ../commands
import ../league { Fixture, Row }
import ../lineup { Lineup }
import ../player { Player, PlayerId }
import ../record { Move, Record }
import ../save_file { decode_body }
import ../substitution { Substitution, SubstitutionPlan }
import ../world { Deal }
import ./helpers { RawCareer, RawSeason, RawUnderstanding, RawWorld, honest, opened, reserves }

// These are saved as the game's own types were before there were substitutions.
data ClubBeforeSubs { funds: Size, lineup: Lineup, training: TrainingPlan = [] }
data RecordBeforeSubs { home: Lineup, away: Lineup, moves: List<Move> }
data MatchBeforeSubs { fixture: Fixture, record: RecordBeforeSubs }
data SeasonBeforeSubs { draw: Int, matches: List<MatchBeforeSubs> = [] }

data WorldBeforeSubs {
  seed: Int,
  rolls: Size = 0,
  players: List<Player>,
  clubs: List<ClubBeforeSubs>,
  understanding: RawUnderstanding,
  season: SeasonBeforeSubs,
}

data CareerBeforeSubs {
  world: WorldBeforeSubs,
  past_tables: List<List<Row>> = [],
  rival_deals: List<Deal> = [],
  bid: Deal? = none,
}

CareerBeforeSubs is Bytes { is_saved = true }

test "a save from before there were substitutions opens, with no plan" {
  raw = honest(2)
  RawWorld { seed, rolls, players, understanding, .. } = raw.world
  clubs = raw.world.clubs.map(club => ClubBeforeSubs {
    funds: club.funds,
    lineup: club.lineup,
    training: club.training,
  })

  matches = raw.world.season.matches.map(played => {
    Record { home, away, moves, .. } = played.record
    MatchBeforeSubs { fixture: played.fixture, record: RecordBeforeSubs { home, away, moves } }
  })

  season = SeasonBeforeSubs { draw: raw.world.season.draw, matches }
  world = WorldBeforeSubs { seed, rolls, players, clubs, understanding, season }
  RawCareer { past_tables, rival_deals, bid, .. } = raw
  older = CareerBeforeSubs { world, past_tables, rival_deals, bid }
  expect decode_body(bytes.encode(older)) == opened(raw)
}

// These are saved as the game's own types were before there were rests.
data ClubBeforeRests {
  funds: Size,
  lineup: Lineup,
  training: TrainingPlan = [],
  substitutions: SubstitutionPlan = [],
}

data WorldBeforeRests {
  seed: Int,
  rolls: Size = 0,
  players: List<Player>,
  clubs: List<ClubBeforeRests>,
  understanding: RawUnderstanding,
  season: RawSeason,
}

data CareerBeforeRests {
  world: WorldBeforeRests,
  past_tables: List<List<Row>> = [],
  rival_deals: List<Deal> = [],
  bid: Deal? = none,
}

CareerBeforeRests is Bytes { is_saved = true }

test "a save from before there were rests opens, with its plan and no rests" {
  var raw = honest(2)
  starter = raw.world.clubs[0].lineup.players[0]
  entry = Substitution { on: PlayerId(reserves(raw)[0]), off: starter, minute: 46 }
  raw.world.clubs[0].substitutions = [entry]
  RawWorld { seed, rolls, players, understanding, season, .. } = raw.world
  clubs = raw.world.clubs.map(club => {
    Club { funds, lineup, training, substitutions, .. } = club
    ClubBeforeRests { funds, lineup, training, substitutions }
  })

  world = WorldBeforeRests { seed, rolls, players, clubs, understanding, season }
  RawCareer { past_tables, rival_deals, bid, .. } = raw
  older = CareerBeforeRests { world, past_tables, rival_deals, bid }
  expect decode_body(bytes.encode(older)) == opened(raw)
}

// This is saved as a career was before shapes were remembered.
data CareerBeforeFormerLineups {
  world: RawWorld,
  past_tables: List<List<Row>> = [],
  rival_deals: List<Deal> = [],
  bid: Deal? = none,
}

CareerBeforeFormerLineups is Bytes { is_saved = true }

test "a save from before shapes were remembered opens, with none" {
  raw = honest(2)
  RawCareer { world, past_tables, rival_deals, bid, .. } = raw
  older = CareerBeforeFormerLineups { world, past_tables, rival_deals, bid }
  expect raw.former_lineups.is_empty()
  expect decode_body(bytes.encode(older)) == opened(raw)
}

test "an older save's misplaced players stay in the first choice until it's next picked" {
  var raw = honest(1)
  for edit club in raw.world.clubs { club.lineup = club.lineup.placing(club.lineup.players[0], 5) }
  var career = opened(raw)
  for _ in 0..5 { _ = career.play_week() }
  expect career.world.clubs.map(club => club.lineup) == raw.world.clubs.map(club => club.lineup)

  for line in ["play", "play 7", "next", "auto"] { _ = commands.respond(edit career, line) }
  for club in career.world.clubs {
    expect career.world.player(club.lineup.players[0]).role == :keeper
  }
}

test "an older save opens though its bidder can no longer pay" {
  var raw = honest(0)
  bid = raw.bid else panic("a rival can afford one of our starters")
  raw.world.clubs[bid.buyer].funds = bid.fee - 1
  career = opened(raw)
  expect career.shown_bid() is none
  expect career.best_offer(bid.player).fee == career.world.player(bid.player).value()
}

test "an older save's open window gains no bid" {
  var raw = honest(0)
  raw.bid = none
  var career = opened(raw)
  for _ in 0..2 {
    ours = career.world.player(career.world.clubs[0].lineup.players[5]).surname
    _ = commands.respond(edit career, "sell {ours} yes")
    expect not commands.welcome_back(career).contains(" bid ")
  }

  expect career.world.squad_size(0) == 14
}
