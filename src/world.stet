// The league's players and clubs, and each thing that can happen to them. The calendar that decides
// when it happens is in career.stet.
part audit, founding, summer, transfers

import bytes { Bytes }
import random { Rng }
import ./club {
  Club, ClubId, Rests, TrainingPlan, club_count, our_club, sessions_per_week, village,
}
import ./engine
import ./formation { team_size }
import ./league { Draw, Fixture, Match, Season, each_week_has_every_club, matches_per_week }
import ./lineup { Knowledge, Lineup }
import ./names
import ./player { Absence, Excuse, Player, PlayerId, Role, Talent, last_playing_age }
import ./squads
import ./substitution { Substitution, SubstitutionPlan, place_understudies }
import ./understanding { Pair, Understanding }

pub type World {
  pub readonly seed: Int,
  rolls: Size = 0,
  pub readonly players: List<Player>,  // A PlayerId is a place in this list, which only grows.
  pub readonly clubs: List<Club>,
  pub readonly understanding: Understanding,
  pub readonly season: Season,
} where clubs.size == club_count
  // Every club has a legal squad with eleven fit players, and its plans name only its own.
  claim every club in 0..club_count { squads.is_legal(@players, club) }
  claim every club in 0..club_count { squads.fit_count(@players, club) >= 11 }
  claim every club, plans in @clubs { names_own_players(plans, club, @players) }
  // Only our club plans substitutions.
  claim every club, plans in @clubs { club == our_club or plans.substitutions.is_empty() }
  // Only our club rests players, and it keeps eleven to play.
  claim every club, plans in @clubs { club == our_club or plans.resting.is_empty() }
  claim squads.can_rest(@players, our_club, @clubs[our_club].resting)
  // Understanding changes only on the pitch and the training ground, and never falls.
  claim every method except [play_fixture, play_round, train] {
    identical(@understanding, old @understanding)
  }
  claim every method {
    every pair: Pair {
      @understanding.bond(pair).passes >= (old @understanding).bond(pair).passes
        and @understanding.bond(pair).sessions >= (old @understanding).bond(pair).sessions
    }
  }
  // Results stand until the summer.
  claim every method except [play_fixture, play_round, pass_summer] {
    identical(@season, old @season)
  }
  // Between summers, a player changes club only in a window, and only once.
  claim every method except [pass_summer] {
    @players.size == old @players.size and every at, was in old @players {
      now = @players[at]
      if now.club == was.club {
        now.has_moved == was.has_moved
      } else {
        now.has_moved and not was.has_moved and old @season.matches.size is 0 | 28
      }
    }
  }
  // Money is spent only on transfers.
  claim every method except [transfer] {
    every club in 0..club_count { @clubs[club].funds >= (old @clubs)[club].funds }
  }

pub World is Bytes

pub spec fn names_own_players(plans: Club, club: Int, players: [Player]) -> Bool {
  (every id in plans.lineup.players { squads.has(players, club, id) })
    and (every pair in plans.training {
      squads.has(players, club, pair.low) and squads.has(players, club, pair.high)
    })
    and every entry in plans.substitutions {
      squads.has(players, club, entry.on) and squads.has(players, club, entry.off)
    }
}

// Whether the manager has picked `reserve` to follow `starter`, and the pick is free to.
spec fn is_understudy(plans: Club, reserve: PlayerId, starter: PlayerId) -> Bool {
  not plans.lineup.players.has(reserve)
    and any entry in plans.substitutions { entry.on == reserve and entry.off == starter }
}

// Each event has its own generator, so that the whole world follows from the seed and the orders.
pub fn World.dice(edit self) -> Rng {
  @rolls += 1
  random.stream(@seed, @rolls)
}

pub fn World.player(self, id: PlayerId) -> read Player { @players[Int(id)] }

pub fn World.pair_name(self, pair: Pair) -> Text {
  "{@player(pair.low).surname} & {@player(pair.high).surname}"
}

pub fn World.knowledge(self) -> Knowledge {
  Knowledge { players: @players, understanding: @understanding }
}

pub fn World.squad(self, club: ClubId) -> List<PlayerId> { squads.members(@players, club) }

fn World.is_fit_at(self, id: PlayerId, club: ClubId) -> Bool {
  @players.get(Int(id)) is some(player) and player.club == club and player.absence is none
}

pub fn World.is_resting(self, id: PlayerId) -> Bool { @clubs[our_club].resting.has(id) }

pub fn World.can_play_for(self, id: PlayerId, club: ClubId) -> Bool {
  claim if result {
    @players[Int(id)].club == club
      and @players[Int(id)].absence is none
      and not @clubs[our_club].resting.has(id)
  }

  @is_fit_at(id, club) and not @is_resting(id)
}

pub fn World.available(self, club: ClubId) -> List<PlayerId> {
  claim result.size == squads.fit_count(@players, club) - @clubs[club].resting.size
  claim result.all_distinct(id => id)
  claim every id: PlayerId { result.has(id) == @can_play_for(id, club) }

  squad = @squad(club)
  proof each_rest_is_counted_once(squad, @clubs[club].resting)
  proof fit_players_play_or_rest(self, club, squad)
  squad.filter(id => @can_play_for(id, club))
}

proof fn each_rest_is_counted_once(squad: [PlayerId], resting: [PlayerId]) {
  require squad.all_distinct(id => id), resting.all_distinct(id => id)
  require every id in resting { squad.has(id) }
  claim squad.count(id => resting.has(id)) == resting.size

  left_out = squad.filter(id => resting.has(id))
  pigeonhole(left_out, id => id, resting)
  pigeonhole(resting, id => id, left_out)
}

proof fn fit_players_play_or_rest(world: World, club: ClubId, ids: [PlayerId]) {
  require every id in ids { squads.has(world.players, club, id) }
  claim ids.count(id => world.players[Int(id)].absence is none)
    == ids.count(id => world.can_play_for(id, club))
      + ids.count(id => world.clubs[club].resting.has(id))

  if ids.size > 0 { fit_players_play_or_rest(world, club, ids[..ids.size - 1]) }
}

// Whether the club could field eleven in its next match without this player.
pub fn World.can_spare(self, id: PlayerId, club: ClubId) -> Bool {
  not @can_play_for(id, club) or @available(club).size > team_size
}

// The eleven who would start today: the first choice, with stand-ins for any who are absent or
// resting.
pub fn World.team_sheet(self, club: ClubId) -> Lineup {
  claim every id in result.players { @can_play_for(id, club) }
  claim never panics

  // Whoever was picked plays in that place, unless they're absent or resting.
  claim result.formation == @clubs[club].lineup.formation
  claim every slot, id in @clubs[club].lineup.players {
    if @players[Int(id)].absence is none and not @clubs[club].resting.has(id) {
      result.players[slot] == id
    }
  }

  // An understudy stands in, if they can play and are outside the first choice.
  claim every entry in @clubs[club].substitutions {
    every slot, id in @clubs[club].lineup.players {
      if id == entry.off
          and not @can_play_for(id, club)
          and @can_play_for(entry.on, club)
          and not @clubs[club].lineup.players.has(entry.on) {
        result.players[slot] == entry.on
      }
    }
  }

  // Any other stand-in is of the right kind for that place, if any such player is free.
  claim every slot, id in @clubs[club].lineup.players {
    (@players[Int(id)].absence is none and not @clubs[club].resting.has(id))
      or is_understudy(@clubs[club], result.players[slot], id)
      or @knowledge().is_well_filled(result, slot, @available(club))
  }

  plans = @clubs[club]
  fit = @available(club)
  @knowledge().fill_gaps(place_understudies(plans.substitutions, plans.lineup, fit), fit)
}

pub data StandIn { reserve: PlayerId, missing: PlayerId }

// Who would start today in place of each absent or resting first choice, from the keeper forward.
pub fn World.stand_ins(self, club: ClubId) -> List<StandIn> {
  sheet = @team_sheet(club)
  var stand_ins = List<StandIn>()
  for slot, id in @clubs[club].lineup.players {
    if sheet.players[slot] != id {
      stand_ins.push(StandIn { reserve: sheet.players[slot], missing: id })
    }
  }

  stand_ins
}

// Every club's team sheet, indexed by ClubId.
pub fn World.team_sheets(self) -> List<Lineup> {
  List.filled_by(club_count, club => @team_sheet(club))
}

pub fn World.set_lineup(edit self, club: ClubId, take lineup: Lineup) {
  proved require every id in lineup.players { squads.has(@players, club, id) }
  claim every other in 0..club_count { other == club or @clubs[other] == (old @clubs)[other] }

  @clubs[club].lineup = lineup
}

pub fn World.set_training(edit self, club: ClubId, take plan: TrainingPlan) {
  proved require every pair in plan {
    squads.has(@players, club, pair.low) and squads.has(@players, club, pair.high)
  }

  @clubs[club].training = plan
}

pub fn World.set_substitutions(edit self, take plan: SubstitutionPlan) {
  proved require every entry in plan {
    squads.has(@players, our_club, entry.on) and squads.has(@players, our_club, entry.off)
  }

  @clubs[our_club].substitutions = plan
}

pub fn World.set_resting(edit self, take resting: Rests) {
  proved require squads.can_rest(@players, our_club, resting)
  claim @clubs[our_club].resting == old resting and @rolls == old @rolls

  @clubs[our_club].resting = resting
}

// Whether an entry of our plan can be carried out in a match that this team starts.
pub fn World.can_substitute(self, entry: Substitution, sheet: Lineup) -> Bool {
  sheet.players.has(entry.off)
    and @can_play_for(entry.on, our_club)
    and not sheet.players.has(entry.on)
}

// The entries of our plan that are in force for this fixture, if we start with this team.
pub fn World.plan_for(self, fixture: Fixture, sheet: Lineup) -> SubstitutionPlan {
  claim every entry: Substitution {
    result.has(entry)
      == (@clubs[our_club].substitutions.has(entry)
        and (fixture.home == our_club or fixture.away == our_club)
        and sheet.players.has(entry.off)
        and not sheet.players.has(entry.on)
        and @players[Int(entry.on)].absence is none
        and not @clubs[our_club].resting.has(entry.on))
  }

  @clubs[our_club].substitutions.filter(
    entry => fixture.has(our_club) and @can_substitute(entry, sheet)
  )
}

// The neighbors in this week's team who know each other least.
pub fn World.weakest_pairs(self, club: ClubId) -> TrainingPlan {
  claim result.size == 3
  claim every pair in result { @can_train(pair, club) }

  pairs = @team_sheet(club).pairs().sorted_by(pair => @understanding.bond(pair).level())
  copy pairs.first_items(sessions_per_week)
}

pub spec fn World.can_train(self, pair: Pair, club: Int) -> Bool {
  squads.has(@players, club, pair.low)
    and @players[Int(pair.low)].absence is none
    and squads.has(@players, club, pair.high)
    and @players[Int(pair.high)].absence is none
}

// Holds the club's sessions for the week, and returns the pairs who turned up.
pub fn World.train(edit self, club: ClubId) -> List<Pair> {
  claim every pair: Pair {
    result.count(each => each == pair)
      == Int(@clubs[club].training.has(pair) and @can_train(pair, club))
  }

  claim every pair: Pair {
    @understanding.bond(pair).passes == (old @understanding).bond(pair).passes
      and @understanding.bond(pair).sessions
        == (old @understanding).bond(pair).sessions + result.count(each => each == pair)
  }

  present =
    @clubs[club].training.filter(pair => @is_fit_at(pair.low, club) and @is_fit_at(pair.high, club))
  @understanding.add_sessions(present)
  present
}

// Plays the next match between the teams that its clubs have named. `sheets` is indexed by ClubId.
pub fn World.play_fixture(edit self, sheets: [Lineup]) {
  require not @season.is_over()
  proved require sheets.size == club_count
  proved require every club, sheet in sheets {
    every id in sheet.players { @can_play_for(id, club) }
  }

  claim @season.matches.size == old @season.matches.size + 1
  claim @season.matches[..@season.matches.size - 1] == old @season.matches
  claim @season.matches.last() is some(played)
    and (every id in played.record.home.players { @can_play_for(id, played.fixture.home) })
    and (every id in played.record.away.players { @can_play_for(id, played.fixture.away) })
  claim @season.matches.last() is some(played)
    and played.record.follows(@plan_for(played.fixture, sheets[our_club]))

  // Each pair gains exactly the passes that the match's record shows between them.
  claim @season.matches.last() is some(played) and every pair: Pair {
    @understanding.bond(pair).sessions == (old @understanding).bond(pair).sessions
      and @understanding.bond(pair).passes
        == (old @understanding).bond(pair).passes + played.record.passes_between(pair)
  }

  // So a pair that wasn't on the pitch together gains nothing.
  claim @season.matches.last() is some(played) and every pair: Pair {
    played.record.had_together(pair) or @understanding.bond(pair) == (old @understanding).bond(pair)
  }

  fixture = @season.next_fixture()
  var rng = @dice()
  plan = @plan_for(fixture, sheets[our_club])
  record =
    engine.play_match(@knowledge(), sheets[fixture.home], sheets[fixture.away], plan, edit rng)
  @understanding.add_passes(record.passes())
  @season.enter(record)
}

// Plays the matches of one week.
pub fn World.play_round(edit self, sheets: [Lineup]) {
  require not @season.is_over()
  proved require @season.matches.size % matches_per_week == 0 and sheets.size == club_count
  proved require every club, sheet in sheets {
    every id in sheet.players { @can_play_for(id, club) }
  }

  spec start = (old @season).matches.size
  claim @season.matches.size == start + matches_per_week
  claim (old @season.matches).is_prefix_of(@season.matches)
  claim every played in @season.matches[start..] {
    played.record.home == sheets[played.fixture.home]
      and played.record.away == sheets[played.fixture.away]
  }

  claim every played in @season.matches[start..] {
    played.record.follows(@plan_for(played.fixture, sheets[our_club]))
  }

  claim every club in 0..club_count {
    @season.matches[start..].count(
      played => played.fixture.home == club or played.fixture.away == club
    ) == 1
  } by {
    each_week_has_every_club(@season, start, club)
  }

  claim every pair: Pair {
    was = (old @understanding).bond(pair)
    @understanding.bond(pair).sessions == was.sessions
      and @understanding.bond(pair).passes
        == was.passes + @season.matches[start..].sum(played => played.record.passes_between(pair))
  }

  claim every pair: Pair {
    @understanding.bond(pair).passes == (old @understanding).bond(pair).passes
      or any played in @season.matches[start..] { played.record.had_together(pair) }
  }

  for done in 0..matches_per_week {
    invariant @season.matches.size == start + done
      and (old @season.matches).is_prefix_of(@season.matches)
    invariant every pair: Pair {
      was = (old @understanding).bond(pair)
      @understanding.bond(pair).sessions == was.sessions
        and @understanding.bond(pair).passes
          == was.passes + @season.matches[start..].sum(played => played.record.passes_between(pair))
    }

    invariant every pair: Pair {
      @understanding.bond(pair).passes == (old @understanding).bond(pair).passes
        or any played in @season.matches[start..] { played.record.had_together(pair) }
    }

    @play_fixture(sheets)
  }
}

const absence_chance = 0.035

// Brings each absence a week nearer its end, and starts new ones, though never so many that a club
// is short.
pub fn World.update_absences(edit self) {
  // The dice are rolled for each available player, so a rest that was left would change the luck.
  proved require @clubs[our_club].resting.is_empty()
  claim every at, was in old @players { @players[at].club == was.club }

  var rng = @dice()
  for edit player in @players {
    if player.absence is some(absence) {
      player.absence = if absence.weeks > 1 {
        Absence { ..absence, weeks: absence.weeks - 1 }
      } else {
        none
      }
    }
  }

  for club in 0..club_count {
    for id in @available(club) {
      if not rng.chance(absence_chance) or @available(club).size <= team_size { continue }
      excuse = Excuse.all[rng.below(Excuse.all.size)]
      @players[Int(id)].absence = Absence { excuse, weeks: rng.between(1, excuse.longest_weeks) }
    }
  }
}

// Everyone is back after a break in the season.
pub fn World.end_absences(edit self) {
  claim squads.are_all_fit(@players)
  claim every at, was in old @players { @players[at] == Player { ..was, absence: none } }

  for edit player in @players { player.absence = none }
}
