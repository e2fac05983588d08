// The league's players and clubs, and each thing that can happen to them. The calendar that decides
// when it happens is in career.stet.
part audit, founding, plans, summer, team_sheets, transfers

import bytes { Bytes }
import random { Rng }
import ./club {
  Club, ClubId, Rests, TrainingPlan, club_count, our_club, sessions_per_week, village,
}
import ./engine
import ./formation { team_size }
import ./league { Draw, Fixture, Match, Season, each_week_has_every_club, matches_per_week }
import ./lineup { Knowledge, Lineup }
import ./names
import ./player { Absence, Excuse, Player, PlayerId, Role, Talent, last_playing_age }
import ./squads
import ./substitution { Substitution, SubstitutionPlan, place_understudies }
import ./understanding { Pair, Understanding }

pub type World {
  pub readonly seed: Int,
  rolls: Size = 0,
  pub readonly players: List<Player>,  // A PlayerId is a place in this list, which only grows.
  pub readonly clubs: List<Club>,
  pub readonly understanding: Understanding,
  pub readonly season: Season,
} where clubs.size == club_count
  // Every club has a legal squad with eleven fit players, and its plans name only its own.
  claim every club in 0..club_count { squads.is_legal(@players, club) }
  claim every club in 0..club_count { squads.fit_count(@players, club) >= 11 }
  claim every club, plans in @clubs { names_own_players(plans, club, @players) }
  // Only our club plans substitutions.
  claim every club, plans in @clubs { club == our_club or plans.substitutions.is_empty() }
  // Only our club rests players, and it keeps eleven to play.
  claim every club, plans in @clubs { club == our_club or plans.resting.is_empty() }
  claim squads.can_rest(@players, our_club, @clubs[our_club].resting)
  // Understanding changes only on the pitch and the training ground, and never falls.
  claim every method except [play_fixture, play_round, train] {
    identical(@understanding, old @understanding)
  }
  claim every method {
    every pair: Pair {
      @understanding.bond(pair).passes >= (old @understanding).bond(pair).passes
        and @understanding.bond(pair).sessions >= (old @understanding).bond(pair).sessions
    }
  }
  // Results stand until the summer.
  claim every method except [play_fixture, play_round, pass_summer] {
    identical(@season, old @season)
  }
  // Between summers, a player changes club only in a window, and only once.
  claim every method except [pass_summer] {
    @players.size == old @players.size and every at, was in old @players {
      now = @players[at]
      if now.club == was.club {
        now.has_moved == was.has_moved
      } else {
        now.has_moved and not was.has_moved and old @season.matches.size is 0 | 28
      }
    }
  }
  // Money is spent only on transfers.
  claim every method except [transfer] {
    every club in 0..club_count { @clubs[club].funds >= (old @clubs)[club].funds }
  }

pub World is Bytes

// Each event has its own generator, so that the whole world follows from the seed and the orders.
pub fn World.dice(edit self) -> Rng {
  @rolls += 1
  random.stream(@seed, @rolls)
}

pub fn World.player(self, id: PlayerId) -> read Player { @players[Int(id)] }

pub fn World.pair_name(self, pair: Pair) -> Text {
  "{@player(pair.low).surname} & {@player(pair.high).surname}"
}

pub fn World.knowledge(self) -> Knowledge {
  Knowledge { players: @players, understanding: @understanding }
}

pub fn World.squad(self, club: ClubId) -> List<PlayerId> { squads.members(@players, club) }

fn World.is_fit_at(self, id: PlayerId, club: ClubId) -> Bool {
  @players.get(Int(id)) is some(player) and player.club == club and player.absence is none
}

// The neighbors in this week's team who know each other least.
pub fn World.weakest_pairs(self, club: ClubId) -> TrainingPlan {
  claim result.size == 3
  claim every pair in result { @can_train(pair, club) }

  pairs = @team_sheet(club).pairs().sorted_by(pair => @understanding.bond(pair).level())
  copy pairs.first_items(sessions_per_week)
}

pub spec fn World.can_train(self, pair: Pair, club: Int) -> Bool {
  squads.has(@players, club, pair.low)
    and @players[Int(pair.low)].absence is none
    and squads.has(@players, club, pair.high)
    and @players[Int(pair.high)].absence is none
}

// Holds the club's sessions for the week, and returns the pairs who turned up.
pub fn World.train(edit self, club: ClubId) -> List<Pair> {
  claim every pair: Pair {
    result.count(each => each == pair)
      == Int(@clubs[club].training.has(pair) and @can_train(pair, club))
  }

  claim every pair: Pair {
    @understanding.bond(pair).passes == (old @understanding).bond(pair).passes
      and @understanding.bond(pair).sessions
        == (old @understanding).bond(pair).sessions + result.count(each => each == pair)
  }

  present =
    @clubs[club].training.filter(pair => @is_fit_at(pair.low, club) and @is_fit_at(pair.high, club))
  @understanding.add_sessions(present)
  present
}

// Plays the next match between the teams that its clubs have named. `sheets` is indexed by ClubId.
pub fn World.play_fixture(edit self, sheets: [Lineup]) {
  require not @season.is_over()
  proved require sheets.size == club_count
  proved require every club, sheet in sheets {
    every id in sheet.players { @can_play_for(id, club) }
  }

  claim @season.matches.size == old @season.matches.size + 1
  claim @season.matches[..@season.matches.size - 1] == old @season.matches
  claim @season.matches.last() is some(played)
    and (every id in played.record.home.players { @can_play_for(id, played.fixture.home) })
    and (every id in played.record.away.players { @can_play_for(id, played.fixture.away) })
  claim @season.matches.last() is some(played)
    and played.record.follows(@plan_for(played.fixture, sheets[our_club]))

  // Each pair gains exactly the passes that the match's record shows between them.
  claim @season.matches.last() is some(played) and every pair: Pair {
    @understanding.bond(pair).sessions == (old @understanding).bond(pair).sessions
      and @understanding.bond(pair).passes
        == (old @understanding).bond(pair).passes + played.record.passes_between(pair)
  }

  // So a pair that wasn't on the pitch together gains nothing.
  claim @season.matches.last() is some(played) and every pair: Pair {
    played.record.had_together(pair) or @understanding.bond(pair) == (old @understanding).bond(pair)
  }

  fixture = @season.next_fixture()
  var rng = @dice()
  plan = @plan_for(fixture, sheets[our_club])
  record =
    engine.play_match(@knowledge(), sheets[fixture.home], sheets[fixture.away], plan, edit rng)
  @understanding.add_passes(record.passes())
  @season.enter(record)
}

// Plays the matches of one week.
pub fn World.play_round(edit self, sheets: [Lineup]) {
  require not @season.is_over()
  proved require @season.matches.size % matches_per_week == 0 and sheets.size == club_count
  proved require every club, sheet in sheets {
    every id in sheet.players { @can_play_for(id, club) }
  }

  spec start = (old @season).matches.size
  claim @season.matches.size == start + matches_per_week
  claim (old @season.matches).is_prefix_of(@season.matches)
  claim every played in @season.matches[start..] {
    played.record.home == sheets[played.fixture.home]
      and played.record.away == sheets[played.fixture.away]
  }

  claim every played in @season.matches[start..] {
    played.record.follows(@plan_for(played.fixture, sheets[our_club]))
  }

  claim every club in 0..club_count {
    @season.matches[start..].count(
      played => played.fixture.home == club or played.fixture.away == club
    ) == 1
  } by {
    each_week_has_every_club(@season, start, club)
  }

  claim every pair: Pair {
    was = (old @understanding).bond(pair)
    @understanding.bond(pair).sessions == was.sessions
      and @understanding.bond(pair).passes
        == was.passes + @season.matches[start..].sum(played => played.record.passes_between(pair))
  }

  claim every pair: Pair {
    @understanding.bond(pair).passes == (old @understanding).bond(pair).passes
      or any played in @season.matches[start..] { played.record.had_together(pair) }
  }

  for done in 0..matches_per_week {
    invariant @season.matches.size == start + done
      and (old @season.matches).is_prefix_of(@season.matches)
    invariant every pair: Pair {
      was = (old @understanding).bond(pair)
      @understanding.bond(pair).sessions == was.sessions
        and @understanding.bond(pair).passes
          == was.passes + @season.matches[start..].sum(played => played.record.passes_between(pair))
    }

    invariant every pair: Pair {
      @understanding.bond(pair).passes == (old @understanding).bond(pair).passes
        or any played in @season.matches[start..] { played.record.had_together(pair) }
    }

    @play_fixture(sheets)
  }
}

const absence_chance = 0.035

// Brings each absence a week nearer its end, and starts new ones, though never so many that a club
// is short.
pub fn World.update_absences(edit self) {
  // The dice are rolled for each available player, so a rest that was left would change the luck.
  proved require @clubs[our_club].resting.is_empty()
  claim every at, was in old @players { @players[at].club == was.club }

  var rng = @dice()
  for edit player in @players {
    if player.absence is some(absence) {
      player.absence = if absence.weeks > 1 {
        Absence { ..absence, weeks: absence.weeks - 1 }
      } else {
        none
      }
    }
  }

  for club in 0..club_count {
    for id in @available(club) {
      if not rng.chance(absence_chance) or @available(club).size <= team_size { continue }
      excuse = Excuse.all[rng.below(Excuse.all.size)]
      @players[Int(id)].absence = Absence { excuse, weeks: rng.between(1, excuse.longest_weeks) }
    }
  }
}

// Everyone is back after a break in the season.
pub fn World.end_absences(edit self) {
  claim squads.are_all_fit(@players)
  claim every at, was in old @players { @players[at] == Player { ..was, absence: none } }

  for edit player in @players { player.absence = none }
}
