// The league's players and clubs, and the rules that always hold of them. Each thing that can
// happen to them is in one of the parts, and the calendar that decides when is in career.stet.
part absences, founding, matches, plans, summer, team_sheets, training, transfers

import bytes { Bytes }
import random { Rng }
import ./club {
  Club, ClubId, Rests, TrainingPlan, club_count, our_club, sessions_per_week, village,
}
import ./engine
import ./formation { team_size }
import ./league { Draw, Fixture, Season, each_week_has_every_club, matches_per_week }
import ./lineup { Knowledge, Lineup }
import ./names
import ./player { Absence, Excuse, Player, PlayerId, Role, Talent }
import ./squads
import ./substitution { Substitution, SubstitutionPlan, place_understudies }
import ./understanding { Pair, Understanding }

pub type World {
  pub readonly seed: Int,
  pub readonly rolls: Size = 0,
  pub readonly players: List<Player>,  // A PlayerId is a place in this list, which only grows.
  pub readonly clubs: List<Club>,
  pub readonly understanding: Understanding,
  pub readonly season: Season,
} where clubs.size == club_count
  // Every club has a legal squad with eleven fit players, and its plans name only its own.
  claim every club in 0..club_count { squads.is_legal(@players, club) }
  claim every club in 0..club_count { squads.fit_count(@players, club) >= 11 }
  claim every club, plans in @clubs { names_own_players(plans, club, @players) }
  // Only our club plans substitutions.
  claim every club, plans in @clubs { club == our_club or plans.substitutions.is_empty() }
  // Only our club rests players, and it keeps eleven to play.
  claim every club, plans in @clubs { club == our_club or plans.resting.is_empty() }
  claim squads.can_rest(@players, our_club, @clubs[our_club].resting)
  // Understanding changes only on the pitch and the training ground, and never falls.
  claim every method except [play_fixture, play_round, train] {
    identical(@understanding, old @understanding)
  }
  claim every method {
    every pair: Pair {
      @understanding.bond(pair).passes >= (old @understanding).bond(pair).passes
        and @understanding.bond(pair).sessions >= (old @understanding).bond(pair).sessions
    }
  }
  // Results stand until the summer.
  claim every method except [play_fixture, play_round, pass_summer] {
    identical(@season, old @season)
  }
  // Between summers, a player changes club only in a window, and only once.
  claim every method except [pass_summer] {
    @players.size == old @players.size and every at, was in old @players {
      now = @players[at]
      if now.club == was.club {
        now.has_moved == was.has_moved
      } else {
        now.has_moved and not was.has_moved and old @season.matches.size is 0 | 28
      }
    }
  }
  // Money is spent only on transfers.
  claim every method except [transfer] {
    every club in 0..club_count { @clubs[club].funds >= (old @clubs)[club].funds }
  }

pub World is Bytes

// Each event has its own generator, so that the whole world follows from the seed and the orders.
pub fn World.dice(edit self) -> Rng {
  @rolls += 1
  random.stream(@seed, @rolls)
}

pub fn World.player(self, id: PlayerId) -> read Player { @players[Int(id)] }

pub fn World.pair_name(self, pair: Pair) -> Text {
  "{@player(pair.low).surname} & {@player(pair.high).surname}"
}

pub fn World.knowledge(self) -> Knowledge {
  Knowledge { players: @players, understanding: @understanding }
}

pub fn World.squad(self, club: ClubId) -> List<PlayerId> { squads.members(@players, club) }

fn World.is_fit_at(self, id: PlayerId, club: ClubId) -> Bool {
  @players.get(Int(id)) is some(player) and player.club == club and player.absence is none
}
