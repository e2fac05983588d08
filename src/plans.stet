// Each club's first choice, training, substitutions and rests: setting them, and mending them when
// a player leaves, whether by a transfer or over the summer.
part of world

pub spec fn names_own_players(plans: Club, club: Int, players: [Player]) -> Bool {
  (every id in plans.lineup.players { squads.has(players, club, id) })
    and (every pair in plans.training {
      squads.has(players, club, pair.low) and squads.has(players, club, pair.high)
    })
    and every entry in plans.substitutions {
      squads.has(players, club, entry.on) and squads.has(players, club, entry.off)
    }
}

// Whether the manager has picked `reserve` to follow `starter`, and the pick is free to.
spec fn is_understudy(plans: Club, reserve: PlayerId, starter: PlayerId) -> Bool {
  not plans.lineup.players.has(reserve)
    and any entry in plans.substitutions { entry.on == reserve and entry.off == starter }
}

pub fn World.set_lineup(edit self, club: ClubId, take lineup: Lineup) {
  proved require every id in lineup.players { squads.has(@players, club, id) }
  claim every other in 0..club_count { other == club or @clubs[other] == (old @clubs)[other] }

  @clubs[club].lineup = lineup
}

pub fn World.set_training(edit self, club: ClubId, take plan: TrainingPlan) {
  proved require every pair in plan {
    squads.has(@players, club, pair.low) and squads.has(@players, club, pair.high)
  }

  @clubs[club].training = plan
}

pub fn World.set_substitutions(edit self, take plan: SubstitutionPlan) {
  proved require every entry in plan {
    squads.has(@players, our_club, entry.on) and squads.has(@players, our_club, entry.off)
  }

  @clubs[our_club].substitutions = plan
}

pub fn World.set_resting(edit self, take resting: Rests) {
  proved require squads.can_rest(@players, our_club, resting)
  claim @clubs[our_club].resting == old resting and @rolls == old @rolls

  @clubs[our_club].resting = resting
}

// Takes those who have left the club out of its lineup and its plans.
fn mend_plans(edit plans: Club, club: ClubId, players: [Player], understanding: Understanding) {
  proved require squads.is_legal(players, club) and squads.are_all_fit(players)
  proved require every id in plans.lineup.players { Int(id) < players.size }
  claim names_own_players(plans, club, players) and plans.funds == old plans.funds
  claim plans.resting == (old plans.resting).filter(id => squads.has(players, club, id))

  // An understudy succeeds a player, if they're still at the club and outside the first choice.
  claim every entry in old plans.substitutions {
    every slot, id in old plans.lineup.players {
      if id == entry.off
          and not squads.has(players, club, id)
          and squads.has(players, club, entry.on)
          and not (old plans).lineup.players.has(entry.on) {
        plans.lineup.players[slot] == entry.on
      }
    }
  }

  // Any other successor is of the right kind for that place, if any such player is free.
  spec knowledge = Knowledge { players, understanding }
  claim every slot, id in old plans.lineup.players {
    squads.has(players, club, id)
      or is_understudy(old plans, plans.lineup.players[slot], id)
      or knowledge.is_well_filled(plans.lineup, slot, squads.members(players, club))
  }

  squad = squads.members(players, club)
  placed = place_understudies(plans.substitutions, plans.lineup, squad)
  plans.lineup = Knowledge { players, understanding }.fill_gaps(placed, squad)
  plans.training = plans.training.filter(pair => squad.has(pair.low) and squad.has(pair.high))
  plans.substitutions =
    plans.substitutions.filter(entry => squad.has(entry.on) and squad.has(entry.off))

  // allow(slow-guard): seven players rest at most
  plans.resting = plans.resting.filter(id => squad.has(id))
}
