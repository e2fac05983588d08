// The manager's changes to our first choice, training, substitutions and rests.
part of career

pub fn Career.set_lineup(edit self, take lineup: Lineup) {
  proved require every id in lineup.players { squads.has(@world.players, our_club, id) }

  @world.set_lineup(our_club, lineup)
}

// The places that our first choice has in this shape, or had when these eleven last left it.
spec fn Career.team_in(self, shape: Formation) -> Lineup? {
  current = @world.clubs[our_club].lineup
  if shape == current.formation { return current }
  former = try @former_lineups.get(shape)
  is_same = every id: PlayerId { former.players.has(id) == current.players.has(id) }
  if is_same { Lineup { ..former, formation: shape } } else { none }
}

// Keeps the same eleven, and improves their places in this shape. It starts from the places that
// they had when we last left it, if they were the first choice then too.
pub fn Career.change_formation(edit self, formation: Formation) {
  claim @world.clubs[our_club].lineup.formation == formation
  claim every id: PlayerId {
    @world.clubs[our_club].lineup.players.has(id)
      == (old @world).clubs[our_club].lineup.players.has(id)
  }

  // No shape's team is lost or gets worse, and the players don't change. So the team that we come
  // back to is no worse, however many shapes were tried in between.
  claim identical(@world.players, old @world.players)
  claim every shape: Formation {
    shape == formation or @team_in(shape) == (old self).team_in(shape)
  }

  claim if (old self).team_in(formation) is some(was) {
    @world.knowledge().is_no_worse(@world.clubs[our_club].lineup, was)
  }

  current = @world.clubs[our_club].lineup
  var players = current.players
  if formation != current.formation {
    if @former_lineups.get(formation) is some(former) and former.has_same_players(current) {
      players = former.players
    }

    @former_lineups[current.formation] = current
  }

  eleven = @world.squad(our_club).filter(id => current.players.has(id))
  proof pigeonhole(current.players, id => id, eleven)
  lineup = @world.knowledge().improve(Lineup { formation, players }, eleven)
  proof pigeonhole(lineup.players, id => id, current.players)
  @world.set_lineup(our_club, lineup)
}

pub fn Career.set_training(edit self, take plan: TrainingPlan) {
  proved require every pair in plan {
    squads.has(@world.players, our_club, pair.low)
      and squads.has(@world.players, our_club, pair.high)
  }

  @world.set_training(our_club, plan)
}

pub fn Career.set_substitutions(edit self, take plan: SubstitutionPlan) {
  proved require every entry in plan {
    squads.has(@world.players, our_club, entry.on)
      and squads.has(@world.players, our_club, entry.off)
  }

  @world.set_substitutions(plan)
}

pub fn Career.set_resting(edit self, take resting: Rests) {
  proved require squads.can_rest(@world.players, our_club, resting)
  proved require resting.is_empty() or not @world.season.is_over()

  @world.set_resting(resting)
}
