// Who plays in a club's next match: its first choice, the stand-ins, and those who may come on.
part of world

pub fn World.is_resting(self, id: PlayerId) -> Bool { @clubs[our_club].resting.has(id) }

pub fn World.can_play_for(self, id: PlayerId, club: ClubId) -> Bool {
  claim if result {
    @players[Int(id)].club == club
      and @players[Int(id)].absence is none
      and not @clubs[our_club].resting.has(id)
  }

  @is_fit_at(id, club) and not @is_resting(id)
}

pub fn World.available(self, club: ClubId) -> List<PlayerId> {
  claim result.size == squads.fit_count(@players, club) - @clubs[club].resting.size
  claim result.all_distinct(id => id)
  claim every id: PlayerId { result.has(id) == @can_play_for(id, club) }

  squad = @squad(club)
  proof each_rest_is_counted_once(squad, @clubs[club].resting)
  proof fit_players_play_or_rest(self, club, squad)
  squad.filter(id => @can_play_for(id, club))
}

proof fn each_rest_is_counted_once(squad: [PlayerId], resting: [PlayerId]) {
  require squad.all_distinct(id => id), resting.all_distinct(id => id)
  require every id in resting { squad.has(id) }
  claim squad.count(id => resting.has(id)) == resting.size

  left_out = squad.filter(id => resting.has(id))
  pigeonhole(left_out, id => id, resting)
  pigeonhole(resting, id => id, left_out)
}

proof fn fit_players_play_or_rest(world: World, club: ClubId, ids: [PlayerId]) {
  require every id in ids { squads.has(world.players, club, id) }
  claim ids.count(id => world.players[Int(id)].absence is none)
    == ids.count(id => world.can_play_for(id, club))
      + ids.count(id => world.clubs[club].resting.has(id))

  if ids.size > 0 { fit_players_play_or_rest(world, club, ids[..ids.size - 1]) }
}

// Whether the club could field eleven in its next match without this player.
pub fn World.can_spare(self, id: PlayerId, club: ClubId) -> Bool {
  not @can_play_for(id, club) or @available(club).size > team_size
}

// The eleven who would start today: the first choice, with stand-ins for any who are absent or
// resting.
pub fn World.team_sheet(self, club: ClubId) -> Lineup {
  claim every id in result.players { @can_play_for(id, club) }
  claim never panics

  // Whoever was picked plays in that place, unless they're absent or resting.
  claim result.formation == @clubs[club].lineup.formation
  claim every slot, id in @clubs[club].lineup.players {
    if @players[Int(id)].absence is none and not @clubs[club].resting.has(id) {
      result.players[slot] == id
    }
  }

  // An understudy stands in, if they can play and are outside the first choice.
  claim every entry in @clubs[club].substitutions {
    every slot, id in @clubs[club].lineup.players {
      if id == entry.off
          and not @can_play_for(id, club)
          and @can_play_for(entry.on, club)
          and not @clubs[club].lineup.players.has(entry.on) {
        result.players[slot] == entry.on
      }
    }
  }

  // Any other stand-in is of the right kind for that place, if any such player is free.
  claim every slot, id in @clubs[club].lineup.players {
    (@players[Int(id)].absence is none and not @clubs[club].resting.has(id))
      or is_understudy(@clubs[club], result.players[slot], id)
      or @knowledge().is_well_filled(result, slot, @available(club))
  }

  plans = @clubs[club]
  fit = @available(club)
  @knowledge().fill_gaps(place_understudies(plans.substitutions, plans.lineup, fit), fit)
}

pub data StandIn { reserve: PlayerId, missing: PlayerId }

// Who would start today in place of each absent or resting first choice, from the keeper forward.
pub fn World.stand_ins(self, club: ClubId) -> List<StandIn> {
  sheet = @team_sheet(club)
  var stand_ins = List<StandIn>()
  for slot, id in @clubs[club].lineup.players {
    if sheet.players[slot] != id {
      stand_ins.push(StandIn { reserve: sheet.players[slot], missing: id })
    }
  }

  stand_ins
}

// Every club's team sheet, indexed by ClubId.
pub fn World.team_sheets(self) -> List<Lineup> {
  List.filled_by(club_count, club => @team_sheet(club))
}

// Whether an entry of our plan can be carried out in a match that this team starts.
pub fn World.can_substitute(self, entry: Substitution, sheet: Lineup) -> Bool {
  sheet.players.has(entry.off)
    and @can_play_for(entry.on, our_club)
    and not sheet.players.has(entry.on)
}

// The entries of our plan that are in force for this fixture, if we start with this team.
pub fn World.plan_for(self, fixture: Fixture, sheet: Lineup) -> SubstitutionPlan {
  claim every entry: Substitution {
    result.has(entry)
      == (@clubs[our_club].substitutions.has(entry)
        and (fixture.home == our_club or fixture.away == our_club)
        and sheet.players.has(entry.off)
        and not sheet.players.has(entry.on)
        and @players[Int(entry.on)].absence is none
        and not @clubs[our_club].resting.has(entry.on))
  }

  @clubs[our_club].substitutions.filter(
    entry => fixture.has(our_club) and @can_substitute(entry, sheet)
  )
}
