// What a saved world has to satisfy before it's played, besides the claims on its types, which are
// tested as it's read. A checksum shows only that a file wasn't damaged by accident. A world
// that passes has to go on passing as it's played, or the game would write a save that it refuses.
part of world

// Transfers move money between the clubs, so it's their total that's limited.
pub fn World.is_sound(self, largest_count: Size) -> Bool {
  @rolls <= largest_count
    and @clubs.sum(club => club.funds) <= club_count * largest_count
    and @players.all(is_plausible)
    and names.are_unambiguous(@players)
    and names.are_enough(@players, club_count * largest_squad)
    and @season.matches.all(played => @is_sound_match(played))
    and @understanding.pairs().all(pair => @is_sound_bond(pair, largest_count))
    and @has_learned_every_pass()
}

pub fn World.knows(self, id: PlayerId) -> Bool { Int(id) < @players.size }

fn is_plausible(player: Player) -> Bool {
  if player.absence is some(absence) and absence.weeks > absence.excuse.longest_weeks {
    return false
  }

  youth_age <= player.age <= last_playing_age
    and names.is_name(player.first_name)
    and names.is_name(player.surname)
}

fn World.is_sound_match(self, played: Match) -> Bool {
  record = played.record
  record.is_well_formed()
    and (record.home.players + record.away.players).all(id => @knows(id))
    and record.replacements.all(
      made => @knows(made.on) and played.club(record.side_of(made.off)) == our_club
    )
}

fn World.is_sound_bond(self, pair: Pair, largest_count: Size) -> Bool {
  bond = @understanding.bond(pair)
  @knows(pair.high) and bond.passes <= largest_count and bond.sessions <= largest_count
}

// Earlier seasons' records are gone, so a pair may have more passes than these.
fn World.has_learned_every_pass(self) -> Bool {
  var recorded = Map<Pair, Int>()
  for played in @season.matches {
    for pair in played.record.passes() { recorded.increment(pair) }
  }

  recorded.all((pair, passes) => @understanding.bond(pair).passes >= passes)
}
