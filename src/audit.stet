// What a saved career has to satisfy before it's played, besides the claims on its types, which are
// tested as it's read. A checksum shows only that a file wasn't damaged by accident. A career
// that passes has to go on passing as it's played, or the game would write a save that it refuses.
part of career

// Whether a career that was read from a file is fit to be played on.
pub fn Career.is_sound(self) -> Bool {
  if @bid is some(bid) and not is_known(@world, bid.player) { return false }
  is_sound_world(@world, @largest_count())
    and @past_tables.all(table => is_final_table(table))
    and @rival_deals.all(deal => is_known(@world, deal.player))
    and @former_lineups.all(
      (shape, lineup) => lineup.formation == shape
        and lineup.players.all(id => is_known(@world, id))
    )
}

// The most pounds, passes, sessions or rolls that a save may have, which is far short of an
// overflow. It rises with each week and each summer, and faster than any of them can, so a career
// that was edited to start at the limit stays within it.
fn Career.largest_count(self) -> Size {
  steps = (weeks_per_season + 1) * @past_tables.size + @world.season.weeks_played()
  1_000_000_000 + 1_000_000 * steps
}

// Transfers move money between the clubs, so it's their total that's limited.
fn is_sound_world(world: World, largest_count: Size) -> Bool {
  world.rolls <= largest_count
    and world.clubs.sum(club => club.funds) <= club_count * largest_count
    and world.players.all(is_plausible)
    and names.are_unambiguous(world.players)
    and names.are_enough(world.players, club_count * largest_squad)
    and world.season.matches.all(played => is_sound_match(world, played))
    and world.understanding.pairs().all(pair => is_sound_bond(world, pair, largest_count))
    and has_learned_every_pass(world)
}

fn is_known(world: World, id: PlayerId) -> Bool { Int(id) < world.players.size }

fn is_plausible(player: Player) -> Bool {
  if player.absence is some(absence) and absence.weeks > absence.excuse.longest_weeks {
    return false
  }

  youth_age <= player.age <= last_playing_age
    and names.is_name(player.first_name)
    and names.is_name(player.surname)
}

fn is_sound_match(world: World, played: Match) -> Bool {
  record = played.record
  record.is_well_formed()
    and (record.home.players + record.away.players).all(id => is_known(world, id))
    and record.replacements.all(
      made => is_known(world, made.on) and played.club(record.side_of(made.off)) == our_club
    )
}

fn is_sound_bond(world: World, pair: Pair, largest_count: Size) -> Bool {
  bond = world.understanding.bond(pair)
  is_known(world, pair.high) and bond.passes <= largest_count and bond.sessions <= largest_count
}

// Earlier seasons' records are gone, so a pair may have more passes than these.
fn has_learned_every_pass(world: World) -> Bool {
  var recorded = Map<Pair, Int>()
  for played in world.season.matches {
    for pair in played.record.passes() { recorded.increment(pair) }
  }

  recorded.all((pair, passes) => world.understanding.bond(pair).passes >= passes)
}
