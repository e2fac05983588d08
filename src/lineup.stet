// Eleven different players in a formation, and how strong they are together.
import ./formation { Formation, Slot, team_size, keeper_slot }
import ./player { Player, PlayerId, Talent }
import ./understanding { Level, Pair, Understanding }

pub data Lineup { formation: Formation, players: List<PlayerId> }
  where players.size == team_size,
    every a in 0..team_size {
      every b in 0..a { players[a] != players[b] }
    }

pub fn Lineup.slot_of(self, player: PlayerId) -> Slot? { try @players.find(player) }

// Whether the two have the same eleven, in whatever places.
pub fn Lineup.has_same_players(self, other: Lineup) -> Bool {
  @players.all(id => other.players.has(id)) and other.players.all(id => @players.has(id))
}

// Puts the player in this slot. One who is already in the team changes places with its holder.
pub fn Lineup.placing(self, player: PlayerId, slot: Slot) -> Lineup {
  claim result.players[slot] == player
  claim every each in result.players { each == player or @players.has(each) }

  var players = copy @players
  if @slot_of(player) is some(other) { players.swap(slot, other) } else { players[slot] = player }
  Lineup { formation: @formation, players }
}

// The pairs who stand near enough to pass to each other.
pub fn Lineup.pairs(self) -> List<Pair> {
  @formation.links().map(link => Pair(@players[link.from], @players[link.to]))
}

// What one point of one player's talent is worth to a pair, in points of understanding.
const talent_weight = 4

// How well two players work together, with the ball or without it.
pub fn pair_strength(first: Talent, second: Talent, level: Level) -> Size {
  talent_weight * (first + second) + level
}

// The two worst players there could be, once they know each other well, are a stronger pair than
// any two strangers. That says nothing of shooting and saving, where talent counts again.
pub proof fn understanding_beats_talent(first: Talent, second: Talent, level: Level) {
  require level >= 75
  claim pair_strength(1, 1, level) > pair_strength(first, second, 0)
}

// What is known about every player and every pair. `players` is indexed by PlayerId.
pub data Knowledge { players: [Player], understanding: read Understanding }

pub spec fn Knowledge.knows(self, ids: [PlayerId]) -> Bool {
  every id in ids { Int(id) < @players.size }
}

pub fn Knowledge.talent_at(self, lineup: Lineup, slot: Slot) -> Talent {
  @players[Int(lineup.players[slot])].talent_as(lineup.formation.role(slot))
}

// A lineup's average pair strength, in the part that comes from talent and the part that doesn't.
pub data Rating { talent: F64, understanding: F64 }

pub fn Rating.total(self) -> F64 { @talent + @understanding }

pub fn Knowledge.rate(self, lineup: Lineup) -> Rating {
  links = lineup.formation.links()
  var talent = 0, understanding = 0
  for link in links {
    talent += pair_strength(@talent_at(lineup, link.from), @talent_at(lineup, link.to), 0)
    understanding += @understanding.level(lineup.players[link.from], lineup.players[link.to])
  }

  Rating {
    talent: F64(talent) / F64(links.size),
    understanding: F64(understanding) / F64(links.size),
  }
}

// How far the rating would fall if a stranger of equal talent took this slot.
pub fn Knowledge.hole(self, lineup: Lineup, slot: Slot) -> F64 {
  lost = lineup.formation.neighbors(slot)
    .sum(other => @understanding.level(lineup.players[slot], lineup.players[other]))
  F64(lost) / F64(lineup.formation.links().size)
}

// Keepers belong in goal, and nobody else does.
pub spec fn Knowledge.suits(self, player: PlayerId, slot: Int) -> Bool {
  (@players[Int(player)].role == :keeper) == (slot == 0)
}

// Whether this slot has the right kind of player, or else nobody of that kind is left out.
pub spec fn Knowledge.is_well_filled(self, lineup: Lineup, slot: Int, squad: [PlayerId]) -> Bool {
  @suits(lineup.players[slot], slot)
    or every player in squad { lineup.players.has(player) or not @suits(player, slot) }
}

// Picks the player from outside the lineup who does best in this slot, as a stand-in or a
// successor.
pub fn Knowledge.best_for(self, lineup: Lineup, slot: Slot, squad: [PlayerId]) -> PlayerId? {
  proved require @knows(lineup.players) and @knows(squad)
  claim if result is some(player) { squad.has(player) and not lineup.players.has(player) }
  claim if result is none {
    every player in squad { lineup.players.has(player) }
  }

  claim if result is some(chosen) and not @suits(chosen, slot) {
    every player in squad { lineup.players.has(player) or not @suits(player, slot) }
  }

  claim never panics

  prove every player in squad {
    lineup.players.has(player)
      or @misplaced(lineup.placing(player, slot))
        == @misplaced(lineup) + Int(@suits(lineup.players[slot], slot)) - Int(@suits(player, slot))
  }

  squad
    .filter(player => not lineup.players.has(player))
    .max_by(player => @merit(lineup.placing(player, slot)))
}

pub spec fn has_eleven(squad: [PlayerId]) -> Bool {
  squad.size >= 11 and squad.all_distinct(id => id)
}

// If someone in the team isn't in the squad, someone in the squad is free to take their place.
proof fn someone_is_free(lineup: Lineup, slot: Slot, squad: [PlayerId]) {
  require has_eleven(squad), not squad.has(lineup.players[slot])
  claim any player in squad { not lineup.players.has(player) }

  if every player in squad { lineup.players.has(player) } {
    pigeonhole(squad, id => id, lineup.players)
  }
}

// Fills the place of each player who isn't in the squad, and leaves the others where they are.
pub fn Knowledge.fill_gaps(self, take lineup: Lineup, squad: [PlayerId]) -> Lineup {
  proved require has_eleven(squad) and @knows(lineup.players) and @knows(squad)
  claim every player in result.players { squad.has(player) }
  claim result.formation == old lineup.formation
  claim every slot, player in old lineup.players {
    if squad.has(player) { result.players[slot] == player }
  }

  claim every slot, player in old lineup.players {
    squad.has(player) or @is_well_filled(result, slot, squad)
  }

  claim never panics

  var filled = lineup
  for slot in 0..team_size {
    if squad.has(filled.players[slot]) { continue }
    proof someone_is_free(filled, slot, squad)
    chosen = @best_for(filled, slot, squad) else panic("a squad has at least eleven players")
    filled = filled.placing(chosen, slot)
  }

  filled
}

// Whether the player suits a slot whose holder doesn't, and is free to take it.
spec fn Knowledge.would_mend(self, lineup: Lineup, player: PlayerId, slot: Int) -> Bool {
  @suits(player, slot)
    and not @suits(lineup.players[slot], slot)
    and (slot == keeper_slot or not lineup.players.has(player))
}

// Whether the team is at least as good as the other, by the measure that a selector goes by.
pub spec fn Knowledge.is_no_worse(self, team: Lineup, other: Lineup) -> Bool {
  @knows(team.players) and @knows(other.players) and @merit(team) >= @merit(other)
}

// Makes one change after another, for as long as a change helps.
pub fn Knowledge.improve(self, lineup: Lineup, squad: [PlayerId]) -> Lineup {
  proved require has_eleven(squad) and @knows(lineup.players) and @knows(squad)
  claim every player in result.players { squad.has(player) }
  claim every slot in 0..team_size { @is_well_filled(result, slot, squad) }
  claim result.formation == lineup.formation
  claim if every player in lineup.players { squad.has(player) } { @is_no_worse(result, lineup) }

  // A keeper who was playing elsewhere is free to go in goal too.
  claim if any player in squad { @suits(player, keeper_slot) } {
    @suits(result.players[keeper_slot], keeper_slot)
  }

  var best = @fill_gaps(lineup, squad), best_merit = @merit(best)
  spec first = best
  prove if every player in lineup.players { squad.has(player) } { first == lineup }
  loop {
    invariant best_merit == @merit(best)
      and best_merit >= @merit(first)
      and best.formation == lineup.formation

    merit_before = best_merit
    for slot in 0..team_size {
      for at, player in squad {
        invariant best_merit == @merit(best)
          and best_merit >= @merit(first)
          and best.formation == lineup.formation
        invariant best_merit.0 == -@misplaced(best) and not best_merit.1.is_nan()
        invariant best_merit >= merit_before

        // A change that mends a slot always helps, so a pass that changes nothing has met none.
        invariant best_merit > merit_before or every done in 0..slot {
          every each in squad { not @would_mend(best, each, done) }
        }

        invariant best_merit > merit_before
          or every tried in squad[..at] { not @would_mend(best, tried, slot) }

        candidate = best.placing(player, slot)
        merit = @merit(candidate)
        if merit > best_merit {
          best = candidate
          best_merit = merit
        }
      }
    }

    if best_merit <= merit_before { return best }
  }
}

// What a selector goes by. The team with fewer misplaced players is the better. Between those that
// are level, it's the rating, and the talent for shooting and saving that the rating leaves out.
fn Knowledge.merit(self, lineup: Lineup) -> (Int, F64) {
  proved require @knows(lineup.players)
  claim result.0 == -@misplaced(lineup) and not result.1.is_nan()

  finishing = lineup.formation.line(:forward).sum(slot => @talent_at(lineup, slot))
  ability = @rate(lineup).total() + F64(@talent_at(lineup, keeper_slot)) + 0.3 * F64(finishing)
  (-@misplaced(lineup), ability)
}

// Counts the keepers who aren't in goal, and any outfield player who is.
fn Knowledge.misplaced(self, lineup: Lineup) -> Int {
  proved require @knows(lineup.players)
  claim never panics

  keepers = lineup.players.count(id => @players[Int(id)].role == :keeper)
  if @players[Int(lineup.players[keeper_slot])].role == :keeper { keepers - 1 } else { keepers + 1 }
}
