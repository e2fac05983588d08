// The record of a match, which is every move in it. The score is counted from the moves.
import ./formation { Slot }
import ./lineup { Lineup }
import ./player { PlayerId }
import ./substitution { Substitution, most_substitutions }
import ./understanding { Level, Pair }

pub type Side = home | away

pub fn Side.other(self) -> Side {
  if self == :home { :away } else { :home }
}

// How far up the pitch the side with the ball has got.
pub type Zone = own_third | midfield | final_third | box

pub type Start = kickoff | goal_kick | from_keeper | won_ball

// Whether play has stopped, so that a substitute can come on.
pub fn Start.is_restart(self) -> Bool { self is :kickoff | :goal_kick }

// `meant_for` is a teammate of the passer, and `taken_by` is an opponent.
pub data Interception { meant_for: Slot, taken_by: Slot }

pub type Ending = goal | saved | wide | cut_out(Interception)

// One side's unbroken spell with the ball.
pub data Move {
  minute: Size,
  side: Side,
  start: Start,
  chain: List<Slot>,  // Who had the ball, in order. Each step is a completed pass.
  reached: Zone,
  rapport: Level,  // How well the two in the last pass, completed or not, knew each other that day.
  ending: Ending,
}
  where chain.size >= 1,
    every at in 1..chain.size { chain[at - 1] != chain[at] },
    ending is :cut_out(_) or chain.size >= 2

pub fn Move.is_shot(self) -> Bool { @ending is not :cut_out(_) }

// A substitution that was made. `before` is the number, from 0, of the first move that `on` played.
pub data Replacement { on: PlayerId, off: PlayerId, before: Size }

// `home` and `away` are the teams that started. Each replacement brings on a player who is new to
// the match, for a starter who is still in it.
pub data Record {
  home: Lineup,
  away: Lineup,
  moves: List<Move>,
  replacements: List<Replacement> = [],
}
  where replacements.size <= most_substitutions,
    every made in replacements {
      not home.players.has(made.on)
        and not away.players.has(made.on)
        and (home.players.has(made.off) or away.players.has(made.off))
    },
    every a in 0..replacements.size {
      every b in 0..a {
        replacements[a].on != replacements[b].on and replacements[a].off != replacements[b].off
      }
    }

pub fn Record.lineup(self, side: Side) -> read Lineup {
  if side == :home { @home } else { @away }
}

pub fn Record.side_of(self, starter: PlayerId) -> Side {
  claim if @home.players.has(starter) or @away.players.has(starter) {
    @lineup(result).players.has(starter)
  }

  if @home.players.has(starter) { :home } else { :away }
}

// Who was in this place during the move numbered `at`.
pub fn Record.player_at(self, at: Size, side: Side, slot: Slot) -> PlayerId {
  claim @is_on_pitch(at, side, result)
  claim never panics

  starter = @lineup(side).players[slot]
  made =
    @replacements.first_where(each => each.off == starter and each.before <= at) else return starter
  made.on
}

// The players who had the ball in the move numbered `at`, in order.
pub fn Record.chain_at(self, at: Size) -> List<PlayerId> {
  move = @moves[at]
  move.chain.map(slot => @player_at(at, move.side, slot))
}

// Whether a report can be made of it. A save could hold any record at all.
pub fn Record.is_well_formed(self) -> Bool {
  for at, move in @moves {
    if not (1 <= move.minute <= 90) { return false }
    if move.ending is :cut_out(pass) and move.chain.last() == pass.meant_for { return false }
    if move.start == :won_ball and (at == 0 or @moves[at - 1].is_shot()) { return false }
  }

  @replacements.all(made => @moves.get(made.before) is some(move) and move.start.is_restart())
    and not @home.players.any(player => @away.players.has(player))
}

pub fn Record.goals(self, side: Side) -> Size {
  @moves.count(move => move.side == side and move.ending == :goal)
}

// No goal is counted without a move by that side in which a teammate passed to the scorer.
pub proof fn goals_come_from_play(record: Record, side: Side) {
  claim record.goals(side)
    == record.moves.count(move => move.side == side and move.ending == :goal and is_set_up(move))
}

spec fn is_set_up(move: Move) -> Bool {
  move.chain.size >= 2 and move.chain[move.chain.size - 2] != move.chain[move.chain.size - 1]
}

// Whether the player was one of this side's eleven during the move numbered `at`. This is stated
// apart from the code that finds who was in a place.
pub spec fn Record.is_on_pitch(self, at: Int, side: Side, player: PlayerId) -> Bool {
  starters = @lineup(side).players
  if starters.has(player) {
    not any made in @replacements { made.off == player and made.before <= at }
  } else {
    any made in @replacements {
      made.on == player and made.before <= at and starters.has(made.off)
    }
  }
}

// Nobody is in two places at once, so a side always has eleven.
pub proof fn places_have_different_players(record: Record, at: Size, side: Side, a: Slot, b: Slot) {
  require a != b
  claim record.player_at(at, side, a) != record.player_at(at, side, b)
}

// Whoever has left the pitch stays off it.
pub proof fn nobody_comes_back(
  record: Record,
  side: Side,
  player: PlayerId,
  earlier: Int,
  now: Int,
  later: Int,
) {
  require earlier <= now <= later
  require record.is_on_pitch(earlier, side, player), not record.is_on_pitch(now, side, player)
  claim not record.is_on_pitch(later, side, player)
}

// Whether the player started this match or came on, for either side.
pub spec fn Record.involves(self, player: PlayerId) -> Bool {
  @home.players.has(player)
    or @away.players.has(player)
    or any made in @replacements { made.on == player }
}

// Whether both were on the pitch at once in this match, on the same side.
pub spec fn Record.had_together(self, pair: Pair) -> Bool {
  any at, move in @moves {
    @is_on_pitch(at, move.side, pair.low) and @is_on_pitch(at, move.side, pair.high)
  }
}

spec fn Record.passes_in(self, at: Int) -> [Pair] {
  move = @moves[at]
  range_list(1, move.chain.size).map(
    step => Pair(
      @player_at(at, move.side, move.chain[step - 1]),
      @player_at(at, move.side, move.chain[step]),
    )
  )
}

pub spec fn Record.passes_between(self, pair: Pair) -> Int {
  range_list(0, @moves.size).flat_map(at => @passes_in(at)).count(each => each == pair)
}

// The two players of each completed pass.
pub fn Record.passes(self) -> List<Pair> {
  claim result == range_list(0, @moves.size).flat_map(at => @passes_in(at))
  claim result.size == @moves.sum(move => move.chain.size - 1)
  claim every pair in result { @had_together(pair) }

  var passes = List<Pair>()
  for at, move in @moves {
    invariant passes == range_list(0, at).flat_map(done => @passes_in(done))

    spec earlier = passes
    for step in 1..move.chain.size {
      invariant passes == earlier + @passes_in(at)[..step - 1]

      passer = @player_at(at, move.side, move.chain[step - 1])
      passes.push(Pair(passer, @player_at(at, move.side, move.chain[step])))
    }
  }

  passes
}

// Whether this entry calls for a change before the move numbered `at`, unless it's been made. This
// is stated apart from the code that makes it.
pub spec fn is_moment_for(entry: Substitution, side: Side, moves: [Move], at: Int) -> Bool {
  move = moves.get(at) else return false
  ours = moves[..at].count(each => each.side == side and each.ending == :goal)
  theirs = moves[..at].count(each => each.side == side.other() and each.ending == :goal)
  (move.start == :kickoff or move.start == :goal_kick)
    and move.minute >= entry.minute
    and match entry.condition {
      none => true
      some(:ahead) => ours > theirs
      some(:behind) => ours < theirs
      some(:settled) => ours >= theirs + 2 or theirs >= ours + 2
    }
}

// Whether the changes are just the plan's, each made at the first moment for it, if one came.
pub spec fn Record.follows(self, plan: [Substitution]) -> Bool {
  (every made in @replacements {
    any entry in plan {
      entry.on == made.on
        and entry.off == made.off
        and is_moment_for(entry, @side_of(entry.off), @moves, made.before)
    }
  })
    and every entry in plan {
      every at in 0..@moves.size {
        not is_moment_for(entry, @side_of(entry.off), @moves, at)
          or any made in @replacements { made.on == entry.on and made.before <= at }
      }
    }
}
