// The record of a match, which is every move in it. The score is counted from the moves.
import ./formation { Slot }
import ./lineup { Lineup }
import ./player { PlayerId }
import ./understanding { Level, Pair }

pub type Side = home | away

pub fn Side.other(self) -> Side {
  if self == :home { :away } else { :home }
}

// How far up the pitch the side with the ball has got.
pub type Zone = own_third | midfield | final_third | box

pub type Start = kickoff | goal_kick | from_keeper | won_ball

// `meant_for` is a teammate of the passer, and `taken_by` is an opponent.
pub data Interception { meant_for: Slot, taken_by: Slot }

pub type Ending = goal | saved | wide | cut_out(Interception)

// One side's unbroken spell with the ball.
pub data Move {
  minute: Size,
  side: Side,
  start: Start,
  chain: List<Slot>,  // Who had the ball, in order. Each step is a completed pass.
  reached: Zone,
  rapport: Level,  // How well the two in the last pass, completed or not, knew each other that day.
  ending: Ending,
}
  where chain.size >= 1,
    every at in 1..chain.size { chain[at - 1] != chain[at] },
    ending is :cut_out(_) or chain.size >= 2

pub fn Move.is_shot(self) -> Bool { @ending is not :cut_out(_) }

// The players who had the ball in this move, in order.
pub fn Move.players(self, lineup: Lineup) -> List<PlayerId> {
  @chain.map(slot => lineup.players[slot])
}

pub data Record { home: Lineup, away: Lineup, moves: List<Move> }

pub fn Record.lineup(self, side: Side) -> read Lineup {
  if side == :home { @home } else { @away }
}

// Whether a report can be made of it. A save could hold any record at all.
pub fn Record.is_well_formed(self) -> Bool {
  for at, move in @moves {
    if not (1 <= move.minute <= 90) { return false }
    if move.ending is :cut_out(pass) and move.chain.last() == pass.meant_for { return false }
    if move.start == :won_ball and (at == 0 or @moves[at - 1].is_shot()) { return false }
  }

  not @home.players.any(player => @away.players.has(player))
}

pub fn Record.goals(self, side: Side) -> Size {
  @moves.count(move => move.side == side and move.ending == :goal)
}

// No goal is counted without a move by that side in which a teammate passed to the scorer.
pub proof fn goals_come_from_play(record: Record, side: Side) {
  claim record.goals(side)
    == record.moves.count(move => move.side == side and move.ending == :goal and is_set_up(move))
}

spec fn is_set_up(move: Move) -> Bool {
  move.chain.size >= 2 and move.chain[move.chain.size - 2] != move.chain[move.chain.size - 1]
}

// Whether both played in this match, on the same side.
pub spec fn Record.had_together(self, pair: Pair) -> Bool {
  (@home.players.has(pair.low) and @home.players.has(pair.high))
    or (@away.players.has(pair.low) and @away.players.has(pair.high))
}

spec fn passes_in(move: Move, lineup: Lineup) -> [Pair] {
  range_list(1, move.chain.size)
    .map(at => Pair(lineup.players[move.chain[at - 1]], lineup.players[move.chain[at]]))
}

pub spec fn Record.passes_between(self, pair: Pair) -> Int {
  @moves.flat_map(move => passes_in(move, @lineup(move.side))).count(each => each == pair)
}

// The two players of each completed pass.
pub fn Record.passes(self) -> List<Pair> {
  claim result == @moves.flat_map(move => passes_in(move, @lineup(move.side)))
  claim result.size == @moves.sum(move => move.chain.size - 1)
  claim every pair in result { @had_together(pair) }

  var passes = List<Pair>()
  for move in @moves {
    players = @lineup(move.side).players
    for at in 1..move.chain.size {
      passes.push(Pair(players[move.chain[at - 1]], players[move.chain[at]]))
    }
  }

  passes
}
