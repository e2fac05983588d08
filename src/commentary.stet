// Match reports. All that they say about the play is read from the match's record.
import ./club { club_name }
import ./formation { Slot, keeper_slot }
import ./layout { columns, listed, paragraph }
import ./league { Match }
import ./league_screens { score }
import ./record { Move, Side, Zone }
import ./understanding { Level, Pair }
import ./world { World }

// A match, with the names of those who played in it.
data Broadcast { played: read Match, world: read World }

// Moves are given by their numbers, since who is in a place can change from one to the next.
fn Broadcast.name(self, at: Size, side: Side, slot: Slot) -> Text {
  @world.player(@played.record.player_at(at, side, slot)).surname
}

fn Broadcast.chain(self, at: Size) -> Text {
  @played.record.chain_at(at).map(id => @world.player(id).surname).join(" > ")
}

fn Broadcast.headline(self) -> Text {
  "{club_name(@played.club(:home))} {score(@played)} {club_name(@played.club(:away))}\n"
}

// Varies the wording, but always tells one move the same way.
fn one_of(move: Move, phrases: [Text]) -> Text {
  phrases[(move.minute + move.chain.size) % phrases.size]
}

table place(zone: Zone) -> Str {
  :own_third           => "high up the pitch"
  :midfield            => "in midfield"
  :final_third or :box => "at the back"
}

fn Broadcast.opening(self, at: Size) -> Text {
  move = @played.record.moves[at]
  first = @name(at, move.side, move.chain[0])
  match move.start {
    :kickoff => "{first} kicks off."
    :goal_kick => "{first} takes the goal kick."
    :from_keeper => "{first} rolls it out."
    :won_ball => {
      lost = @played.record.moves[at - 1]
      loser = @name(at - 1, lost.side, lost.chain[lost.chain.size - 1])
      verb = one_of(move, ["cuts out", "reads", "gets a toe to"])
      "{first} {verb} {loser}'s pass {place(lost.reached)}."
    }
  }
}

fn last_pass(move: Move, passer: Str, shooter: Str) -> Text {
  one_of(move, match move.rapport {
    0..=29 => [
      "{passer} hits it hopefully, and it happens to reach {shooter}",
      "{passer} shouts the wrong name, but finds {shooter}",
    ]
    30..=54 => [
      "{passer} looks twice and picks out {shooter}",
      "{passer} waits for a call from {shooter}",
    ]
    55..=74 => [
      "{passer} spots the run of {shooter}",
      "{passer} nods and slides in {shooter}",
      "{passer} knows which foot to find for {shooter}",
    ]
    else => [
      "{passer} doesn't need to look to find {shooter}",
      "{passer} plays the old trick with {shooter}",
      "{passer} passes to nobody, and there is {shooter}",
    ]
  })
}

fn finish(move: Move, keeper: Str) -> Text {
  one_of(move, match (move.ending, move.reached) {
    (:goal, :box) => [
      "tucks it past {keeper}",
      "heads it in",
      "scores off a shin",
      "rounds {keeper} and taps in",
      "thumps it in off the bar",
    ]
    (:goal, _) => ["beats {keeper} from thirty yards", "curls one in from distance"]
    (:saved, _) => ["is denied by {keeper}", "sees {keeper} tip it over"]
    _ => ["puts it in the allotments", "drags it wide", "hits the pavilion roof"]
  })
}

fn Broadcast.describe_shot(self, at: Size) -> Text {
  move = @played.record.moves[at]
  passer = @name(at, move.side, move.chain[move.chain.size - 2])
  shooter = @name(at, move.side, move.chain[move.chain.size - 1])
  keeper = @name(at, move.side.other(), keeper_slot)
  story = "{@opening(at)} {last_pass(move, passer, shooter)}, who {finish(move, keeper)}."
  paragraph(story, "       ") + paragraph(@chain(at), "       ")
}

fn minute_label(move: Move) -> Text { "{move.minute}'".pad_start(5) + "  " }

// The substitutions that were made just before this move.
fn Broadcast.substitutions(self, at: Size) -> Text {
  record = @played.record
  var text = ""
  for made in record.replacements {
    if made.before != at { continue }
    club = club_name(@played.club(record.side_of(made.off)))
    who = "{@world.player(made.on).surname} for {@world.player(made.off).surname}"
    text.add("{minute_label(record.moves[at])}SUB for {club}: {who}\n")
  }

  text
}

// Every goal and substitution, and the longest move that ended in a miss.
fn Broadcast.highlights(self) -> Text {
  moves = @played.record.moves
  best_miss =
    moves.find_max_by(move => if move.ending is :saved | :wide { move.chain.size } else { 0 })
  var text = "", goals = [0, 0]
  for at, move in moves {
    text.add(@substitutions(at))
    club = club_name(@played.club(move.side))
    if move.ending == :goal {
      goals[Int(move.side)] += 1
      text.add("{minute_label(move)}GOAL for {club}, {goals[0]}-{goals[1]}\n{@describe_shot(at)}")
    } else if move.is_shot() and best_miss == at {
      text.add("{minute_label(move)}Chance for {club}\n{@describe_shot(at)}")
    }
  }

  text
}

// The passes that one pair tried in a match.
data Traffic { completed: Size = 0, lost: Size = 0 }

fn Broadcast.traffic(self, side: Side) -> Map<Pair, Traffic> {
  var traffic = Map<Pair, Traffic>()
  record = @played.record
  for at, move in record.moves {
    if move.side != side { continue }
    players = record.chain_at(at)
    for step in 1..players.size {
      traffic.get_or_insert(Pair(players[step - 1], players[step]), Traffic {}).completed += 1
    }

    if move.ending is :cut_out(pass) {
      pair = Pair(players[players.size - 1], record.player_at(at, side, pass.meant_for))
      traffic.get_or_insert(pair, Traffic {}).lost += 1
    }
  }

  traffic
}

fn Broadcast.passing(self, side: Side) -> Text {
  traffic = @traffic(side).entry_list()
  completed = traffic.sum(entry => entry.value.completed)
  tried = completed + traffic.sum(entry => entry.value.lost)
  shots = @played.record.moves.count(move => move.side == side and move.is_shot())
  busiest = traffic
    .sorted_by(entry => -entry.value.completed)
    .first_items(2)
    .map(entry => "{@world.pair_name(entry.key)} ({entry.value.completed})")
  var text =
    "{shots.with_noun("shot")}, {completed} of {tried} passes. Most between {listed(busiest)}."
  if traffic.max_by(entry => 2 * entry.value.lost - entry.value.completed) is some(worst) {
    lost = worst.value.lost
    text.add(" {@world.pair_name(worst.key)} lost {lost} of {lost + worst.value.completed}.")
  }

  paragraph(text, "  {club_name(@played.club(side))}:".pad_end(17))
}

pub fn report(world: World, played: Match) -> Text {
  broadcast = Broadcast { played, world }
  passing = broadcast.passing(:home) + broadcast.passing(:away)
  "{broadcast.headline()}{broadcast.highlights()}\n{passing}"
}

// The whole record, with a line for each move.
pub fn every_move(world: World, played: Match) -> Text {
  broadcast = Broadcast { played, world }
  var text = broadcast.headline()
  for at, move in played.record.moves {
    text.add(broadcast.substitutions(at))
    ending = match move.ending {
      :goal => "GOAL"
      :saved => "saved"
      :wide => "wide"
      :cut_out(pass) => "cut out by {broadcast.name(at, move.side.other(), pass.taken_by)}"
    }

    label = minute_label(move) + club_name(played.club(move.side)).pad_end(15)
    text.add(paragraph("{broadcast.chain(at)}: {ending}", label))
  }

  text
}
