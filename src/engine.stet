// Plays a match, one pass at a time.
import random { Rng }
import ./formation { Slot, keeper_slot, pitch_width, team_size }
import ./lineup { Knowledge, Lineup, pair_strength }
import ./player { Role, Talent }
import ./record {
  Ending, Interception, Move, Record, Replacement, Side, Start, Zone, is_moment_for,
}
import ./substitution { Substitution, SubstitutionPlan }
import ./understanding { Level }

const seconds_per_half = 45 * 60
const home_advantage = 4

// Added to every strength, so that even strangers string some passes together.
const basic_competence = 50

// What play is like in each zone. The numbers are percentages, and `risk` is the odds of losing a
// pass into the zone between equal sides.
table Ground  | risk: Int | ambition: Int | attacker: Role | marker: Role {
  own_third   | 8         | 60            | :defender      | :forward
  midfield    | 22        | 45            | :midfielder    | :midfielder
  final_third | 55        | 40            | :midfielder    | :defender
  box         | 130       | 0             | :forward       | :defender
}

fn ground(zone: Zone) -> Ground { Ground.all[Int(zone)] }

// A teammate to pass to.
data Outlet { slot: Slot, level: Level, strength: Size }

// A player as the match sees them. `cover` is their strength in defense, beside their neighbors.
data Actor { role: Role, across: Int, talent: Talent, outlets: List<Outlet>, cover: Size }

// The eleven who are on the pitch. `bonus` is added to the strength of each of their pairs.
data Team { lineup: Lineup, bonus: Size, actors: List<Actor> }

fn Team.starting(knowledge: Knowledge, lineup: Lineup, bonus: Size) -> Team {
  talents = List.filled_by(team_size, slot => knowledge.talent_at(lineup, slot))
  Team(knowledge, lineup, bonus, talents)
}

fn Team.new(knowledge: Knowledge, lineup: Lineup, bonus: Size, talents: [Talent]) -> Team {
  formation = lineup.formation
  var actors = List<Actor>()
  for slot in 0..team_size {
    talent = talents[slot]
    outlets = formation.neighbors(slot).map(other => {
      level = knowledge.understanding.level(lineup.players[slot], lineup.players[other])
      strength = pair_strength(talent, talents[other], level)
      Outlet { slot: other, level, strength: basic_competence + bonus + strength }
    })

    cover = outlets.sum(outlet => outlet.strength) / outlets.size
    actors.push(Actor {
      role: formation.role(slot),
      across: formation.across(slot),
      talent,
      outlets,
      cover,
    })
  }

  Team { lineup, bonus, actors }
}

pub const minutes_per_fresh_point = 15

// The later an outfield player comes on, the fresher they are than everyone else.
fn with_fresh_legs(talent: Talent, slot: Slot, minute: Size) -> Talent {
  if slot == keeper_slot { talent } else { min(talent + minute / minutes_per_fresh_point, 10) }
}

fn Team.bring_on(edit self, knowledge: Knowledge, entry: Substitution, minute: Size) {
  slot = @lineup.slot_of(entry.off) else panic("only a starter goes off, and only once")
  lineup = @lineup.placing(entry.on, slot)
  var talents = @actors.map(actor => actor.talent)
  talents[slot] = with_fresh_legs(knowledge.talent_at(lineup, slot), slot, minute)
  self = Team(knowledge, lineup, @bonus, talents)
}

// Players look for someone who belongs where the ball is going, and for someone they know.
fn Team.choose_outlet(self, passer: Slot, target: Zone, edit rng: Rng) -> Outlet {
  outlets = @actors[passer].outlets
  weights =
    outlets.map(outlet => F64(pull(@actors[outlet.slot].role, target) * (60 + outlet.level)))
  outlets[rng.weighted(weights) else panic("everyone has a neighbor who can take a pass")]
}

table pull(role: Role, zone: Zone) -> Int {
  :keeper     | :own_third => 20
  :keeper     | _          => 1
  :defender   | :own_third => 40
  :defender   | :midfield  => 14
  :defender   | _          => 2
  :midfielder | :own_third => 10
  :midfielder | :box       => 12
  :midfielder | _          => 40
  :forward    | :own_third => 1
  :forward    | :midfield  => 8
  :forward    | _          => 40
}

// The opponent who contests a pass is usually near where it arrives.
fn Team.choose_marker(self, receiver: Actor, target: Zone, edit rng: Rng) -> Slot {
  line = @lineup.formation.line(ground(target).marker)
  weights = line.map(slot => {
    yards_away = (pitch_width - @actors[slot].across - receiver.across).abs()
    1.0 / F64(5 + yards_away)
  })

  line[rng.weighted(weights) else panic("every line has players")]
}

// The odds of losing a pass grow with the marker's strength, and with numbers around the ball.
fn keeps_ball_chance(strength: Size, cover: Size, risk: Int, extra_markers: Int) -> F64 {
  odds = F64(risk) / 100.0 * (F64(cover) / F64(strength)).pow(1.5) * 1.07.powi(extra_markers)
  1.0 / (1.0 + odds)
}

// A shot is better for being set up by someone who knows the shooter.
fn goal_chance(zone: Zone, shooter: Talent, assist: Level, keeper: Talent) -> F64 {
  base = if zone == :box { 0.18 } else { 0.06 }
  base * F64(40 + 7 * shooter + assist / 2) / F64(60 + 9 * keeper)
}

// Who has the ball, where and how.
data Possession { side: Side, start: Start, holder: Slot, zone: Zone }

fn play_move(attack: Team, defense: Team, from: Possession, minute: Size, edit rng: Rng) -> Move {
  claim result.minute == minute and result.start == from.start

  Possession { side, start, .. } = from
  var chain: List<Slot> = [from.holder], holder = from.holder, zone = from.zone
  loop {
    is_probing = holder != keeper_slot and rng.below(100) < ground(zone).ambition
    target = if is_probing { Zone.all[Int(zone) + 1] } else { zone }
    outlet = attack.choose_outlet(holder, target, edit rng)
    receiver = attack.actors[outlet.slot]
    marker = defense.choose_marker(receiver, target, edit rng)
    extra_markers = defense.lineup.formation.line(ground(target).marker).size
      - attack.lineup.formation.line(ground(target).attacker).size
    risk = if is_probing { ground(target).risk } else { ground(target).risk / 2 }
    chance = keeps_ball_chance(outlet.strength, defense.actors[marker].cover, risk, extra_markers)
    if not rng.chance(chance) {
      ending = Ending.cut_out(Interception { meant_for: outlet.slot, taken_by: marker })
      return Move { minute, side, start, chain, reached: target, rapport: outlet.level, ending }
    }

    holder = outlet.slot
    chain.push(holder)
    zone = zone_on_receiving(receiver.role, target)
    if zone == :box or (zone == :final_third and rng.below(100) < 7) {
      keeper = defense.actors[keeper_slot].talent
      ending = shoot(goal_chance(zone, receiver.talent, outlet.level, keeper), edit rng)
      return Move { minute, side, start, chain, reached: zone, rapport: outlet.level, ending }
    }
  }
}

// A ball that goes back to the defense has lost ground.
table zone_on_receiving(role: Role, target: Zone) -> Zone {
  :keeper   | _            => :own_third
  :defender | :final_third => :midfield
  _         | _            => target
}

fn shoot(chance: F64, edit rng: Rng) -> Ending {
  if rng.chance(chance) { :goal } else if rng.chance(0.5) { :saved } else { :wide }
}

// The last slot is a forward's in every formation.
fn kickoff(side: Side) -> Possession {
  Possession { side, start: :kickoff, holder: team_size - 1, zone: :midfield }
}

fn possession_after(move: Move) -> Possession {
  side = move.side.other()
  match move.ending {
    :goal => kickoff(side)
    :saved => Possession { side, start: :from_keeper, holder: keeper_slot, zone: :own_third }
    :wide => Possession { side, start: :goal_kick, holder: keeper_slot, zone: :own_third }
    :cut_out(pass) => Possession {
      side,
      start: :won_ball,
      holder: pass.taken_by,
      zone: mirror(move.reached),
    }
  }
}

// The same part of the pitch, as the other side sees it.
table mirror(zone: Zone) -> Zone {
  :own_third           => :final_third
  :midfield            => :midfield
  :final_third or :box => :own_third
}

// Whether the entry's minute has come and its condition holds, after these moves.
fn is_due(record: Record, entry: Substitution, minute: Size) -> Bool {
  side = record.side_of(entry.off)
  entry.is_due(minute, record.goals(side) - record.goals(side.other()))
}

// Makes each change in the plan that's due and hasn't been made, before the next move.
fn make_changes(
  edit record: Record,
  edit teams: [Team],
  knowledge: Knowledge,
  plan: SubstitutionPlan,
  minute: Size,
) {
  claim record.home == old record.home and record.away == old record.away
  claim record.moves == old record.moves
  claim every made in old record.replacements { record.replacements.has(made) }
  claim every made in record.replacements {
    (old record).replacements.has(made)
      or (made.before == record.moves.size and any entry in plan {
        entry.on == made.on and entry.off == made.off and is_due(old record, entry, minute)
      })
  }

  claim every entry in plan {
    not is_due(old record, entry, minute) or any made in record.replacements { made.on == entry.on }
  }

  for entry in plan {
    if record.replacements.any(made => made.on == entry.on) { continue }
    if not is_due(record, entry, minute) { continue }
    teams[Int(record.side_of(entry.off))].bring_on(knowledge, entry, minute)

    // allow(slow-guard): a match has three changes at most
    record.replacements.push(Replacement {
      on: entry.on,
      off: entry.off,
      before: record.moves.size,
    })
  }
}

// Each entry in the plan is for one of these starters, and brings on someone who isn't one.
pub fn play_match(
  knowledge: Knowledge,
  home: Lineup,
  away: Lineup,
  plan: SubstitutionPlan,
  edit rng: Rng,
) -> Record {
  claim result.home == home and result.away == away
  claim result.follows(plan)

  var teams = [Team.starting(knowledge, home, home_advantage), Team.starting(knowledge, away, 0)]
  var record = Record { home, away, moves: [] }
  for half, first_side in Side.all {
    invariant record.follows(plan)

    var possession = kickoff(first_side), seconds = 0
    while seconds < seconds_per_half {
      invariant record.follows(plan)

      minute = 1 + (half * seconds_per_half + seconds) / 60
      if possession.start.is_restart() {
        make_changes(edit record, edit teams, knowledge, plan, minute)
      }

      attack = teams[Int(possession.side)]
      defense = teams[Int(possession.side.other())]
      move = play_move(attack, defense, possession, minute, edit rng)
      seconds += 8 * move.chain.size + if move.is_shot() { 40 } else { 10 }
      possession = possession_after(move)
      record.moves.push(move)
    }
  }

  record
}
