// The manager's plan for bringing reserves on.
import ./lineup { Lineup }
import ./player { PlayerId }

pub const earliest_minute = 2
pub const latest_minute = 90
pub type Minute = Int where earliest_minute <= it <= latest_minute

// How the score has to stand.
pub type Condition = ahead | behind | settled

// `on` is to replace `off`. They were a reserve and a first choice when this was planned, but may
// not be now.
pub data Substitution { on: PlayerId, off: PlayerId, minute: Minute, condition: Condition? = none }
  where on != off

pub fn Substitution.has(self, player: PlayerId) -> Bool { @on == player or @off == player }

// Whether its minute has come and its condition holds. `lead` is negative for a side that trails.
pub fn Substitution.is_due(self, minute: Size, lead: Int) -> Bool {
  minute >= @minute and match @condition {
    none => true
    some(:ahead) => lead > 0
    some(:behind) => lead < 0
    some(:settled) => lead.abs() >= 2
  }
}

pub const most_substitutions = 3

// The oldest entry comes first, and nobody is in two.
pub type SubstitutionPlan = List<Substitution>
  where it.size <= most_substitutions,
    every a in 0..it.size {
      every b in 0..a { not it[a].has(it[b].on) and not it[a].has(it[b].off) }
    }

// Gives the place of each player who isn't in the squad to their understudy, if that one is in the
// squad and not yet in the lineup.
pub fn place_understudies(plan: SubstitutionPlan, lineup: Lineup, squad: [PlayerId]) -> Lineup {
  claim result.formation == lineup.formation
  claim every slot, id in lineup.players {
    now = result.players[slot]
    now == id
      or (not squad.has(id)
        and squad.has(now)
        and not lineup.players.has(now)
        and any entry in plan { entry.on == now and entry.off == id })
  }

  claim every entry in plan {
    every slot, id in lineup.players {
      if id == entry.off
          and not squad.has(id)
          and squad.has(entry.on)
          and not lineup.players.has(entry.on) {
        result.players[slot] == entry.on
      }
    }
  }

  claim never panics

  var placed = lineup
  for entry in plan {
    slot = lineup.slot_of(entry.off) else continue
    if not squad.has(entry.off) and squad.has(entry.on) and not lineup.players.has(entry.on) {
      placed = placed.placing(entry.on, slot)
    }
  }

  placed
}
