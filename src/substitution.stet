// The manager's plan for bringing reserves on.
import ./player { PlayerId }

pub const earliest_minute = 2
pub const latest_minute = 90
pub type Minute = Int where earliest_minute <= it <= latest_minute

// How the score has to stand.
pub type Condition = ahead | behind | settled

// `on` is to replace `off`. They were a reserve and a first choice when this was planned, but may
// not be now.
pub data Substitution { on: PlayerId, off: PlayerId, minute: Minute, condition: Condition? = none }
  where on != off

pub fn Substitution.has(self, player: PlayerId) -> Bool { @on == player or @off == player }

pub const most_substitutions = 3

// The oldest entry comes first, and nobody is in two.
pub type SubstitutionPlan = List<Substitution>
  where it.size <= most_substitutions,
    every a in 0..it.size {
      every b in 0..a { not it[a].has(it[b].on) and not it[a].has(it[b].off) }
    }
