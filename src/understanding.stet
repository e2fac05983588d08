// What each pair of players has learned about each other. This module alone can change it, and
// offers just two ways: completed passes and training sessions.
import bytes { Bytes }
import ./player { PlayerId }

// Two different players, in a fixed order so that a pair has only one spelling.
pub data Pair { low: PlayerId, high: PlayerId } where low < high

pub fn Pair.new(a: PlayerId, b: PlayerId) -> Pair {
  require a != b
  claim (result.low == a and result.high == b) or (result.low == b and result.high == a)

  if a < b { Pair { low: a, high: b } } else { Pair { low: b, high: a } }
}

pub fn Pair.has(self, player: PlayerId) -> Bool { @low == player or @high == player }

// All that a pair has done together.
pub data Bond { passes: Size = 0, sessions: Size = 0 }

pub const passes_per_session = 12

// The number of passes that takes a pair halfway to perfect understanding.
const halfway = 100

// Understanding as the manager sees it and the match uses it.
pub type Level = Int where 0 <= it <= 99

// It rises quickly at first, and then more and more slowly.
pub fn Bond.level(self) -> Level {
  claim result == 100 * (@passes + 12 * @sessions) / (@passes + 12 * @sessions + 100)
  claim never panics

  // Working from what the pair lacks avoids a product that could overflow.
  practice = @passes + passes_per_session * @sessions
  100 - (100 * halfway).ceil_div(practice + halfway)
}

pub proof fn practice_never_hurts(before: Bond, after: Bond) {
  require before.passes <= after.passes, before.sessions <= after.sessions
  claim before.level() <= after.level()
}

pub type Understanding { bonds: Map<Pair, Bond> = Map() }

pub Understanding is Bytes

pub fn Understanding.new() -> Understanding {
  claim every pair: Pair { result.bond(pair) == Bond {} }

  Understanding {}
}

pub fn Understanding.bond(self, pair: Pair) -> Bond { @bonds.get(pair) else Bond {} }

pub fn Understanding.level(self, a: PlayerId, b: PlayerId) -> Level { @bond(Pair(a, b)).level() }

// Every pair that has passed or trained together.
pub fn Understanding.pairs(self) -> List<Pair> { @bonds.keys() }

pub fn Understanding.add_passes(edit self, passes: [Pair]) {
  claim every pair: Pair {
    @bond(pair).passes == (old self).bond(pair).passes + passes.count(each => each == pair)
      and @bond(pair).sessions == (old self).bond(pair).sessions
  }

  for pair in passes { @bonds.get_or_insert(pair, Bond {}).passes += 1 }
}

pub fn Understanding.add_sessions(edit self, sessions: [Pair]) {
  claim every pair: Pair {
    @bond(pair).sessions == (old self).bond(pair).sessions + sessions.count(each => each == pair)
      and @bond(pair).passes == (old self).bond(pair).passes
  }

  for pair in sessions { @bonds.get_or_insert(pair, Bond {}).sessions += 1 }
}
