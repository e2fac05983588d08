// Players and teams for the tests of several modules.
import ./formation { Formation }
import ./lineup { Lineup }
import ./player { Player, PlayerId, Role, Talent }
import ./understanding { Understanding }

pub fn sample_player(role: Role, talent: Talent) -> Player {
  Player { first_name: "Sam", surname: "Ash", role, talent, age: 25 }
}

pub fn ids(from: Size, to: Size) -> List<PlayerId> {
  List.filled_by(to - from, index => PlayerId(from + index))
}

// Adds eleven equally talented players to the list, and lines them up in their own roles.
pub fn add_team(edit players: List<Player>, formation: Formation, talent: Talent) -> Lineup {
  for slot in 0..11 { players.push(sample_player(formation.role(slot), talent)) }
  Lineup { formation, players: ids(players.size - 11, players.size) }
}

// Has each pair of neighbors exchange this many passes.
pub fn acquaint(edit understanding: Understanding, lineup: Lineup, passes: Size) {
  for pair in lineup.pairs() { understanding.add_passes(List.filled(passes, pair)) }
}
