// Reads the numbers and names in a command.
import ./club { ClubId, club_count, club_name, our_club }
import ./layout { listed }
import ./player { PlayerId }
import ./world { World }

// Why an order can't be carried out.
pub data Refusal { reason: Text }

pub fn refuse(take reason: Text) -> Refusal { Refusal { reason } }

// Reads an optional operand that counts from 1.
pub fn number(operands: [Text], what: Str, highest: Size) -> Size? {
  number_between(try operands.first(), what, 1, highest)
}

pub fn number_between(word: Str, what: Str, lowest: Size, highest: Size) -> Size {
  if word.to_int() is some(number) and lowest <= number <= highest { return number }
  fail refuse("The {what} must be a number from {lowest} to {highest}.")
}

// A club is named by the start of its name, and is ours if there's none.
pub fn chosen_club(words: [Text]) -> ClubId {
  if words.is_empty() { return our_club }
  name = words.join(" ")
  for club in 0..club_count {
    if club_name(club).lower_ascii().starts_with(name) { return club }
  }

  fail refuse("There's no club called `{name}`. The `table` lists them.")
}

// A player is named by the start of their surname. If that fits several, it means one of ours,
// or with `prefers_ours: false` one of the others.
pub fn chosen_player(world: World, name: Str, prefers_ours: Bool = true) -> (PlayerId, ClubId) {
  var found = List<(PlayerId, ClubId)>()
  for club in 0..club_count {
    for id in world.squad(club) {
      if world.player(id).surname.lower_ascii().starts_with(name) { found.push((id, club)) }
    }
  }

  preferred = found.filter(((_, club)) => (club == our_club) == prefers_ours)
  if not preferred.is_empty() { found = preferred }
  if found.is_empty() {
    fail refuse("Nobody in the league is called `{name}`. Use a surname.")
  }

  if found.size == 1 { return found[0] }
  fail refuse("`{name}` fits {listed(found.map(((id, _)) => world.player(id).surname))}.")
}

pub fn our_player(world: World, name: Str) -> PlayerId {
  (id, club) = chosen_player(world, name)
  player = world.player(id)
  if player.club != our_club { fail refuse("{player.surname} plays for {club_name(club)}.") }
  id
}
