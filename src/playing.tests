// Plays the game as a manager would, for the tests of several modules.
import random { Rng }
import ./career { Career }
import ./club { ClubId }
import ./commands
import ./player { PlayerId }
import ./world { World }

// Gives an order, and returns its answer. Every answer is expected to fit a terminal of 80 columns.
pub fn say(edit career: Career, line: Str) -> Text {
  :show(text) = commands.respond(edit career, line) else panic("nobody said to quit")
  expect text.lines().all(each => each.char_count() <= 80)
  text
}

// The text on one line, with one space between its words.
pub fn single_spaced(text: Str) -> Text { text.words().list().join(" ") }

// As `say`, for a test that doesn't care how the answer is wrapped or lined up.
pub fn flowing(edit career: Career, line: Str) -> Text { single_spaced(say(edit career, line)) }

pub fn any_player_at(world: World, club: ClubId, edit rng: Rng) -> PlayerId {
  squad = world.squad(club)
  squad[rng.below(squad.size)]
}

pub fn any_surname_at(world: World, club: ClubId, edit rng: Rng) -> Text {
  world.player(any_player_at(world, club, edit rng)).surname
}
