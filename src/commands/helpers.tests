// What the tests in this folder share. Each of the others gives the orders of one topic, in a known
// league, and reads the answers.
import ../career { Career }
import ../club { our_club }
import ../league { Match }
import ../playing { say }
import ../world { World }

pub fn fresh() -> Career { Career(1) }

// The surname of a founder of league 1. Ours are numbered by their first places, with the bench
// from 11 on.
pub fn name(id: Size) -> Text { World(1).players[id].surname }

pub fn after_orders(seed: Int, lines: [Str]) -> Career {
  var career = Career(seed)
  for line in lines { _ = say(edit career, line) }
  career
}

// Week 2 of league 4, in which Wyatt, Judd and Mensah are absent. Left to itself, the game has
// Wade, Kirk and Adeyemi stand in for them.
pub fn with_three_absent(lines: [Str]) -> Career {
  var career = after_orders(4, ["play"])
  for line in lines { _ = say(edit career, line) }
  career
}

// Five of our sixteen in league 1, with both keepers among them.
pub fn with_five_resting() -> Career {
  after_orders(1, ["rest hayes", "rest ives", "rest yates", "rest hale", "rest pike"])
}

pub fn our_first_match(career: Career) -> Match {
  career.world.season.matches_in(0).first_where(played => played.fixture.has(our_club))
    else panic("we play every week")
}

// The lines of an answer that show a substitution.
pub fn changes_in(answer: Str) -> List<Text> {
  answer.lines().filter(line => line.contains("SUB")).map(line => copy line)
}

// Expects just this answer, which is given without its last newline.
pub fn expect_answer(edit career: Career, line: Str, answer: Str) {
  expect say(edit career, line) == "{answer}\n"
}

// Expects the line to change nothing, and returns its answer on one line.
pub fn ask(career: Career, line: Str) -> Text {
  var after = copy career
  answer = say(edit after, line).replace("\n", " ")
  expect after == career
  answer
}

// Expects the line to be refused with these words, and to change nothing.
pub fn expect_refusal(career: Career, line: Str, reason: Str) {
  answer = ask(career, line)
  expect answer.contains(reason) and not answer.contains("to go ahead")
}

// Expects the line to describe a deal with these words, and not to make it.
pub fn expect_preview(career: Career, line: Str, words: Str) {
  answer = ask(career, line)
  expect answer.starts_with("We can ") and answer.ends_with(" yes` to go ahead. ")
  expect answer.contains(words)
}
