// Helpers for tests that type lines into the game.
import ./game { Game }
import ./page { Page }
import ./wording

pub const no_blade_is_free: List<Str> = [
  "go inn", "carry baguette", "go pond", "carry sword", "befriend goose", "go wood",
  "carry hedgehog", "go tower", "carry mop",
]

pub const resigned_sword_in_your_arms: List<Str> = [
  "go pond", "cast naiad as lady", "befriend naiad", "nap", "nap", "carry sword",
]

// Returns the game after these lines, and its answer to the last of them.
pub fn play(lines: [Str]) -> (Game, Text) {
  var game = Game(), answer = ""
  for line in lines { answer = game.respond(line).unwrapped() }
  (game, answer)
}

// Returns the answer to the last of these lines.
pub fn answer_to(lines: [Str]) -> Page {
  var game = play(lines[..lines.size - 1]).0
  game.respond(lines[lines.size - 1])
}

// Returns the paragraphs of the answer to the last of these lines.
pub fn paragraphs_after(lines: [Str]) -> List<Text> { wording.paragraphs(answer_to(lines)) }

// Expects the line to get this reply after those before it, and to change nothing.
pub fn expect_refused(setup: List<Str>, line: Str, reply: Str) {
  expect paragraphs_after(setup + [line])[0] == reply
  expect play(setup + [line]).0.epic == play(setup).0.epic
}

pub fn repeated(line: Str, times: Size) -> List<Str> { List.filled(times, line) }
