// How a line is taken, and the hint that it gets if it could be mistaken.
import /src/clock
import /src/game { Game }
import /src/map { Place }
import /src/typing { answer_to, expect_refused, paragraphs_after, play }

const ballad_reply = "The ballad is sung at the end of the day. PLOT shows the story so far."
const exit_reply = "To leave here, GO somewhere. To end the day and hear the ballad, QUIT."
const walk_hint = "To walk there, say GO PLACE. MAP shows where it is."
const not_in_the_script = "The narrator can't find that in the script. HELP lists what you can do."
const to_whom = "To whom, or what? LOOK shows who's here, and WHO lists everyone."

const say_just_the_name = "The narrator daren't guess. Say CARRY, DROP, BEFRIEND, DISMISS or DISTRACT, and then just the name."

test "a roundabout phrase gets the same answer as the plain one" {
  var game = Game(), plain_game = Game()
  for (line, plain_line) in [
    ("get back on", "ride ostrich"),
    ("ask the squire about the ostrich", "talk squire"),
    ("ostrich?", "look ostrich"),
    ("look at the hero with the squire", "look hero"),
    ("to the north", "north"),
    ("wander off to the lake", "go pond"),
    ("pick the sword up", "carry sword"),
    ("give a pie to the naiad", "befriend naiad"),
    ("heckle the naiad with the sword", "distract naiad"),
    ("send the naiad away", "dismiss naiad"),
    ("put the sword down", "drop sword"),
  ] {
    expect game.respond(line).lines == plain_game.respond(plain_line).lines
  }

  expect clock.show(game.epic.world.now) == "12:50"
}

test "each odd phrase has its own reply, and takes no time" {
  (line, reply): (Str, Str) = each(
    ("go racecourse", "You are already at the racecourse."),
    ("find castle", to_whom),
    ("release", to_whom),
    ("release the narrator", "\"Better heroes than you have tried,\" says the narrator."),
    ("release ostrich and squire", "One at a time, please."),
    ("get off the ostrich", say_just_the_name),
    ("get the squire a pie", say_just_the_name),
    (
      "give the squire the sword",
      "The only gift that anyone wants is a pie. You can DROP anything else.",
    ),
    ("act up", not_in_the_script),
    ("run off the bridge", "Go where? MAP shows the places."),
    ("off the bridge", not_in_the_script),
    (
      "eat the ostrich",
      "The ostrich is a colleague, and protected by the union. Have LUNCH instead.",
    ),
  )
  expect_refused([], line, reply)
}

test "a line that asks for something else isn't taken for a command that looks like it" {
  (setup, line) = each(
    ("go market", "get into the wheelbarrow"),
    ("look", "get the squire a pie"),
    ("carry squire", "put the squire on my head"),
    ("carry squire", "drop the squire at the inn"),
    ("go inn", "feed the baguette to the ducks"),
    ("befriend squire", "send the squire a pie"),
    ("look", "act up"),
    ("look", "to the exit"),
    ("look", "go away, goose"),
    ("look", "back off the bridge"),
  )
  expect play([setup, line]).0.epic == play([setup]).0.epic
}

test "a verb for walking or a direction still walks you there, even as a question" {
  (line, place) = each(
    ("north", Place.bridge),
    ("north?", Place.bridge),
    ("to the north", Place.bridge),
    ("visit market", Place.market),
    ("go crown", Place.castle),
    ("go castle?", Place.castle),
    ("walk to the pub", Place.inn),
    ("run cave", Place.cave),
    ("wander into the forest", Place.wood),
    ("lunch?", Place.inn),
  )
  expect play([line]).0.epic.world.player.place == place
}

test "naming a place gets a hint, and takes no time" {
  expect_refused([], each("castle", "castle?", "to the pub", "racecourse"), walk_hint)
}

test "finding someone says where they are, and takes no time" {
  expect_refused(
    [],
    each("find crown", "Find the crown."),
    "The crown is at the castle. Able to play: the Diadem of Ages.",
  )
  expect_refused([], "find hero", paragraphs_after(["look hero"])[0])
}

test "RELEASE could mean DROP or DISMISS, so it gets a hint and changes nothing" {
  held: List<Str> = ["go pond", "befriend goose", "carry goose"]
  expect_refused(
    held[..each(3, 2, 1, 0)],
    each("release goose", "Release the goose!"),
    say_just_the_name,
  )
}

test "asking for the ballad or the exit gets a hint, and changes nothing" {
  (setup, status) = each(
    ("look", "[11:30, at the racecourse. Scene I is here at 12:00.]"),
    ("carry ostrich", "[11:40, at the racecourse. Scene I is here at 12:00.]"),
    ("go cave", "[11:50, in the cave. Scene I is at the racecourse at 12:00.]"),
  )
  (line, reply) = each(
    ("Ballad?", ballad_reply),
    ("the ballad", ballad_reply),
    ("exit", exit_reply),
    ("EXIT!", exit_reply),
    ("q", exit_reply),
  )
  expect play([setup, line]).0.epic == play([setup]).0.epic
  expect answer_to([setup, line]).lines == [reply, "", status]
}

test "no word but QUIT ends the day, however it's dressed" {
  letters = "abcdefghijklmnopqrstuvwxyz".char_list().map(letter => "{letter}")
  endings = "quit ballad exit bye end stop leave done credits sing finish".words()
  for word in letters + endings.map(ending => "{ending}") {
    for line in [copy word, "{word.upper_ascii()}?", "the {word}", "\"Please, {word}!\""] {
      expect (line, play([line]).0.is_over()) == (line, word == "quit")
    }
  }
}
