// Going to lunch, and who is there when you do.
import random
import /src/clock
import /src/narrator { Epic }
import /src/troupe { Actor }
import /src/typing { expect_refused, paragraphs_after, play, repeated }
import /src/wording

const pies = "(You now have three pies, for making friends.)"
const cook_nods = "You have a second lunch: a chop, with greens. The cook gives you a nod."

const cook_leaves_a_note =
  "You have a second lunch: a chop, with greens. You find it under a plate, with a note."

test "lunch takes you to the inn, and restocks your pies" {
  (game, _) = play(["befriend ostrich", "go to lunch"])
  expect game.epic.world.player.place == :inn
  expect game.epic.world.place_of(:ostrich) == :inn
  expect game.epic.world.player.pies == 3
  expect clock.show(game.epic.world.now) == "12:20"
}

test "each lunch is different, and those who've resigned join you" {
  expect play(["lunch"]).1.contains("leek soup")
  answer = play(repeated("lunch", 7)).1
  expect answer.contains("lunch number 7")
  expect answer.contains("You share the table with the wizard, the naiad and the sword.")
}

test "the day can end partway through a walk to lunch" {
  var game = play(["go tower"]).0
  while game.epic.world.now < clock.closing - 1 { _ = game.respond("wait") }
  _ = game.respond("lunch")
  expect game.is_over()
  expect game.epic.world.player.place == :cave
  expect not game.epic.world.player.deeds.has(:eat)
}

test "a day that ends on the way to lunch has the ballad, and no lunch in it" {
  lines: List<Str> = ["carry ostrich", "befriend ostrich", "go tower"]
  expect_refused(
    lines,
    "perform",
    "Scene II, The Prophecy, is in the wood. You'd have to be there too.",
  )

  ending = paragraphs_after(lines + repeated("nap", 7) + repeated("wait", 4) + ["lunch"])
  expect ending[..2]
    == ["You set off for the inn with the ostrich.", "=== 8:00 Scene IX, The Coronation ==="]
  expect ending.any(paragraph => paragraph.ends_with("And never stopped for lunch."))
}

test "the cook doesn't serve lunch while she's somewhere else" {
  expect paragraphs_after(["go inn", "cast cook as hero", "lunch", "lunch"])[0]
    == "{cook_leaves_a_note} {pies}"

  var game = play(["go inn", "carry cook", "go tower", "drop cook"]).0, lunches = List<Text>()
  for _ in 0..8 { lunches.push(game.respond("lunch").unwrapped()) }
  expect lunches[1].starts_with("{cook_leaves_a_note} You share the table with the wizard. {pies}")
  expect lunches[4].starts_with("For your fifth lunch, you simply fetch the pot. You share")
  expect lunches[6].starts_with("You have lunch number 7. The inn has sent out for more kingdom.")
  expect lunches[7].starts_with("You have lunch number 8. The inn has sent out for more kingdom.")
}

test "the cook serves lunch at the inn, whether or not she's free" {
  meddling = each("look", "carry cook", "befriend cook", "distract cook")
  expect paragraphs_after(["lunch", meddling, "lunch"])[0].starts_with(cook_nods)
}

test "what counts is where the cook is as you sit down, before she comes or goes" {
  leaving = paragraphs_after(["go inn", "cast cook as beast", "lunch", "nap", "nap", "lunch"])
  expect leaving[0].starts_with(cook_nods) and leaving[1].contains("Exit the cook")

  arriving =
    paragraphs_after(["lunch", "cast cook as hero", "nap", "nap", "nap", "nap", "wait", "lunch"])
  expect arriving[0].starts_with(cook_leaves_a_note)
  expect arriving[1].starts_with("Enter") and arriving[1].contains("the cook")
}

// Returns the epic once you have walked to the inn, or none if the day ends first.
fn on_sitting_down(epic: Epic) -> Epic? {
  var later = copy epic
  for place in epic.world.player.place.route(:inn) {
    if later.next_scene() is not none { later.take_turn(:walk(place)) }
  }

  if later.next_scene() is none { none } else { later }
}

test "a meal names only those at the inn as you sit down, and the cook when it's her turn" (
  seed: u32,
) {
  var game = play(["go inn"]).0, rng = random.new(seed)
  errands: [Str] = [
    "cast cook as hero",
    "cast cook as mentor",
    "cast cook as beast",
    "carry cook",
    "drop cook",
    "befriend cook",
    "distract cook",
    "north",
    "wait",
  ]
  while not game.is_over() {
    _ = game.respond(errands[rng.below(errands.size)])
    if game.is_over() or rng.below(3) == 0 { continue }
    world = (on_sitting_down(game.epic) else break).world
    told = wording.paragraphs(game.respond("lunch"))
      .map(paragraph => paragraph.lower_ascii())
      .filter(paragraph => paragraph.contains("three pies"))
    expect told.size == 1

    meal = told[0].cut_text("you share the table").0
    named = Actor.all.filter(actor => meal.contains(actor.title()))
    expect named.filter(actor => world.place_of(actor) != :inn) == []
    number = world.lunches() + 1
    if world.place_of(:cook) is :inn { expect named.has(:cook) == (number is 2 | 5 or number >= 7) }
  }
}
