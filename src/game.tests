// Walking, meddling, performing and quitting, and then whole days of typing at random. Each other
// topic has a file in game/.
import random
import ./map { Direction }
import ./plot { Part, Scene }
import ./typing { expect_refused, play, repeated }

test "looking, confusion and refusals take no time" {
  line = each(
    "look",
    "map",
    "plot",
    "who",
    "i",
    "help",
    "x goat",
    "look hero",
    "talk squire",
    "xyzzy",
    "carry narrator",
    "get back on",
    "south",
    "take dragon",
    "go racecourse",
  )
  expect play([line]).0.epic == Epic()
}

test "a long walk takes a turn for each road" {
  (game, answer) = play(["go tower"])
  expect clock.show(game.epic.world.now) == "12:00"
  expect answer.contains("You are at the tower.")
}

test "the actors have their own ways of being meddled with" {
  expect play(["talk to squire"]).1.contains("I know all your lines")
  expect play(["talk to dragon"]).1.contains("The dragon is in the cave, and you are not.")
  expect play(["ride ostrich"]).1.contains("with the ease of long practice, off")
  expect play(["go pond", "ride goose"]).1.starts_with("The goose is not built for it.")
  expect play(["distract ostrich"]).1.contains("leaves her mind. (Distracted until 1:00.)")
  expect play(["east", "befriend baguette"]).1.contains("(The baguette will stay put")
}

test "meddling that's refused says why, and takes no time" {
  expect_refused(
    [],
    "dismiss squire",
    "You can only dismiss a friend, and the squire is merely a colleague.",
  )
  expect_refused([], "drop squire", "You aren't carrying the squire.")

  var lines: List<Str> = ["carry ostrich"]
  expect_refused(lines, "carry ostrich", "You are already carrying the ostrich.")
  expect_refused(
    lines,
    "carry squire",
    "You can't manage the squire as well as the ostrich. DROP something first.",
  )

  lines.push("befriend ostrich")
  expect_refused(lines, "befriend ostrich", "You and the ostrich could hardly be closer.")
  expect_refused(
    lines,
    "befriend squire",
    "The squire is open to friendship, but you are out of pies. Have LUNCH.",
  )
}

test "you hear when a distraction wears off" {
  expect play(["distract squire", "nap", "nap"]).1.contains("The squire is no longer distracted.")
}

test "performing waits for the curtain, and only works on the stage" {
  expect play(["perform"]).0.epic.record == [:cast([:you, :actor(:ostrich)])]
  (game, answer) = play(["east", "perform"])
  expect answer.contains("You'd have to be there too.")
  expect clock.show(game.epic.world.now) == "11:40"
}

test "the Rescue speaks to you if you're the Hero, and of the Hero if you aren't" {
  lines = repeated("nap", 7) + ["go tower"]
  expect play(lines + ["perform"]).1
    .contains("You scaled the tower where the prince was languishing, and the two of you rode")
  expect play(lines + ["nap"]).1.contains("was languishing, and the two of them rode")
}

test "a hero who turns up for everything gets the epic as written" {
  morning: List<Str> = ["perform", "go wood", "perform", "go pond", "perform"]
  expect_refused(
    morning,
    "perform",
    "The Hero isn't in Scene IV, The Abduction. The narrator is touched that you asked.",
  )

  (_, answer) = play(
    morning + [
      "nap", "go bridge", "perform", "go inn", "perform", "go cave", "perform", "go tower",
      "perform",
      "go castle", "perform",
    ]
  )
  expect answer.contains("That went exactly as written. So did the whole thing.")
  expect answer.contains("THE CREDITS You the Hero (I, II, III, V, VI, VII, VIII, IX) The ostrich")
}

test "quitting plays out the day, and you keep hold of what you had" {
  (game, _) = play(["carry ostrich", "quit"])
  expect game.epic.record.size == 9
  expect game.epic.record.all(
    outcome => not (outcome is :cast(cast) and cast.has(:actor(:ostrich)))
  )
}

fn random_line(edit rng: random.Rng, game: Game) -> Text {
  here = Actor.all.filter(actor => game.epic.world.is_here(actor))
  actor = (rng.choice(here) else :dragon).name
  place = Place.all[rng.below(Place.all.size)].name
  verbs: [Str] = [
    "carry", "drop", "befriend", "dismiss", "distract", "distract", "talk", "x", "ride", "eat",
  ]
  others: [Str] = [
    "look", "map", "plot", "who", "i", "help", "wait", "nap", "lunch", "perform", "n", "w",
  ]
  part = Part.all[rng.below(Part.all.size)]
  load = (rng.choice(game.epic.world.carried()) else :turnip).name
  match rng.below(9) {
    0 => "go {place}"
    1 => others[rng.below(others.size)]
    2 => "cast {actor} as {part.name}"
    3 => "look {part.title}"
    4 => "throw {load} {Direction.all[rng.below(Direction.all.size)].name}"
    else => "{verbs[rng.below(verbs.size)]} {actor}"
  }
}

test "any day of typing fits the page, and ends with the ballad" (seed: u32) {
  var game = Game(), rng = random.new(seed), answer = game.opening()
  while not game.is_over() {
    expect answer.lines.last() is some(prompt) and prompt.starts_with("[")
    answer = game.respond(random_line(edit rng, game))
    expect answer.lines.all(line => line.size <= page.width)
  }

  expect answer.lines.has("THE BALLAD OF WHAT ACTUALLY HAPPENED")
  expect answer.lines.last() == "THE END"
}

// A plain model of the turns that a command asks for, if nothing is refused and the day is long.
fn turns_asked_for(command: Command, epic: Epic) -> List<Action> {
  world = epic.world
  here = world.player.place
  to_the_hour = 6 - world.now % 6
  match command {
    :wait => [:wait]
    :nap => List.filled(to_the_hour, Action.wait)
    :quit => List.filled(clock.closing - world.now, Action.wait)
    :perform =>
      [Action.volunteer(Scene.all[world.now / 6])] + List.filled(to_the_hour - 1, Action.wait)
    :lunch => walk_between(here, :inn) + [Action.eat, :wait, :wait]
    :go(place) => walk_between(here, place)
    :seek(actor) => walk_between(here, world.place_of(actor))
    :head(direction) => walk_between(here, here.neighbor(direction) else here)
    :apply(:carry, actor) => [:carry(actor)]
    :apply(:put_down, actor) => [:put_down(actor)]
    :apply(:befriend, actor) => [:befriend(actor)]
    :apply(:dismiss, actor) => [:dismiss(actor)]
    :apply(:distract, actor) => [:distract(actor)]
    :cast(actor, part) => [:choose(actor, part)]
    :throw(actor, direction) => [:throw(actor, direction)]
    else => []
  }
}

fn walk_between(from: Place, to: Place) -> List<Action> {
  from.route(to).map(place => Action.walk(place))
}

test "each command takes just the turns that it asks for" (seed: u32) {
  var game = Game(), rng = random.new(seed), model = Epic()
  while not game.is_over() {
    line = match rng.below(40) {
      0 => "quit"
      1..=3 => "go to {Actor.all[rng.below(Actor.all.size)].name}"
      else => random_line(edit rng, game)
    }

    for action in turns_asked_for(commands.parse(line), model) {
      if model.next_scene() is none or model.world.refusal(action) is not none { break }
      model.take_turn(action)
    }

    _ = game.respond(line)
    expect game.epic == model
  }
}

test "whatever you type, you hear of each scene as it ends, and then get that day's ballad" (
  seed: u32,
) {
  var game = Game(), rng = random.new(seed), answer = Page()
  while not game.is_over() {
    settled = game.epic.record.size
    answer = game.respond(random_line(edit rng, game))
    var headlines = List<Text>()
    for at in settled..game.epic.record.size {
      scene = Scene.all[at]
      fate = if game.epic.record[at] is :cast(_) { "" } else { ": DROPPED" }
      headlines.push("=== {(at + 11) % 12 + 1}:00  {scene.heading()}{fate} ===")
    }

    expect answer.lines.filter(line => line.starts_with("===")) == headlines
  }

  var ending = Page()
  ballad.sing(game.epic, edit ending)
  credits.roll(game.epic, edit ending)
  expect answer.lines.last_items(ending.lines.size + 1) == ending.lines + ["THE END"]
}
