import ./troupe { Actor }
import ./world { Action }

// Takes each action in a turn of its own, while everyone else stays where they are.
fn race_after(actions: [Action]) -> Casting {
  var world = World.new()
  for action in actions {
    world.act(action)
    before = copy world
    world.pass_turn(actor => before.place_of(actor))
  }

  cast_scene(world, :race)
}

fn cast_of(actors: [Actor]) -> Casting { :cast(actors.map(actor => Performer.actor(actor))) }

test "the ostrich is promoted to Hero, and its own part is recast" {
  expect race_after([]) == cast_of([:ostrich, :goat])
}

test "you get your part back by asking, and not by standing about" {
  expect race_after([:volunteer(:race)]) == :cast([:you, :actor(:ostrich)])
  expect race_after([:wait]) == cast_of([:ostrich, :goat])
  expect race_after([:volunteer(:race), :walk(:inn)]) == cast_of([:ostrich, :squire])
}

test "whoever you hold is passed over" {
  hold = each(Action.carry(:ostrich), Action.befriend(:ostrich), Action.distract(:ostrich))
  expect race_after([hold]) == cast_of([:squire, :goat])
}

test "whoever can't get there in time is passed over" {
  expect race_after([:wait, :carry(:ostrich)]) == cast_of([:squire, :troll])
}

test "a scene can be short of one part, or just of bodies" {
  expect race_after([:wait, :carry(:ostrich), :distract(:squire)]) == :short(:nobody_for(:hero))
  expect race_after([:wait, :wait, :carry(:ostrich)]) == :short(:too_few)
}

test "your choice gets their part, unless you play it yourself" {
  expect race_after([:choose(:ostrich, :steed)]) == cast_of([:squire, :ostrich])
  expect race_after([:choose(:squire, :hero)]) == cast_of([:squire, :ostrich])
  expect race_after([:choose(:squire, :hero), :volunteer(:race)]) == :cast([:you, :actor(:ostrich)])
}

test "your choice doesn't play until they're free" {
  hold = each(Action.carry(:squire), Action.distract(:squire))
  expect race_after([hold, :choose(:squire, :hero)]) == cast_of([:ostrich, :troll])
}

test "a friend plays the part that you chose for them, and no other even to save the scene" {
  expect race_after([:befriend(:squire), :choose(:squire, :hero)]) == cast_of([:squire, :ostrich])
  expect race_after([:befriend(:squire), :choose(:squire, :steed), :carry(:ostrich)])
    == :short(:nobody_for(:hero))
}

test "a friend who's carried, distracted or away from the stage doesn't play" {
  hindrance = each(Action.carry(:squire), Action.distract(:squire), Action.walk(:inn))
  expect race_after([:befriend(:squire), :choose(:squire, :steed), hindrance]) == :short(:too_few)
}
