// Helpers for tests that play the epic.
import random
import ./callsheet { Casting }
import ./clock
import ./map { Direction }
import ./narrator { Epic }
import ./plot { Part, Scene }
import ./troupe { Actor }
import ./world { Action, World }

// How a random day is played.
pub type Style =
  | wanderer  // Does anything that's allowed.
  | saboteur  // Heckles, so that scenes are often short and those who are held often come free.
  | director  // Heckles, and casts, befriends and carries those who could play in the next scene.
  | thrower   // Heckles, and throws small things about in the last half hour before a curtain.

// Leaves nobody free to play the Blade in the Gift, with the mop as the last to be taken.
pub const theft_of_every_blade: List<Action> = [
  :walk(:inn),
  :carry(:baguette),
  :walk(:racecourse),
  :walk(:pond),
  :carry(:sword),
  :befriend(:goose),
  :walk(:wood),
  :carry(:hedgehog),
  :walk(:tower),
  :carry(:mop),
]

// Takes the actions in order.
pub fn after(actions: [Action]) -> Epic {
  var epic = Epic.new()
  for action in actions { epic.take_turn(action) }
  epic
}

// Takes the actions, and then waits out the day.
pub fn finished(actions: [Action]) -> Epic { at_closing(after(actions)) }

// Returns the epic once you've waited out the day.
pub fn at_closing(epic: Epic) -> Epic {
  var later = copy epic
  while later.next_scene() is not none { later.take_turn(:wait) }
  later
}

// Returns the epic once you've waited for this scene's curtain.
pub fn at_curtain(epic: Epic, scene: Scene) -> Epic {
  var later = copy epic
  while later.next_scene() == scene { later.take_turn(:wait) }
  later
}

pub fn outcome_if_you_wait(epic: Epic, scene: Scene) -> Casting {
  at_curtain(epic, scene).record[Int(scene)]
}

pub fn is_played_if_you_wait(epic: Epic, scene: Scene) -> Bool {
  outcome_if_you_wait(epic, scene) is :cast(_)
}

// Plays a day as someone who hurries to each stage, and distracts whoever turns up to play there.
pub fn heckled() -> Epic {
  var epic = Epic.new()
  while epic.next_scene() is some(scene) { epic.take_turn(heckle(epic.world, scene)) }
  epic
}

// Returns the end of a wanderer's day.
pub fn random_day(seed: u32) -> Epic {
  play_at_random(:wanderer, seed, (_, _, _) => {})
}

// Plays a whole day at random, and shows each turn to `check`, with the epic before and after.
pub fn play_at_random(style: Style, seed: u32, check: fn(Epic, Action, Epic)) -> Epic {
  var epic = Epic.new(), rng = random.new(seed)
  while epic.next_scene() is some(scene) {
    before = copy epic
    action = match style {
      :wanderer => wander(epic, is_day_for_casting(seed), edit rng)
      :saboteur => sabotage(epic, scene, is_day_for_casting(seed), edit rng)
      :director => direct(epic, scene, edit rng)
      :thrower => throw_about(epic, scene, edit rng)
    }

    epic.take_turn(action)
    check(before, action, epic)
  }

  epic
}

// Some days are played with no CAST at all.
fn is_day_for_casting(seed: u32) -> Bool { seed % 3 != 0 }

fn wander(epic: Epic, may_cast: Bool, edit rng: random.Rng) -> Action {
  rng.choice(legal_actions(epic, may_cast)) else panic("you can always wait")
}

// Some of those whom a saboteur holds are choices, and some of those are friends.
fn sabotage(epic: Epic, scene: Scene, may_cast: Bool, edit rng: random.Rng) -> Action {
  actions = legal_actions(epic, may_cast)
  any_action = rng.choice(actions) else panic("you can always wait")
  match rng.below(6) {
    0 | 1 => any_action
    2 => rng.choice(actions.filter(other => courts_a_choice(epic.world, other)))
      else heckle(epic.world, scene)
    else => heckle(epic.world, scene)
  }
}

fn direct(epic: Epic, scene: Scene, edit rng: random.Rng) -> Action {
  actions = legal_actions(epic, may_cast: true)
  meddling = rng.choice(actions.filter(action => shapes_the_cast(epic.world, scene, action)))
  if rng.below(2) == 0 and meddling is some(step) { step } else { heckle(epic.world, scene) }
}

fn throw_about(epic: Epic, scene: Scene, edit rng: random.Rng) -> Action {
  is_late = clock.curtain(scene) - epic.world.now <= 3
  actions = legal_actions(epic, may_cast: true).filter(action => match action {
    :throw(_, _) => is_late
    :carry(actor) | :befriend(actor) | :choose(actor, _) =>
      actor.bulk == 1 and shapes_the_cast(epic.world, scene, action)
    else => false
  })

  if rng.below(2) == 0 and rng.choice(actions) is some(step) {
    step
  } else {
    heckle(epic.world, scene)
  }
}

fn heckle(world: World, scene: Scene) -> Action {
  if world.player.place != scene.stage { return :walk(world.player.place.toward(scene.stage)) }
  :cast(cast) = callsheet.cast_scene(world, scene) else return :wait
  for performer in cast {
    if performer is :actor(actor) and world.is_here(actor) { return :distract(actor) }
  }

  :wait
}

fn legal_actions(epic: Epic, may_cast: Bool) -> List<Action> {
  var actions: List<Action> = [:wait, :eat]
  if epic.next_scene() is some(scene) {
    actions.append([:volunteer(scene), :walk(epic.world.player.place.toward(scene.stage))])
  }

  for direction in Direction.all {
    if epic.world.player.place.neighbor(direction) is some(place) { actions.push(:walk(place)) }
  }

  for actor in Actor.all {
    actions.append([
      :carry(actor),
      :put_down(actor),
      :befriend(actor),
      :dismiss(actor),
      :distract(actor),
    ])
    if epic.world.hold_on(actor).is_carried {
      actions.append(Direction.all.map(direction => Action.throw(actor, direction)))
    }

    if may_cast {
      actions.append(Part.all.map(part => Action.choose(actor, part)))
    }
  }

  actions.retain(action => epic.world.refusal(action) is none)
  actions
}

// Whether the action makes a choice, befriends one, or gets a pie to befriend one with.
fn courts_a_choice(world: World, action: Action) -> Bool {
  match action {
    :choose(actor, _) => not world.is_chosen(actor)
    :befriend(actor) => world.is_chosen(actor)
    :eat => world.player.pies == 0 and Actor.all.any(actor => world.is_chosen(actor))
    else => false
  }
}

// Whether the action makes a choice for the scene, moves someone who could play in it, or helps to
// befriend a choice.
fn shapes_the_cast(world: World, scene: Scene, action: Action) -> Bool {
  match action {
    :choose(actor, part) => scene.parts.has(part) and not world.is_chosen(actor)
    :carry(actor) | :put_down(actor) | :throw(actor, _) =>
      scene.parts.any(part => plot.is_able(:actor(actor), part))
    else => courts_a_choice(world, action) and action is not :choose(_, _)
  }
}
