import random
import ./map { Direction }
import ./plays

test "the quest goes on without you" {
  epic = plays.finished([:walk(:inn)])
  expect epic.record.size == 9
  expect epic.record[0] == :cast([:actor(:ostrich), :actor(:goat)])
  expect epic.record.all(outcome => outcome is :cast(cast) and not cast.has(:you))
  expect epic.world.player.place == :inn
}

test "the cast walks to the stage, and the rest stay put" {
  epic = plays.after([:wait])
  expect epic.world.place_of(:goat) == :bridge
  expect epic.world.place_of(:wheelbarrow) == :market
}

test "a scene that can't be cast is dropped, and later ones are still played" {
  epic = plays.heckled()
  expect epic.record[Int(Scene.prophecy)] == :short(:nobody_for(:hero))
  expect epic.record[Int(Scene.riddle)] is :cast(_)
}

test "taking the Steed at the last moment calls in whoever is a road away" {
  epic = plays.after([:distract(:ostrich), :wait, :carry(:goat)])
  expect epic.record == [:cast([:actor(:squire), :actor(:troll)])]
}

test "a hero who turns up for everything gets the epic as written" {
  var epic = Epic.new()
  for scene in Scene.all {
    for place in epic.world.player.place.route(scene.stage) { epic.take_turn(:walk(place)) }
    if scene.parts.has(:hero) { epic.take_turn(:volunteer(scene)) }
    epic = plays.at_curtain(epic, scene)
    expect epic.record.last() == :cast(scene.parts.map(part => part.original()))
  }
}

test "a cast that you leave alone arrives in time" (seed: u32) {
  _ = plays.play_at_random(:wanderer, seed, (_, _, now) => {
    scene = now.next_scene() else return
    if callsheet.cast_scene(now.world, scene) is not :cast(_) { return }
    expect plays.is_played_if_you_wait(now, scene)
  })
}

test "you only appear in scenes that you asked for" (seed: u32) {
  var asked = List<Scene>()
  epic = plays.play_at_random(:wanderer, seed, (_, action, _) => {
    if action is :volunteer(scene) { asked.push(scene) }
  })

  for scene in Scene.all {
    if epic.record[Int(scene)] is :cast(cast) and cast.has(:you) { expect asked.has(scene) }
  }
}

test "the original cast resign one by one, and none is left for the last scene" {
  epic = plays.finished([])
  expect epic.record.last()
    == :cast([:actor(:ostrich), :actor(:scarecrow), :actor(:owl), :actor(:bucket)])
  expect epic.world.career_of(:ostrich) == :working
  expect epic.world.place_of(:wizard) == :inn
}

test "someone who has resigned stays wherever you leave them" {
  var epic = plays.after([:walk(:inn)])
  while not epic.world.is_here(:wizard) { epic.take_turn(:wait) }
  for action in [Action.carry(:wizard), :walk(:market), :put_down(:wizard)] {
    epic.take_turn(action)
  }

  expect plays.at_closing(epic).world.place_of(:wizard) == :market
}

test "the rest of the cast stand by for a scene that's short, so the right part is blamed" {
  var epic = plays.after(plays.theft_of_every_blade)
  expect epic.casting_of(:gift) == :short(:nobody_for(:blade))
  epic = plays.at_curtain(epic, :gift)
  expect epic.world.place_of(:ostrich) == :pond
  expect epic.record.last() == :short(:nobody_for(:blade))
}

// A plain model of who can be had for a part if you wait for the curtain, best first. It
// counts anyone whose distraction will wear off in time. Someone who's been thrown in this turn has
// had their road for it.
fn to_be_had(world: World, scene: Scene, part: Part, thrown: Actor? = none) -> List<Performer> {
  has_offered = world.player.volunteered_for == scene and world.player.place == scene.stage
  var performers: List<Performer> = if has_offered and part is :hero { [:you] } else { [] }
  for actor in plot.talent_for(part) {
    hold = world.hold_on(actor)
    if hold.is_carried or world.career_of(actor) is not :working { continue }
    if hold.is_friend and world.choice_for(part) != actor { continue }
    if hold.is_friend and world.place_of(actor) != scene.stage { continue }
    on_the_ground = if thrown == actor { world.now + 1 } else { world.now }
    arrival =
      max(on_the_ground, hold.distracted_until) + distance(world.place_of(actor), scene.stage)
    if arrival <= clock.curtain(scene) { performers.push(:actor(actor)) }
  }

  performers
}

// Lists every cast that the shortlists allow, in order of merit. Then it strikes out those that
// don't have you, and those that don't have each of your choices, as long as any are left.
fn first_cast(world: World, scene: Scene, shortlists: [List<Performer>]) -> List<Performer>? {
  var casts: List<List<Performer>> = [[]]
  for able in shortlists {
    casts =
      casts.flat_map(cast => able.filter(next => not cast.has(next)).map(next => cast + [next]))
  }

  if casts.any(cast => cast.has(:you)) { casts.retain(cast => cast.has(:you)) }
  for role, part in scene.parts {
    choice = Performer.actor(world.choice_for(part) else continue)
    if casts.any(cast => cast[role] == choice) { casts.retain(cast => cast[role] == choice) }
  }

  casts.first()
}

fn expect_outcome(outcome: Casting, best: List<Performer>?) {
  match best {
    some(cast) => expect outcome == :cast(cast)
    none => expect outcome is :short(_)
  }
}

// Waits for the next curtain, and expects the scene to be played as the model says.
fn expect_best_cast_plays(epic: Epic) {
  scene = epic.next_scene() else return
  shortlists = scene.parts.map(part => to_be_had(epic.world, scene, part))
  expect_outcome(plays.outcome_if_you_wait(epic, scene), first_cast(epic.world, scene, shortlists))
}

test "if you only wait, the best cast to be had plays, even in a scene that's short now" (
  seed: u32,
) {
  _ = plays.play_at_random(:saboteur, seed, (_, _, epic) => expect_best_cast_plays(epic))
}

test "a scene that's short isn't lost because one stand-by was called for two parts" {
  // The mop is the best Lady left and the only Blade, so the bucket has to set off before the
  // goat and the cook come to their senses.
  var epic = plays.after([
    :distract(:ostrich),
    :carry(:squire),
    :befriend(:goose),
    :walk(:pond),
    :distract(:cook),
    :distract(:goat),
    :distract(:cook),
    :distract(:naiad),
    :distract(:sword),
    :wait,
    :distract(:ostrich),
    :distract(:hedgehog),
    :distract(:baguette),
  ])
  expect epic.casting_of(:gift) == :short(:nobody_for(:hero))
  epic = plays.at_curtain(epic, :gift)
  expect epic.record.last() == :cast([:actor(:cook), :actor(:bucket), :actor(:mop)])
}

// What you can do without taking anyone from the narrator, apart from waiting.
fn kindnesses(world: World, scene: Scene) -> List<Action> {
  actions = [Action.volunteer(scene), :walk(world.player.place.toward(scene.stage))]
    + Actor.all.flat_map(actor => [Action.put_down(actor), :dismiss(actor)])
    + world.carried().flat_map(actor => Direction.all.map(way => Action.throw(actor, way)))
  actions.filter(action => world.refusal(action) is none)
}

fn is_counted_on(world: World, scene: Scene, friend: Actor) -> Bool {
  not world.is_distracted(friend)
    and scene.parts.any(part => to_be_had(world, scene, part).has(:actor(friend)))
}

// Lets people go and turns up, at random, until the next curtain. Expects the best cast to play of
// all those who could have set out in time, at any point on the way. If you dismiss a friend whom
// the narrator was counting on for their part, that goes only from then on.
fn expect_best_cast_after_relenting(epic: Epic, edit rng: random.Rng) {
  scene = epic.next_scene() else return
  var later = copy epic, in_time = List<Role>()
  while later.next_scene() == scene {
    action = rng.choice(kindnesses(later.world, scene) + [Action.wait]) else panic("you can wait")
    if action is :dismiss(friend) and is_counted_on(later.world, scene, friend) { in_time.clear() }
    var world = copy later.world
    world.act(action)
    thrown: Actor? = if action is :throw(actor, _) { actor } else { none }
    for part in scene.parts {
      in_time.append(to_be_had(world, scene, part, thrown)
        .map(performer => Role { part, performer }))
    }

    later.take_turn(action)
  }

  shortlists = scene.parts.map(part => {
    ranked = [Performer.you] + plot.talent_for(part).map(actor => Performer.actor(actor))
    ranked.filter(performer => in_time.has(Role { part, performer }))
  })

  expect_outcome(later.record[Int(scene)], first_cast(epic.world, scene, shortlists))
}

test "if you let someone go or turn up late, the best cast that could have been had plays" (
  seed: u32,
) {
  var rng = random.new(seed)
  _ = plays.play_at_random(:saboteur, seed, (_, _, epic) => {
    expect_best_cast_after_relenting(epic, edit rng)
  })
}

test "on a day of casting, the best cast to be had plays whether you wait or relent" (seed: u32) {
  var rng = random.new(seed)
  _ = plays.play_at_random(:director, seed, (_, _, epic) => {
    expect_best_cast_plays(epic)
    expect_best_cast_after_relenting(epic, edit rng)
  })
}

test "a friend plays no part but the one that you chose, and is never moved to play it" (
  seed: u32,
) {
  _ = plays.play_at_random(:director, seed, (before, action, after) => {
    scene = before.next_scene() else panic("a turn was taken")
    for friend in after.world.friends() {
      place = after.world.place_of(friend)
      expect place == before.world.place_of(friend)
        or action == :walk(place)
        or (action is :throw(thrown, _) and thrown == friend)
      for role in after.casting_of(scene).roles(scene) {
        if role.performer == :actor(friend) {
          expect after.world.choice_for(role.part) == friend and place == scene.stage
        }
      }
    }
  })
}

test "nobody else stands by for a friend's part, in case you dismiss them and they're needed" {
  var epic = plays.after([
    :distract(:ostrich),
    :choose(:ostrich, :steed),
    :distract(:squire),
    :walk(:pond),
    :walk(:wood),
    :distract(:goose),
    :choose(:hedgehog, :hero),
    :distract(:hedgehog),
    :carry(:wizard),
    :walk(:pond),
    :choose(:sword, :blade),
    :befriend(:sword),
    :choose(:naiad, :lady),
    :carry(:naiad),
    :distract(:ostrich),
    :walk(:racecourse),
    :walk(:inn),
    :eat,
    :walk(:market),
    :choose(:turnip, :diadem),
    :walk(:castle),
    :befriend(:naiad),
    :befriend(:turnip),
    :walk(:cave),
    :walk(:bridge),
    :choose(:troll, :keeper),
    :befriend(:ostrich),
    :walk(:market),
    :walk(:inn),
    :distract(:hedgehog),
    :distract(:owl),
    :choose(:owl, :mentor),
    :distract(:squire),
    :walk(:racecourse),
    :walk(:bridge),
    :walk(:cave),
    :choose(:crown, :diadem),
    :distract(:goose),
    :distract(:cook),
    :walk(:tower),
    :distract(:scarecrow),
    :wait,
    :dismiss(:naiad),
    :volunteer(:rescue),
  ])
  expect epic.casting_of(:rescue) == :short(:nobody_for(:captive))
  expect callsheet.called(epic.world, :rescue).has(:actor(:ostrich))

  // The goat is the better Steed, but it's too far away by now.
  epic.take_turn(:dismiss(:ostrich))
  expect epic.record.last() == :cast([:you, :actor(:ostrich), :actor(:mop)])
}

// Takes the actions, waits until this long before the scene's curtain, and takes one more.
fn with_turns_left(actions: [Action], turns: Int, scene: Scene, last: Action) -> Epic {
  var epic = plays.after(actions)
  while epic.world.now < clock.curtain(scene) - turns { epic.take_turn(:wait) }
  epic.take_turn(last)
  epic
}

const sword_in_the_tower: List<Action> = [:walk(:pond), :carry(:sword), :walk(:wood), :walk(:tower)]

test "someone whom you throw is cast at once, and sets out a turn later" {
  var epic = with_turns_left(sword_in_the_tower, 2, :gift, :throw(:sword, :south))
  expect epic.world.place_of(:sword) == :wood
  expect epic.call_sheet().has(Role { part: :blade, performer: :actor(:sword) })
  epic.take_turn(:wait)
  expect epic.record.last() == :cast([:actor(:ostrich), :actor(:naiad), :actor(:sword)])
}

test "a throw at the last moment is only in time if it lands on the stage" {
  on_stage = with_turns_left(sword_in_the_tower[..3], 1, :gift, :throw(:sword, :south))
  expect on_stage.record.last() == :cast([:actor(:ostrich), :actor(:naiad), :actor(:sword)])

  a_road_short = with_turns_left(sword_in_the_tower, 1, :gift, :throw(:sword, :south))
  expect a_road_short.world.place_of(:sword) == :wood
  expect a_road_short.record.last() == :cast([:actor(:ostrich), :actor(:naiad), :actor(:baguette)])
}

test "someone whom you throw off the stage doesn't walk back in the same turn" {
  epic = with_turns_left(sword_in_the_tower[..2], 1, :gift, :throw(:sword, :north))
  expect epic.world.place_of(:sword) == :wood
  expect epic.record.last() == :cast([:actor(:ostrich), :actor(:naiad), :actor(:baguette)])
}

test "on a day of throwing, the best cast to be had plays whether you wait or relent" (seed: u32) {
  var rng = random.new(seed)
  _ = plays.play_at_random(:thrower, seed, (_, _, epic) => {
    expect_best_cast_plays(epic)
    expect_best_cast_after_relenting(epic, edit rng)
  })
}

test "a throw takes one actor one road that way, and changes nothing else of yours" (seed: u32) {
  _ = plays.play_at_random(:thrower, seed, (before, action, after) => {
    :throw(thrown, direction) = action else return
    (was, now) = (before.world, after.world)
    expect now.player.place == was.player.place and now.player.choices == was.player.choices
    expect was.player.place.neighbor(direction) == now.place_of(thrown)
    expect now.carried() == was.carried().filter(actor => actor != thrown)
    expect now.friends() == was.friends()
    for actor in Actor.all {
      expect now.hold_on(actor).distracted_until == was.hold_on(actor).distracted_until
      expect distance(was.place_of(actor), now.place_of(actor)) <= 1
    }
  })
}
