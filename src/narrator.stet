// Runs the epic: sends the cast toward the next scene, and plays or drops it on the hour.
import ./callsheet { Casting, Role }
import ./clock
import ./map { Direction, Place, distance }
import ./plot { Part, Scene }
import ./troupe { Actor, Performer }
import ./world as stage { Action, Career, World }

pub type Epic {
  pub readonly world: World,
  // How each scene so far was cast. A scene that was short of players was dropped.
  pub readonly record: List<Casting> = [],
}
  // Every scene is settled when its curtain is due, and none before.
  claim @record.size == @world.now / clock.turns_per_hour
  // You're only ever in a scene that you asked to be in.
  claim every scene: Scene {
    if @record.get(Int(scene)) is some(:cast(cast)) and cast.has(:you) {
      @world.player.deeds.has(:volunteer(scene))
    }
  }
  // History is never rewritten.
  claim every method { @record.starts_with(old @record) }

pub fn Epic.new() -> Epic { Epic { world: World.new() } }

// Returns none once the epic is over.
pub fn Epic.next_scene(self) -> Scene? { clock.next_scene(@world.now) }

// Returns how a scene was cast if it's over, or else how it would be as things stand.
pub fn Epic.casting_of(self, scene: Scene) -> Casting {
  if @record.get(Int(scene)) is some(outcome) { return outcome }
  callsheet.cast_scene(@world, scene)
}

// Returns the roles in the next scene, as it's cast now.
pub fn Epic.call_sheet(self) -> List<Role> {
  scene = @next_scene() else return []
  @casting_of(scene).roles(scene)
}

// Takes your action, and then lets the narrator make the best of it. README.md has these promises
// in the same order, under the same four headings.
pub fn Epic.take_turn(edit self, action: Action) {
  proved require @world.now < clock.closing

  // 1. Your action
  // It's refused only if it isn't allowed, and then nothing changes.
  claim fails == ((old @world).refusal(action) is not none)
  claim if fails { self == old self }

  // Otherwise it takes one turn, and nothing else changes you, your holds or your choices.
  claim if succeeds {
    @world.now == old @world.now + 1 and stage.is_all_you_did(action, old @world, @world)
  }

  // 2. Where everyone is
  // Nobody travels more than one road.
  claim distance(old @world.player.place, @world.player.place) <= 1
    and stage.nobody_outruns_you(old @world, @world)

  // Those whom you hold are with you, or where you left them.
  claim every actor: Actor { is_where_you_left_them(action, actor, old @world, @world) }

  // A throw lands where you aimed it, and holds nobody up in a later turn.
  claim if succeeds and action is :throw(actor, direction) {
    is_one_road_away(old @world.player.place, direction, @world.place_of(actor))
  }

  claim if succeeds { @world.just_thrown is none }

  // 3. The next scene
  // The narrator moves only its cast or its stand-bys, and those who go to lunch.
  claim if succeeds and (old self).next_scene() is some(scene) {
    is_directed_fairly((old @world).just_after(action), @world, scene)
  }

  // If it could be cast in time once you had acted, then the narrator doesn't lose it.
  claim if succeeds and (old self).next_scene() is some(scene) {
    if is_castable((old @world).just_after(action), scene) { is_safe(self, scene) }
  }

  // Its forecast comes true: waiting never changes it, and at the curtain it's what happens.
  claim if action is :wait and (old self).next_scene() is some(scene) {
    callsheet.can_cast_in_time(old @world, scene)
      == if @world.now < clock.curtain(scene) {
        callsheet.can_cast_in_time(@world, scene)
      } else {
        @record[Int(scene)] is :cast(_)
      }
  }

  // 4. The curtain
  // The best fair cast plays, as things stood before anyone resigned over it.
  claim every scene: Scene {
    if succeeds and @world.now == clock.curtain(scene) {
      is_settled_fairly(@world.with_careers_of(old @world), scene, @record[Int(scene)])
    }
  }

  // Just those who are offended resign, and they never come back.
  claim if succeeds {
    every actor: Actor {
      @world.career_of(actor) == career_after(old @world, self, actor)
    }
  }

  @world.act(action)
  settled = @record.size
  @narrate()

  // Time passing doesn't change who is working, so it doesn't change who may play.
  prove every scene: Scene, part: Part, performer: Performer {
    callsheet.may_play(@world.with_careers_of(old @world), scene, part, performer)
      == callsheet.may_play(@world, scene, part, performer)
  }

  prove every scene: Scene {
    if @world.now == clock.curtain(scene) {
      is_settled_fairly(@world.with_careers_of(old @world), scene, @record[Int(scene)])
    }
  }

  if @record.size > settled { @accept_resignations(Scene.all[settled]) }
}

// Whoever you carry is where you are, and so is a friend with legs. Anyone else whom you hold stays
// where they are, unless you throw them.
spec fn is_where_you_left_them(action: Action, actor: Actor, before: World, after: World) -> Bool {
  hold = after.hold_on(actor)
  if hold.is_carried or (hold.is_friend and actor.kind is :creature) {
    after.place_of(actor) == after.player.place
  } else if hold.is_friend or after.now <= hold.distracted_until {
    after.place_of(actor) == before.place_of(actor) or stage.throws(action, actor)
  } else {
    true
  }
}

// This goes by the grid, and not by `neighbor`, which the code uses.
spec fn is_one_road_away(from: Place, direction: Direction, landing: Place) -> Bool {
  landing.row == from.row + direction.rows and landing.column == from.column + direction.columns
}

// Those who are called go one road toward the stage, those who are free to go to lunch go toward
// the inn, and nobody else moves. Someone who has just been thrown has had their road already.
spec fn is_directed_fairly(before: World, after: World, scene: Scene) -> Bool {
  any call: List<Performer> {
    callsheet.is_right_call(before, scene, call) and every actor: Actor {
      after.place_of(actor) == next_place(before, scene, call, actor)
    }
  }
}

spec fn next_place(world: World, scene: Scene, call: [Performer], actor: Actor) -> Place {
  place = world.place_of(actor)
  if world.just_thrown == actor { return place }
  if call.has(:actor(actor)) { return place.toward(scene.stage) }
  if world.career_of(actor) is :lunching and world.is_free(actor) {
    place.toward(:inn)
  } else {
    place
  }
}

spec fn is_castable(world: World, scene: Scene) -> Bool {
  any cast: List<Performer> { callsheet.can_be_had(world, scene, cast) }
}

// Whether the scene has been played, or still can be.
spec fn is_safe(epic: Epic, scene: Scene) -> Bool {
  outcome = epic.record.get(Int(scene)) else return is_castable(epic.world, scene)
  outcome is :cast(_)
}

// A scene is played by the best fair cast, all of whom are on its stage. It's dropped only if no
// cast would be fair, and for the true reason.
spec fn is_settled_fairly(world: World, scene: Scene, outcome: Casting) -> Bool {
  match outcome {
    :cast(cast) => callsheet.is_fair(world, scene, cast)
      and callsheet.respects_you(world, scene, cast)
      and every performer in cast { place_of(world, performer) == scene.stage }
      and every other: List<Performer> {
        if callsheet.is_fair(world, scene, other) { callsheet.is_best(world, scene, cast, other) }
      }
    :short(shortage) => callsheet.is_true_excuse(world, scene, shortage)
      and every other: List<Performer> { not callsheet.is_fair(world, scene, other) }
  }
}

spec fn place_of(world: World, performer: Performer) -> Place {
  match performer {
    :you => world.player.place
    :actor(actor) => world.place_of(actor)
  }
}

// Nobody resigns except over the scene that has just been played, and nobody comes back.
spec fn career_after(before: World, after: Epic, actor: Actor) -> Career {
  now = after.world.now
  hold = after.world.hold_on(actor)
  is_held = hold.is_carried or hold.is_friend or now <= hold.distracted_until
  has_resigned = any scene: Scene {
    now == clock.curtain(scene)
      and after.record.get(Int(scene)) is some(:cast(cast))
      and is_offended(scene, cast, actor)
  }

  match before.career_of(actor) {
    :working if not has_resigned => :working
    :working => if hold.is_friend { :retired } else { :lunching }
    :lunching => if is_held { :retired } else { :lunching }
    :retired => :retired
  }
}

// Whether the actor played their own part beside an understudy, and isn't the ostrich.
spec fn is_offended(scene: Scene, cast: [Performer], actor: Actor) -> Bool {
  cast.size <= scene.parts.size
    and actor is not :ostrich
    and any role in 0..cast.size {
      cast[role] == :actor(actor) and scene.parts[role].original() == :actor(actor)
    }
    and any role in 0..cast.size { cast[role] != scene.parts[role].original() }
}

fn Epic.accept_resignations(edit self, scene: Scene) {
  claim stage.leaves_you_alone(old @world, @world) and @world.now == old @world.now
  claim @world.with_careers_of(old @world) == old @world
  claim every actor: Actor {
    has_resigned = @record[Int(scene)] is :cast(cast) and is_offended(scene, cast, actor)
    @world.career_of(actor)
      == if has_resigned {
        stage.career_on_resigning(@world, actor)
      } else {
        (old @world).career_of(actor)
      }
  }

  claim every actor: Actor { @world.place_of(actor) == (old @world).place_of(actor) }

  leavers = offended(scene, @record[Int(scene)])
  for at, leaver in leavers {
    invariant every actor: Actor {
      @world.career_of(actor)
        == if leavers[..at].has(actor) {
          stage.career_on_resigning(@world, actor)
        } else {
          (old @world).career_of(actor)
        }
    }

    @world.resign(leaver)
  }
}

// The original cast have their pride, and won't go on again after a scene with an understudy in it.
// The ostrich has none.
fn offended(scene: Scene, outcome: Casting) -> List<Actor> {
  claim every actor: Actor {
    result.has(actor) == (outcome is :cast(cast) and is_offended(scene, cast, actor))
  }

  roles = outcome.roles(scene)
  if not roles.any(role => role.is_understudy()) { return [] }
  roles.filter_map(role => {
    :actor(actor) = role.performer else return none
    if role.is_understudy() or actor is :ostrich { none } else { actor }
  })
}

fn Epic.narrate(edit self) {
  proved require @world.now < clock.closing
  claim stage.leaves_you_alone(old @world, @world)
  claim @world.now == old @world.now + 1 and stage.nobody_outruns_you(old @world, @world)
  claim @world.just_thrown is none
  claim every actor: Actor {
    @world.career_of(actor) == stage.career_next_turn(old @world, actor)
  }

  claim every scene: Scene {
    if @world.now == clock.curtain(scene) { is_settled_fairly(@world, scene, @record[Int(scene)]) }
  }

  claim if (old self).next_scene() is some(scene) {
    is_directed_fairly(old @world, @world, scene)
      and is_safe(self, scene) == is_castable(old @world, scene)
  }

  scene = @next_scene() else panic("there's a scene to come until closing time")
  called = callsheet.called(@world, scene)
  before = copy @world
  @world.pass_turn(actor => {
    if called.has(:actor(actor)) { return scene.stage }
    if before.career_of(actor) is :lunching { :inn } else { before.place_of(actor) }
  })

  prove every actor: Actor {
    @world.place_of(actor) == next_place(before, scene, called, actor)
  }

  prove every cast: List<Performer> {
    if callsheet.is_on_its_way(before, scene, cast, called) {
      callsheet.can_be_had(@world, scene, cast)
    }
  }

  // Nobody gains on the clock, so a cast that can be had now could be had a turn ago.
  prove every cast: List<Performer> {
    if callsheet.can_be_had(@world, scene, cast) { callsheet.can_be_had(before, scene, cast) }
  }

  if @world.now == clock.curtain(scene) { @record.push(settle(@world, scene)) }
}

// Whoever can be cast with no time left is on the stage already.
fn settle(world: World, scene: Scene) -> Casting {
  proved require world.now == clock.curtain(scene)
  claim is_settled_fairly(world, scene, result)
  claim (result is :cast(_)) == is_castable(world, scene)

  outcome = callsheet.cast_scene(world, scene)
  if outcome is :cast(cast) {
    proof callsheet.best_cast_respects_you(world, scene, cast)
  }

  outcome
}
