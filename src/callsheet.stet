// Decides who would play a scene, as things stand, and who should be making for its stage.
import ./casting
import ./clock
import ./map { distance }
import ./plot { Part, Scene }
import ./troupe { Actor, Performer }
import ./world { World }

// A cast has a performer for each of the scene's parts, in the same order.
pub type Casting = cast(List<Performer>) | short(Shortage)

pub type Shortage = nobody_for(Part) | too_few

pub data Role { part: Part, performer: Performer }

// Whom the narrator has to choose from, with an entry in each list for each of the scene's parts.
data Candidates { shortlists: List<List<Performer>>, favorites: List<Performer?> }

pub fn Role.is_understudy(self) -> Bool { @performer != @part.original() }

// Pairs each of the scene's parts with its performer. A scene that can't be cast has no roles.
pub fn Casting.roles(self, scene: Scene) -> List<Role> {
  :cast(cast) = self else return []
  List.filled_by(cast.size, at => Role { part: scene.parts[at], performer: cast[at] })
}

// Returns the best cast that the scene could have as things stand, or else why it has none.
pub fn cast_scene(world: World, scene: Scene) -> Casting {
  claim if result is :cast(cast) { is_fair(world, scene, cast) }
  claim every other: List<Performer> {
    if is_fair(world, scene, other) { result is :cast(cast) and is_best(world, scene, cast, other) }
  }

  claim if result is :short(shortage) { is_true_excuse(world, scene, shortage) }

  Candidates { shortlists, favorites } = candidates(world, scene)
  if casting.favored_cast(shortlists, favorites) is some(cast) { return :cast(cast) }
  role = shortlists.find_where(performers => performers.is_empty()) else return :short(:too_few)
  :short(:nobody_for(scene.parts[role]))
}

// Returns who should be making for the stage. If the scene is short, that's its stand-bys, who
// cover as many of its parts as can be covered, in case someone comes free.
pub fn called(world: World, scene: Scene) -> List<Performer> {
  claim is_right_call(world, scene, result)

  // Nobody is left at home whom the scene can't do without.
  claim every hope: List<Performer> {
    if can_be_had(world, scene, hope) {
      any cast: List<Performer> { is_on_its_way(world, scene, cast, result) }
    }
  }

  Candidates { shortlists, favorites } = candidates(world, scene)
  if casting.favored_cast(shortlists, favorites) is some(cast) {
    prove is_on_its_way(world, scene, cast, cast)
    proof best_cast_respects_you(world, scene, cast)
    return cast
  }

  seats = casting.fullest_cast(shortlists, favorites)
  standbys = seats.filter_map(seat => seat)
  prove every performer: Performer { standbys.has(performer) == seats.has(performer) }
  prove every role in 0..favorites.size {
    if favorites[role] is some(favorite) and shortlists[role].has(favorite) { seats.has(favorite) }
  } by {
    if favorites[role] is some(favorite) and shortlists[role].has(favorite) {
      casting.favorite_stands_by(shortlists, favorites, seats, role, favorite)
    }
  }

  prove every hope: List<Performer> {
    if can_be_had(world, scene, hope) {
      casting.is_cast_with_latecomers(shortlists, hope)
        and is_on_its_way(world, scene, casting.with_standbys(shortlists, seats, hope), standbys)
    }
  }

  standbys
}

// Whether the scene could be cast by its curtain if you only waited, as distractions wear off.
pub fn can_cast_in_time(world: World, scene: Scene) -> Bool {
  claim result == any cast: List<Performer> { can_be_had(world, scene, cast) }

  casting.best_cast(scene.parts.map(part => hopefuls(world, scene, part))) is not none
}

fn candidates(world: World, scene: Scene) -> Candidates {
  Candidates {
    shortlists: scene.parts.map(part => shortlist(world, scene, part)),
    favorites: scene.parts.map(part => favorite_for(world, scene, part)),
  }
}

// Returns everyone who could play the part by the time that the curtain rises, best first.
fn shortlist(world: World, scene: Scene, part: Part) -> List<Performer> {
  claim every performer: Performer {
    result.has(performer) == may_play(world, scene, part, performer)
  }

  claim every later in 0..result.size {
    every earlier in 0..later { rank(part, result[earlier]) < rank(part, result[later]) }
  }

  var performers = List<Performer>()
  if has_offered(world, scene, part) { performers.push(:you) }

  for actor in plot.talent_for(part) {
    if is_available(world, scene, part, actor)
        and not world.is_distracted(actor)
        and is_near_enough(world, scene, actor) {
      performers.push(:actor(actor))
    }
  }

  performers
}

// Returns the part's shortlist, and then those whose distractions will wear off in time to play it.
fn hopefuls(world: World, scene: Scene, part: Part) -> List<Performer> {
  claim every performer: Performer {
    result.has(performer) == may_yet_play(world, scene, part, performer)
  }

  var performers = shortlist(world, scene, part)
  for actor in plot.talent_for(part) {
    if is_available(world, scene, part, actor)
        and world.is_distracted(actor)
        and is_near_enough(world, scene, actor) {
      performers.push(:actor(actor))
    }
  }

  performers
}

// A part's favorite has first call on it. That's you if you've offered, and otherwise your choice.
fn favorite_for(world: World, scene: Scene, part: Part) -> Performer? {
  claim every performer: Performer {
    (result == performer) == is_favorite(world, scene, part, performer)
  }

  if has_offered(world, scene, part) { :you } else { :actor(try world.choice_for(part)) }
}

fn has_offered(world: World, scene: Scene, part: Part) -> Bool {
  part is :hero and world.player.volunteered_for == scene and world.player.place == scene.stage
}

// Whether the actor could take the part, given time to travel and to get over any distraction.
fn is_available(world: World, scene: Scene, part: Part, actor: Actor) -> Bool {
  hold = world.hold_on(actor)
  if hold.is_carried or world.career_of(actor) is not :working { return false }
  not hold.is_friend or (world.choice_for(part) == actor and world.place_of(actor) == scene.stage)
}

// Whether the actor could reach the stage by the curtain, setting out once they've landed from any
// throw and got over any distraction.
fn is_near_enough(world: World, scene: Scene, actor: Actor) -> Bool {
  landed = if world.just_thrown == actor { world.now + 1 } else { world.now }
  sets_out = max(landed, world.hold_on(actor).distracted_until)
  distance(world.place_of(actor), scene.stage) <= clock.curtain(scene) - sets_out
}

// The rest of this file never runs. It states the rules that the claims above use, and is written
// apart from the code on purpose, so that one slip can't change both.

// Whether the performer is able, free and near enough to play the part.
pub spec fn may_play(world: World, scene: Scene, part: Part, performer: Performer) -> Bool {
  plot.is_able(performer, part) and match performer {
    :you => world.player.volunteered_for == scene and world.player.place == scene.stage
    :actor(actor) => not world.hold_on(actor).is_carried
      and friendship_allows(world, scene, part, actor)
      and world.career_of(actor) is :working
      and world.hold_on(actor).distracted_until <= world.now
      and on_the_ground(world, actor) + distance(world.place_of(actor), scene.stage)
        <= clock.curtain(scene)
  }
}

// Someone whom you throw spends that turn in the air.
spec fn on_the_ground(world: World, actor: Actor) -> Int {
  if world.just_thrown == actor { world.now + 1 } else { world.now }
}

// A friend only plays the part that you chose for them, and only if they're at the stage already.
spec fn friendship_allows(world: World, scene: Scene, part: Part, actor: Actor) -> Bool {
  if world.hold_on(actor).is_friend {
    world.choice_for(part) == actor and world.place_of(actor) == scene.stage
  }
}

pub spec fn is_fair(world: World, scene: Scene, cast: [Performer]) -> Bool {
  cast.size == scene.parts.size
    and casting.is_distinct(cast)
    and every role in 0..cast.size { may_play(world, scene, scene.parts[role], cast[role]) }
}

// Like `may_play`, except that a distraction may still have to wear off before they set out.
pub spec fn may_yet_play(world: World, scene: Scene, part: Part, performer: Performer) -> Bool {
  :actor(actor) = performer else return may_play(world, scene, part, performer)
  hold = world.hold_on(actor)
  sets_out = max(on_the_ground(world, actor), hold.distracted_until)
  plot.is_able(performer, part)
    and not hold.is_carried
    and friendship_allows(world, scene, part, actor)
    and world.career_of(actor) is :working
    and sets_out + distance(world.place_of(actor), scene.stage) <= clock.curtain(scene)
}

// Whether this cast could be on the stage in time, if you only waited.
pub spec fn can_be_had(world: World, scene: Scene, cast: [Performer]) -> Bool {
  cast.size == scene.parts.size
    and casting.is_distinct(cast)
    and every role in 0..cast.size { may_yet_play(world, scene, scene.parts[role], cast[role]) }
}

// A lower rank is better, and you come before all of your understudies.
spec fn rank(part: Part, performer: Performer) -> Int {
  :actor(actor) = performer else return -1
  plot.talent_for(part).find(actor) else plot.talent_for(part).size
}

// Whether the performer is this part's favorite: you if you've offered, and otherwise your choice.
spec fn is_favorite(world: World, scene: Scene, part: Part, performer: Performer) -> Bool {
  if may_play(world, scene, part, :you) { return performer is :you }
  performer is :actor(actor) and world.choice_for(part) == actor
}

// Whether each role before this one goes to its favorite in both casts, or in neither.
spec fn favor_alike(
  world: World,
  scene: Scene,
  role: Int,
  cast: [Performer],
  other: [Performer],
) -> Bool {
  role <= cast.size and cast.size == scene.parts.size == other.size and every earlier in 0..role {
    is_favorite(world, scene, scene.parts[earlier], cast[earlier])
      == is_favorite(world, scene, scene.parts[earlier], other[earlier])
  }
}

// Of the favorites who have their role in only one of two casts, the highest billed is in `cast`.
// If there's no such favorite, it ranks as high.
pub spec fn is_best(world: World, scene: Scene, cast: [Performer], other: [Performer]) -> Bool {
  cast.size == scene.parts.size == other.size
    and every role, part in scene.parts {
      if favor_alike(world, scene, role, cast, other)
          and is_favorite(world, scene, part, other[role]) {
        is_favorite(world, scene, part, cast[role])
      }
    }
    and if favor_alike(world, scene, cast.size, cast, other) { ranks_as_high(scene, cast, other) }
}

// At the first role where two casts of this scene differ, `cast` has the better performer.
spec fn ranks_as_high(scene: Scene, cast: [Performer], other: [Performer]) -> Bool {
  cast.size == scene.parts.size == other.size and every role in 0..cast.size {
    if casting.agree_before(role, cast, other) {
      rank(scene.parts[role], cast[role]) <= rank(scene.parts[role], other[role])
    }
  }
}

// What you rely on, whichever cast is best: you're the Hero if you offered, a friend has no part
// but the one that you chose, and no choice is passed over without cause.
pub spec fn respects_you(world: World, scene: Scene, cast: [Performer]) -> Bool {
  cast.size == scene.parts.size and every role, part in scene.parts {
    (cast[role] is :you) == may_play(world, scene, part, :you)
      and (if cast[role] is :actor(actor) and world.hold_on(actor).is_friend {
        world.choice_for(part) == actor
      })
      and if world.choice_for(part) is some(choice) {
        cast[role] == :actor(choice)
          or cast[role] is :you
          or would_cost(world, scene, cast, role, choice)
      }
  }
}

// Whether each fair cast with this actor in the role, if there's any, displaces you or one of your
// higher-billed choices.
spec fn would_cost(world: World, scene: Scene, cast: [Performer], role: Int, actor: Actor) -> Bool {
  0 <= role < cast.size == scene.parts.size and every other: List<Performer> {
    if is_fair(world, scene, other) and other[role] == :actor(actor) {
      any higher in 0..role {
        other[higher] != cast[higher] and match cast[higher] {
          :you => true
          :actor(choice) => world.choice_for(scene.parts[higher]) == choice
        }
      }
    }
  }
}

// Whether these performers include each favorite who may play their part.
spec fn has_every_favorite(world: World, scene: Scene, performers: [Performer]) -> Bool {
  every role in 0..scene.parts.size {
    every performer: Performer {
      part = scene.parts[role]
      if is_favorite(world, scene, part, performer) and may_play(world, scene, part, performer) {
        performers.has(performer)
      }
    }
  }
}

// Only those who could play in the scene are called, and that includes each of your choices who
// could play their part. If it can be cast, they're its best cast.
pub spec fn is_right_call(world: World, scene: Scene, call: [Performer]) -> Bool {
  call.size <= scene.parts.size
    and has_every_favorite(world, scene, call)
    and every performer in call {
      any part in scene.parts { may_play(world, scene, part, performer) }
    }
    and every other: List<Performer> {
      if is_fair(world, scene, other) {
        is_fair(world, scene, call) and is_best(world, scene, call, other)
      }
    }
}

// Whether this cast can be had, and all of them who are free to set out now have been called.
pub spec fn is_on_its_way(
  world: World,
  scene: Scene,
  cast: [Performer],
  call: [Performer],
) -> Bool {
  can_be_had(world, scene, cast) and every role in 0..cast.size {
    call.has(cast[role]) or not may_play(world, scene, scene.parts[role], cast[role])
  }
}

// A part is blamed if nobody may play it, and the numbers only if every part has somebody.
pub spec fn is_true_excuse(world: World, scene: Scene, shortage: Shortage) -> Bool {
  match shortage {
    :nobody_for(part) => scene.parts.has(part)
      and every anyone: Performer { not may_play(world, scene, part, anyone) }
    :too_few => every part in scene.parts {
      any anyone: Performer { may_play(world, scene, part, anyone) }
    }
  }
}

// If a favorite were left out, putting them in would make a better cast.
proof fn is_never_left_out(
  world: World,
  scene: Scene,
  cast: [Performer],
  role: Int,
  favorite: Performer,
) {
  require is_fair(world, scene, cast) and 0 <= role < cast.size
  require every other: List<Performer> {
    if is_fair(world, scene, other) { is_best(world, scene, cast, other) }
  }

  require is_favorite(world, scene, scene.parts[role], favorite)
  require may_play(world, scene, scene.parts[role], favorite)
  claim cast.has(favorite)

  if not cast.has(favorite) {
    swapped = cast.with_item_at(role, favorite)
    prove is_fair(world, scene, swapped)
  }
}

pub proof fn best_cast_respects_you(world: World, scene: Scene, cast: [Performer]) {
  require is_fair(world, scene, cast)
  require every other: List<Performer> {
    if is_fair(world, scene, other) { is_best(world, scene, cast, other) }
  }

  claim has_every_favorite(world, scene, cast)
  claim respects_you(world, scene, cast)

  prove every role in 0..cast.size {
    every favorite: Performer {
      part = scene.parts[role]
      if is_favorite(world, scene, part, favorite) and may_play(world, scene, part, favorite) {
        cast.has(favorite)
      }
    }
  } by {
    if is_favorite(world, scene, scene.parts[role], favorite)
        and may_play(world, scene, scene.parts[role], favorite) {
      is_never_left_out(world, scene, cast, role, favorite)
    }
  }
}
