// Where everyone is, and what you have done to them. Only `act` changes what's yours.
import ./clock { Time }
import ./map { Direction, Place, distance }
import ./plot { Part, Scene }
import ./troupe { Actor }

pub const arm_room = 4
const max_thrown_bulk = 1
pub const pies_per_lunch = 3
pub const distraction_turns = 9

const actor_count = Actor.all.size
const part_count = Part.all.size

// Something that you can do in one turn.
pub type Action =
  | wait
  | walk(Place)
  | carry(Actor)
  | put_down(Actor)
  | throw(Actor, Direction)
  | befriend(Actor)
  | dismiss(Actor)
  | distract(Actor)
  | choose(Actor, Part)
  | eat
  | volunteer(Scene)

pub type Refusal =
  | no_road
  | not_here(Actor)
  | already_carried(Actor)
  | arms_full(Actor)
  | not_carried(Actor)
  | too_big(Actor)
  | would_follow(Actor)
  | already_friend(Actor)
  | no_pie(Actor)
  | not_friend(Actor)
  | not_able(Actor, Part)
  | resigned(Actor)
  | no_scene_left(Part)
  | already_chosen(Actor, Part)
  | not_at_inn
  | no_hero(Scene)
  | not_on_stage(Scene)

// The ways in which you're keeping an actor from the narrator.
pub data Hold { is_carried: Bool = false, is_friend: Bool = false, distracted_until: Int = 0 }

pub data Player {
  place: Place = :racecourse,
  pies: Size = 1,
  holds: [Hold; actor_count] = [Hold {}; actor_count],
  choices: [Actor?; part_count] = [none; part_count],
  volunteered_for: Scene? = none,
  deeds: List<Action> = [],
}

// An actor who resigns goes to lunch. Once you've held them, they stay wherever you leave them.
pub type Career = working | lunching | retired

pub type World {
  pub readonly now: Time = clock.opening,
  pub readonly player: Player = Player {},
  // Whoever you've thrown in this turn. That was their one road, so they go no further until the
  // next.
  pub readonly just_thrown: Actor? = none,
  places: [Place; actor_count],
  careers: [Career; actor_count] = [Career.working; actor_count],
}
  // Whoever comes along with you is where you are, and nowhere else.
  claim every actor: Actor {
    if comes_along(actor, @player.holds[Int(actor)]) { @places[Int(actor)] == @player.place }
  }
  // An offer to play the Hero is one that you made.
  claim if @player.volunteered_for is some(scene) { @player.deeds.has(:volunteer(scene)) }
  // Nobody is your choice for two parts.
  claim every part: Part, other: Part {
    if @player.choices[Int(part)] is some(actor) and @player.choices[Int(other)] == actor {
      part == other
    }
  }
  // Nothing but your own action changes you, your holds, or the place of anyone that you hold.
  claim every pub method except [act] { leaves_you_alone(old self, self) }

pub spec fn leaves_you_alone(before: World, after: World) -> Bool {
  after.player == before.player and every actor: Actor {
    if not before.is_free(actor) { after.place_of(actor) == before.place_of(actor) }
  }
}

pub spec fn nobody_outruns_you(before: World, after: World) -> Bool {
  every actor: Actor { distance(before.place_of(actor), after.place_of(actor)) <= 1 }
}

// The world as it would be if nobody's career had changed since an earlier time.
pub spec fn World.with_careers_of(self, earlier: World) -> World {
  World { ..self, careers: earlier.careers }
}

pub fn World.new() -> World {
  var places = [Place.racecourse; actor_count]
  for at, actor in Actor.all { places[at] = actor.home }
  World { places }
}

pub fn World.place_of(self, actor: Actor) -> Place { @places[Int(actor)] }

pub fn World.hold_on(self, actor: Actor) -> Hold { @player.holds[Int(actor)] }

pub fn World.career_of(self, actor: Actor) -> Career { @careers[Int(actor)] }

pub fn World.choice_for(self, part: Part) -> Actor? { @player.choices[Int(part)] }

pub fn World.is_chosen(self, actor: Actor) -> Bool { @player.choices.has(actor) }

pub fn World.is_here(self, actor: Actor) -> Bool { @place_of(actor) == @player.place }

pub fn World.is_distracted(self, actor: Actor) -> Bool { @now < @hold_on(actor).distracted_until }

// Whether the narrator may move them. A friend isn't free to go anywhere, even to play their part.
pub fn World.is_free(self, actor: Actor) -> Bool {
  hold = @hold_on(actor)
  not (hold.is_carried or hold.is_friend or @is_distracted(actor))
}

pub fn World.carried(self) -> List<Actor> { Actor.all.filter(actor => @hold_on(actor).is_carried) }

pub fn World.friends(self) -> List<Actor> { Actor.all.filter(actor => @hold_on(actor).is_friend) }

pub fn World.lunches(self) -> Int { @player.deeds.count(deed => deed is :eat) }

fn World.is_still_to_come(self, part: Part) -> Bool {
  Scene.all.any(scene => @now < clock.curtain(scene) and scene.parts.has(part))
}

// A befriended prop is loyal, but has no legs.
pub fn comes_along(actor: Actor, hold: Hold) -> Bool {
  hold.is_carried or (hold.is_friend and actor.kind is :creature)
}

// How much of your arms is taken up. It doesn't rely on `carried`, which the code uses.
spec fn load(world: World) -> Int {
  Actor.all.filter(actor => world.hold_on(actor).is_carried).sum(actor => actor.bulk)
}

// What you may do, written apart from the code that refuses the rest.
spec fn is_allowed(action: Action, world: World) -> Bool {
  you = world.player
  match action {
    :wait => true
    :walk(place) => distance(you.place, place) == 1
    :carry(actor) => world.place_of(actor) == you.place
      and not world.hold_on(actor).is_carried
      and load(world) + actor.bulk <= 4
    :put_down(actor) => world.hold_on(actor).is_carried
    :throw(actor, direction) => world.hold_on(actor).is_carried
      and actor.bulk == 1
      and (actor.kind is :prop or not world.hold_on(actor).is_friend)
      and you.place.neighbor(direction) is not none
    :befriend(actor) =>
      world.place_of(actor) == you.place and not world.hold_on(actor).is_friend and you.pies > 0
    :dismiss(actor) => world.place_of(actor) == you.place and world.hold_on(actor).is_friend
    :distract(actor) => world.place_of(actor) == you.place
    :choose(actor, part) => world.place_of(actor) == you.place
      and plot.talent_for(part).has(actor)
      and world.career_of(actor) is :working
      and any scene: Scene { scene.parts.has(part) and clock.curtain(scene) > world.now }
      and world.choice_for(part) != actor
    :eat => you.place is :inn
    :volunteer(scene) => you.place == scene.stage and scene.parts.has(:hero)
  }
}

// Returns why you can't do this now, or none if you can.
pub fn World.refusal(self, action: Action) -> Refusal? {
  claim (result is none) == is_allowed(action, self)

  match action {
    :walk(place) if distance(@player.place, place) != 1 => :no_road
    :put_down(actor) | :throw(actor, _) if not @hold_on(actor).is_carried => :not_carried(actor)
    :throw(actor, _) if actor.bulk > max_thrown_bulk => :too_big(actor)
    :throw(actor, _) if @hold_on(actor).is_friend and actor.kind is :creature =>
      :would_follow(actor)
    :throw(_, direction) if @player.place.neighbor(direction) is none => :no_road
    :dismiss(actor) if not @hold_on(actor).is_friend => :not_friend(actor)
    :carry(actor) | :befriend(actor) | :dismiss(actor) | :distract(actor) if not @is_here(actor) =>
      :not_here(actor)
    :carry(actor) if @hold_on(actor).is_carried => :already_carried(actor)
    :carry(actor) if @carried().sum(other => other.bulk) + actor.bulk > arm_room =>
      :arms_full(actor)
    :befriend(actor) if @hold_on(actor).is_friend => :already_friend(actor)
    :befriend(actor) if @player.pies == 0 => :no_pie(actor)
    :choose(actor, _) if not @is_here(actor) => :not_here(actor)
    :choose(actor, part) if not plot.is_able(:actor(actor), part) => :not_able(actor, part)
    :choose(actor, _) if @career_of(actor) is not :working => :resigned(actor)
    :choose(_, part) if not @is_still_to_come(part) => :no_scene_left(part)
    :choose(actor, part) if @choice_for(part) == actor => :already_chosen(actor, part)
    :eat if @player.place is not :inn => :not_at_inn
    :volunteer(scene) if not scene.parts.has(:hero) => :no_hero(scene)
    :volunteer(scene) if @player.place != scene.stage => :not_on_stage(scene)
    else => none
  }
}

pub fn World.act(edit self, action: Action) {
  claim fails == ((old self).refusal(action) is not none)
  claim if fails { self == old self } else { is_done(action, self) }
  claim if succeeds { is_all_you_did(action, old self, self) }
  claim @now == old @now and nobody_outruns_you(old self, self)
  claim @careers == old @careers
  claim @just_thrown
    == if succeeds and action is :throw(actor, _) { actor } else { old @just_thrown }
  claim every actor: Actor {
    is_brought = succeeds and comes_along(actor, @hold_on(actor))
    if not (succeeds and throws(action, actor)) {
      @place_of(actor) == if is_brought { @player.place } else { (old self).place_of(actor) }
    }
  }

  if @refusal(action) is some(refusal) { fail refusal }
  match action {
    :wait => {}
    :walk(place) => @walk(place)
    :carry(actor) => @player.holds[Int(actor)].is_carried = true
    :put_down(actor) => @player.holds[Int(actor)].is_carried = false
    :throw(actor, direction) => @throw(actor, direction)
    :befriend(actor) => {
      @player.pies -= 1
      @player.holds[Int(actor)].is_friend = true
    }
    :dismiss(actor) => @player.holds[Int(actor)].is_friend = false
    :distract(actor) => @player.holds[Int(actor)].distracted_until = @now + distraction_turns
    :choose(actor, part) => @choose(actor, part)
    :eat => @player.pies = pies_per_lunch
    :volunteer(scene) => @player.volunteered_for = scene
  }

  @player.deeds.push(action)
}

// The world partway through a turn, when you have acted and the narrator hasn't yet.
pub spec fn World.just_after(self, action: Action) -> World {
  var world = self
  world.act(action) catch _ {}
  world
}

pub spec fn throws(action: Action, actor: Actor) -> Bool {
  action is :throw(thrown, _) and thrown == actor
}

// Whether the world shows that you took this action.
pub spec fn is_done(action: Action, world: World) -> Bool {
  match action {
    :wait => true
    :walk(place) => world.player.place == place
    :carry(actor) => world.hold_on(actor).is_carried and world.is_here(actor)
    :put_down(actor) => not world.hold_on(actor).is_carried
    :throw(actor, direction) => not world.hold_on(actor).is_carried
      and world.player.place.neighbor(direction) == world.place_of(actor)
    :befriend(actor) => world.hold_on(actor).is_friend
    :dismiss(actor) => not world.hold_on(actor).is_friend
    :distract(actor) => world.is_distracted(actor)
    :choose(actor, part) => world.choice_for(part) == actor
    :eat => world.player.pies == pies_per_lunch
    :volunteer(scene) => world.player.volunteered_for == scene
  }
}

// Whether you, your holds and your choices show this one action, and nothing else.
pub spec fn is_all_you_did(action: Action, before: World, after: World) -> Bool {
  was = before.player
  place = if action is :walk(goal) { goal } else { was.place }
  offer: Scene? = if action is :volunteer(scene) { scene } else { was.volunteered_for }
  pies: Int = match action {
    :eat => 3
    :befriend(_) => was.pies - 1
    else => was.pies
  }

  after.player.deeds == was.deeds + [action]
    and after.player.place == place
    and after.player.volunteered_for == offer
    and after.player.pies == pies
    and every actor: Actor { is_held_as_you_chose(action, actor, before, after) }
    and every part: Part { after.choice_for(part) == choice_after(action, part, before) }
}

// A choice lasts until you choose someone else for the part, or another part for them.
spec fn choice_after(action: Action, part: Part, before: World) -> Actor? {
  was = before.choice_for(part)
  :choose(actor, chosen_part) = action else return was
  if chosen_part == part { actor } else if was == actor { none } else { was }
}

spec fn is_held_as_you_chose(action: Action, actor: Actor, before: World, after: World) -> Bool {
  was = before.hold_on(actor)
  now = after.hold_on(actor)
  until = if action == :distract(actor) { before.now + 9 } else { was.distracted_until }
  is_let_go = action == :put_down(actor) or throws(action, actor)
  now.is_carried == (action == :carry(actor) or (was.is_carried and not is_let_go))
    and now.is_friend
      == (action == :befriend(actor) or (was.is_friend and action != :dismiss(actor)))
    and now.distracted_until == until
}

fn World.walk(edit self, place: Place) {
  var places = @places
  for at, actor in Actor.all {
    if comes_along(actor, @hold_on(actor)) { places[at] = place }
  }

  @places = places
  @player.place = place
}

fn World.throw(edit self, actor: Actor, direction: Direction) {
  proved require is_allowed(:throw(actor, direction), self)

  landing = @player.place.neighbor(direction) else panic("a throw with no road is refused")
  @player.holds[Int(actor)].is_carried = false
  @places[Int(actor)] = landing
  @just_thrown = actor
}

fn World.choose(edit self, actor: Actor, part: Part) {
  if @player.choices.find(actor) is some(earlier) { @player.choices[earlier] = none }
  @player.choices[Int(part)] = actor
}

// A friend is held already, and so never sets off for lunch.
pub spec fn career_on_resigning(world: World, actor: Actor) -> Career {
  if world.hold_on(actor).is_friend { :retired } else { :lunching }
}

pub fn World.resign(edit self, actor: Actor) {
  claim @now == old @now and @places == old @places and @just_thrown == old @just_thrown
  claim every other: Actor {
    @career_of(other)
      == if other == actor { career_on_resigning(self, actor) } else { (old self).career_of(other) }
  }

  @careers[Int(actor)] = if @hold_on(actor).is_friend { :retired } else { :lunching }
}

pub spec fn career_next_turn(world: World, actor: Actor) -> Career {
  career = world.career_of(actor)
  if career is :lunching and not world.is_free(actor) { :retired } else { career }
}

// Lets a turn pass, in which each free actor travels one road toward their goal, unless they've
// already been thrown along one.
pub fn World.pass_turn(edit self, goal_of: fn(Actor) -> Place) {
  proved require @now < clock.closing
  claim @now == old @now + 1 and nobody_outruns_you(old self, self)
  claim every actor: Actor { @career_of(actor) == career_next_turn(old self, actor) }
  claim @just_thrown is none
  claim every actor: Actor {
    if old @just_thrown == actor {
      @place_of(actor) == (old self).place_of(actor)
    } else if (old self).is_free(actor) {
      @place_of(actor) == (old self).place_of(actor).toward(goal_of(actor))
    }
  }

  var places = @places, careers = @careers
  for at, actor in Actor.all {
    if @is_free(actor) {
      if @just_thrown != actor { places[at] = @places[at].toward(goal_of(actor)) }
    } else if careers[at] is :lunching {
      careers[at] = :retired
    }
  }

  @places = places
  @careers = careers
  @just_thrown = none
  @now += 1
}
