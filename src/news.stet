// Tells the player what the narrator did in a turn.
import ./callsheet { Role, Shortage }
import ./clock
import ./narrator { Epic }
import ./page { Page, capitalize }
import ./plot { Scene }
import ./reviews
import ./script
import ./troupe { Actor, titles }
import ./views
import ./wear
import ./world { Action, World }

pub fn report(before: Epic, action: Action, after: Epic, edit page: Page) {
  scene = before.next_scene() else panic("a turn was taken")
  is_curtain = after.record.size > before.record.size

  page.say_all(recoveries(before.world, after.world))

  // A scene that's lost at the last moment gets no warning, as it's about to be dropped.
  is_dropped = is_curtain and after.casting_of(scene) is :short(_)
  if not is_dropped { page.say_all(recasting(before, after, scene)) }
  page.say_all(traffic(before.world, action, after.world, scene))
  if is_curtain {
    tell_scene(after, scene, edit page)
    page.say_all(resignations(before.world, after.world) + [wear.verdict(after.record, scene)])
    announce(after, edit page)
  }
}

// Gives notice of the next scene and its cast.
pub fn announce(epic: Epic, edit page: Page) {
  scene = epic.next_scene() else return
  notice = "Next, {scene.stage.located()} at {clock.show(clock.curtain(scene))}: {scene.heading()}"
  page.say(match epic.casting_of(scene) {
    :cast(_) => "{notice}, with {views.billing(epic.call_sheet())}."
    :short(shortage) => "{notice}. {warning(epic.world, scene, shortage)}"
  })
}

fn recoveries(before: World, after: World) -> List<Text> {
  Actor.all
    .filter(actor => before.is_distracted(actor) and not after.is_distracted(actor))
    .map(actor => "{actor.capitalized_title()} is no longer distracted.")
}

fn recasting(before: Epic, after: Epic, scene: Scene) -> List<Text> {
  was = before.casting_of(scene)
  now = after.casting_of(scene)
  match (was, now) {
    (:short(_), :short(_)) => {
      latest = forecast(after.world, scene)
      if latest == forecast(before.world, scene) { [] } else { [latest] }
    }
    (:cast(_), :short(shortage)) => [
      "The narrator turns the cast list over, and the back is blank.",
      warning(after.world, scene, shortage),
    ]
    (:short(_), :cast(_)) => [
      "Scene {scene.numeral} is back on, with {views.billing(now.roles(scene))}.",
    ]
    (:cast(old_cast), :cast(_)) => {
      var changes = List<Text>()
      for at, role in now.roles(scene) {
        if role.performer == old_cast[at] { continue }
        changes.push(
          "{role.part.title} passes from {old_cast[at].title()} to {role.performer.title()}"
        )
      }

      if changes.is_empty() {
        []
      } else {
        ["The narrator's pencil scratches: {page.listing(changes)}."]
      }
    }
  }
}

fn warning(world: World, scene: Scene, shortage: Shortage) -> Text {
  "{excuse(shortage)} {forecast(world, scene)}"
}

// Says what will become of a scene that has no cast, if the player only waits.
fn forecast(world: World, scene: Scene) -> Text {
  if callsheet.can_cast_in_time(world, scene) {
    "A distraction will wear off in time to save Scene {scene.numeral}."
  } else {
    "As things stand, Scene {scene.numeral} will be dropped."
  }
}

fn excuse(shortage: Shortage) -> Text {
  match shortage {
    :nobody_for(part) =>
      "{capitalize(part.title)} has to {part.demand}, and nobody who can is free and near enough."
    :too_few => "There are too few players to go round, and nobody can play two parts at once."
  }
}

// Reports who came to or left the place where the player stayed. Being thrown isn't an exit.
fn traffic(before: World, action: Action, after: World, scene: Scene) -> List<Text> {
  if before.player.place != after.player.place { return [] }
  var left = Actor.all.filter(actor => before.is_here(actor) and not after.is_here(actor))
  if action is :throw(thrown, _) { left.retain(actor => actor != thrown) }
  came = Actor.all.filter(actor => after.is_here(actor) and not before.is_here(actor))
  var sentences = List<Text>()
  for is_working, party in left.group_by(actor => before.career_of(actor) is :working) {
    verb = if party.size == 1 { "Exit" } else { "Exeunt" }
    goal = if is_working { "the {scene.stage.name}" } else { "lunch" }
    sentences.push("{verb} {travelers(party)}, for {goal}.")
  }

  if not came.is_empty() { sentences.push("Enter {travelers(came)}.") }
  sentences
}

fn travelers(actors: [Actor]) -> Text {
  page.listing(actors.map(actor => {
    if actor.kind is :prop { "a stagehand with {actor.title()}" } else { actor.title() }
  }))
}

fn tell_scene(epic: Epic, scene: Scene, edit page: Page) {
  outcome = epic.record[Int(scene)]
  heading = "=== {clock.show(epic.world.now)}  {scene.heading()}"
  page.block([if outcome is :cast(_) { "{heading} ===" } else { "{heading}: DROPPED ===" }])
  if epic.world.player.place != scene.stage { page.say(wear.messenger(epic.record, scene)) }
  match outcome {
    :cast(_) => {
      page.say(script.story(scene, outcome.roles(scene)))
      var remarks = reviews.notices(epic.record, scene)
      if wear.continuity(epic.record, scene) is some(remark) { remarks.push(remark) }
      load = epic.world.carried()
      if outcome is :cast(cast) and cast.has(:you) and not load.is_empty() {
        remarks.push("You did it all without putting down {titles(load)}.")
      }

      page.say_all(remarks)
    }
    :short(shortage) => page.say("{excuse(shortage)} {script.loss(scene)}")
  }
}

fn resignations(before: World, after: World) -> List<Text> {
  Actor.all
    .filter(actor => before.career_of(actor) is :working and after.career_of(actor) is not :working)
    .map(actor => "{actor.capitalized_title()} resigns{parting_shot(actor)}.")
}

table parting_shot(actor: Actor) -> Str {
  :wizard => ", having foreseen the reviews"
  :naiad  => ": she did not hold her breath since Tuesday for this"
  :sword  => " on the advice of its insurers"
  :troll  => ", saying that it used to be about the riddles"
  :dragon => " from where he lies, without opening his eyes"
  :prince => " to spend more time with his portrait"
  :crown  => ", or as it prefers to say, abdicates"
  else    => ""
}
