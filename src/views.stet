// What the player can look at. None of it takes any time.
import ./callsheet { Casting, Role }
import ./clock
import ./map { Direction, Place, distance }
import ./narrator { Epic }
import ./page { Page, capitalize, labeled, listing }
import ./plot { Part, Scene }
import ./troupe { Actor, Performer, titles }

table scenery(place: Place) -> Str {
  :tower      => "It has four hundred steps on the inside and, it turns out, a ramp at the back."
  :cave       => "Dread drips from the roof. Someone has put down a saucer to catch it."
  :castle     => "The front is magnificent. The back is held up by two planks."
  :wood       => "It is dark and trackless, apart from the picnic area."
  :bridge     => "It spans a chasm of terrible renown, about knee deep."
  :market     => "Nothing in the plot happens here, and everyone looks very well on it."
  :pond       => "The script calls it the Lake of Sorrows. The ducks call it a pond."
  :racecourse => "There is bunting, a grandstand, and a dent in the turf of about your size."
  :inn        => "The Second Helping has a fire, a free table, and lunch at all hours."
}

pub fn look(epic: Epic, edit page: Page) {
  place = epic.world.player.place
  page.say("You are {place.located()}. {scenery(place)}")

  var sentences = List<Text>()
  around = Actor.all.filter(
    actor => epic.world.is_here(actor) and not epic.world.hold_on(actor).is_carried
  )
  if not around.is_empty() {
    sentences.push("You see {listing(around.map(actor => introduce(epic, actor)))}.")
  }

  roads =
    Direction.all.filter_map(way => place.neighbor(way).map(to => "{way.name} to the {to.name}"))
  sentences.push("Roads lead {listing(roads)}.")
  page.say_all(sentences)
}

fn introduce(epic: Epic, actor: Actor) -> Text {
  notes = notes_on(epic, actor)
  if notes.is_empty() { actor.title() } else { "{actor.title()} ({notes.join(", ")})" }
}

// Returns the parts of the actor's label, in order.
fn notes_on(epic: Epic, actor: Actor) -> List<Text> {
  hold = epic.world.hold_on(actor)
  var notes = List<Text>()
  if hold.is_carried {
    notes.push("in your arms")
  } else if hold.is_friend {
    notes.push("your friend")
  }

  if epic.world.is_distracted(actor) {
    notes.push("distracted until {clock.show(hold.distracted_until)}")
  }

  if epic.world.career_of(actor) is not :working {
    notes.push("resigned")
  } else if billed_as(epic, actor) is some(role) {
    notes.push(role)
  }

  notes
}

// Returns none for an actor with no role in the next scene.
fn billed_as(epic: Epic, actor: Actor) -> Text? {
  sheet = epic.call_sheet()
  role = try sheet.first_where(role => role.performer == :actor(actor))
  "cast as {role.part.title}"
}

pub fn examine(epic: Epic, actor: Actor, edit page: Page) {
  parts = Part.all.filter(part => plot.is_able(:actor(actor), part)).map(part => "{part.title}")
  page.say_all([
    "{capitalize(introduce(epic, actor))} is {epic.world.place_of(actor).located()}.",
    "Able to play: {listing(parts)}.",
  ])
}

pub fn lineup(epic: Epic, part: Part, edit page: Page) {
  choice = epic.world.choice_for(part)
  line = plot.talent_for(part).sorted_by(actor => choice != actor)
  var sentences: List<Text> = [
    "In line for {part.title}: {listing(line.map(actor => introduce(epic, actor)))}.",
  ]
  if choice is some(actor) { sentences.push("Your choice is {actor.title()}.") }
  page.say_all(sentences)
}

pub fn inventory(epic: Epic, edit page: Page) {
  carried = epic.world.carried()
  friends = epic.world.friends()
  var sentences: List<Text> = ["You have {epic.world.player.pies.with_noun("pie", "pies")}."]
  sentences.push(
    if carried.is_empty() { "Your arms are empty." } else { "You are carrying {titles(carried)}." }
  )
  if not friends.is_empty() { sentences.push("You are friends with {titles(friends)}.") }
  choices = Part.all.filter_map(part => {
    Role { part, performer: :actor(try epic.world.choice_for(part)) }
  })

  if not choices.is_empty() { sentences.push("You have cast {billing(choices)}.") }
  page.say_all(sentences)
}

pub fn who(epic: Epic, edit page: Page) {
  var lines = List<Text>()
  for place in Place.all {
    there = Actor.all.filter(actor => epic.world.place_of(actor) == place)
    var names = there.map(actor => introduce(epic, actor))
    if place == epic.world.player.place { names.insert(0, "you") }
    lines.append(
      labeled("  {place.name}", 14, if names.is_empty() { "nobody" } else { listing(names) })
    )
  }

  page.block(lines)
}

pub fn chart(epic: Epic, edit page: Page) {
  var lines = List<Text>()
  for row in Place.all.chunks(3) {
    if not lines.is_empty() { lines.push("     |".pad_end(20).repeat(3).trim_end()) }
    cells = row.map(place => {
      you = if place == epic.world.player.place { " @" } else { "" }
      stage = if epic.next_scene()?.stage == place { " *" } else { "" }
      label = "{place.name}{you}{stage} "
      if place.column < 2 { label.pad_end(19, '-') } else { label }
    })

    lines.push("   {cells.join(" ").trim_end()}")
  }

  page.block(lines)
  page.say("@ is you, and * is the next scene. Each road takes ten minutes.")
}

pub fn program(epic: Epic, edit page: Page) {
  var lines = List<Text>()
  for at, scene in Scene.all {
    state = if epic.record.get(at) is some(outcome) {
      if outcome is :cast(_) { "Played by {billing(outcome.roles(scene))}." } else { "DROPPED." }
    } else if epic.next_scene() == scene {
      outlook(epic, scene)
    } else {
      "Needs {listing(scene.parts.map(part => "{part.title}"))}."
    }

    label = clock.show(clock.curtain(scene)).pad_start(7)
    lines.append(labeled(label, 9, "{scene.heading()}, {scene.stage.located()}. {state}"))
  }

  page.block(lines)
}

// Says how the next scene stands.
fn outlook(epic: Epic, scene: Scene) -> Text {
  sheet = epic.call_sheet()
  if not sheet.is_empty() { return "Next, with {billing(sheet)}." }
  if callsheet.can_cast_in_time(epic.world, scene) {
    "Next, once a distraction wears off."
  } else {
    "Next, but it has no cast."
  }
}

// Lists roles as in "the ostrich as the Hero and the goat as the Noble Steed".
pub fn billing(roles: [Role]) -> Text {
  listing(roles.map(role => "{role.performer.title()} as {role.part.title}"))
}

// Returns the line that stands in for a prompt.
pub fn status(epic: Epic, scene: Scene) -> Text {
  place = epic.world.player.place
  stage = if place == scene.stage { "here" } else { scene.stage.located() }
  curtain = clock.show(clock.curtain(scene))
  "[{clock.show(epic.world.now)}, {place.located()}. Scene {scene.numeral} is {stage} at {curtain}.]"
}
