// How threadbare the epic has become, and how it shows.
import ./callsheet { Casting }
import ./page { capitalize }
import ./plot { Part, Scene }
import ./troupe { Performer }

const all_roles = Scene.all.sum(scene => scene.parts.size)

// The news arrives in less style after each scene that isn't as written.
const messengers: [Str] = [
  "A herald brings word, with a fanfare.",
  "A herald brings word, and hums the fanfare.",
  "The herald's nephew brings word.",
  "A pigeon brings word.",
  "The same pigeon brings word, on foot.",
  "Word comes on the back of a laundry list.",
  "Word is shouted over a hedge.",
  "Word comes from a man who heard it from a man.",
  "Word just sort of gets about.",
]

const moods: [Str] = [
  "\"A small adjustment,\" says the narrator.",
  "\"It's a fresh reading,\" says the narrator.",
  "\"The themes are intact,\" says the narrator.",
  "\"Homer had days like this,\" says the narrator.",
  "The narrator has stopped doing the voices.",
  "The narrator is sitting on the floor, but still narrating.",
  "The narrator asks the Muse if she has anything stronger.",
  "\"My mother wanted me to go into limericks,\" says the narrator.",
  "\"Just as foretold,\" says the narrator, daring anyone to speak.",
]

const reliefs: [Str] = [
  "The narrator is suspicious.",
  "The narrator checks behind the scenery, just in case.",
  "The narrator has put the pencil down.",
  "The understudies have started a card game.",
  "The narrator has been heard humming.",
  "The narrator is thinking about a sequel.",
  "The understudies have started a union.",
  "The narrator hardly dares breathe.",
  "So did the whole thing. The narrator, with nothing to cope with, feels oddly flat.",
]

// Counts the roles that went to an understudy or were dropped.
fn holes_in(record: [Casting], at: Int) -> Int {
  scene = Scene.all[at]
  scene.parts.size - record[at].roles(scene).count(role => not role.is_understudy())
}

fn spoiled_scenes(record: [Casting]) -> Int {
  var count = 0
  for at in 0..record.size {
    if holes_in(record, at) > 0 { count += 1 }
  }

  count
}

// Scenes that are still to come count as written, so this never rises.
pub fn percent_as_written(record: [Casting]) -> Int {
  var intact = all_roles
  for at in 0..record.size { intact -= holes_in(record, at) }
  100 * intact / all_roles
}

table condition(percent: Int) -> Str {
  85..=100 => "a little frayed"
  70..=84  => "going at the elbows"
  55..=69  => "heavily darned"
  40..=54  => "thin enough to read through"
  20..=39  => "more patch than epic"
  else     => "a hole with a hem"
}

pub fn messenger(record: [Casting], scene: Scene) -> Str {
  messengers[spoiled_scenes(record[..Int(scene)])]
}

// Sums up the state of the epic after this scene.
pub fn verdict(record: [Casting], scene: Scene) -> Text {
  at = Int(scene)
  spoiled = spoiled_scenes(record[..at])
  if holes_in(record, at) == 0 {
    return "That went exactly as written. {reliefs[at - spoiled]}"
  }

  percent = percent_as_written(record[..at + 1])
  "{moods[spoiled]} The epic is {condition(percent)} ({percent}% as written)."
}

// Owns up to the worst break in continuity, if a scene that was played has any.
pub fn continuity(record: [Casting], scene: Scene) -> Text? {
  if missing_setup(record, scene) is some(remark) { return remark }
  for role in record[Int(scene)].roles(scene) {
    before = last_to_play(record[..Int(scene)], role.part) else continue
    if before == role.performer { continue }
    return "{capitalize(role.part.title)} was {before.title()} when last seen. {explanation(scene)}"
  }

  none
}

fn missing_setup(record: [Casting], scene: Scene) -> Str? {
  match scene {
    :despair if record[Int(Scene.prophecy)] is :short(_) =>
      "The Hero and the Mentor had not been introduced."
    :battle if record[Int(Scene.gift)] is :short(_) =>
      "Nobody asked where the weapon had come from."
    :rescue if record[Int(Scene.abduction)] is :short(_) =>
      "As there had been no abduction, the Captive had gone up there specially."
    :coronation if record[Int(Scene.rescue)] is :short(_) =>
      "Never having been rescued, the Captive had come by bus."
    else => none
  }
}

fn last_to_play(record: [Casting], part: Part) -> Performer? {
  for at, outcome in reverse record {
    for role in outcome.roles(Scene.all[at]) {
      if role.part == part { return role.performer }
    }
  }

  none
}

table explanation(scene: Scene) -> Str {
  :gift       => "The narrator blames the light off the water."
  :riddle     => "Travel changes one."
  :despair    => "It has been a long day for everyone."
  :battle     => "The narrator puts it down to sorcery."
  :rescue     => "The narrator calls this character development."
  :coronation => "The family has agreed not to mention it."
  else        => "The narrator hopes you won't dwell on it."
}
