// Works out who played what, and lists it.
import ./callsheet { Casting }
import ./narrator { Epic }
import ./page { Page, capitalize, labeled, listing }
import ./plot { Part, Scene }
import ./troupe { Actor, Performer, titles }

pub data Credit { scene: Scene, part: Part }

const label_width = 19

spec fn did_play(record: [Casting], performer: Performer, credit: Credit) -> Bool {
  record.get(Int(credit.scene)) is some(:cast(cast)) and is_cast_as(cast, performer, credit)
}

spec fn is_cast_as(cast: [Performer], performer: Performer, credit: Credit) -> Bool {
  any role in 0..credit.scene.parts.size {
    credit.scene.parts[role] == credit.part and cast.get(role) == performer
  }
}

spec fn has_no_repeats(credits: [Credit]) -> Bool {
  every later in 0..credits.size {
    every earlier in 0..later { credits[earlier] != credits[later] }
  }
}

// Returns what the performer has played, in order.
pub fn earned(record: [Casting], performer: Performer) -> List<Credit> {
  claim every credit: Credit { result.has(credit) == did_play(record, performer, credit) }
  claim has_no_repeats(result)  // The ballad counts them.

  var credits = List<Credit>()
  for at, scene in Scene.all {
    invariant every credit: Credit {
      credits.has(credit) == (Int(credit.scene) < at and did_play(record, performer, credit))
    }

    some(:cast(cast)) = record.get(Int(scene)) else continue
    credits.append(earned_in(scene, cast, performer))
  }

  credits
}

fn earned_in(scene: Scene, cast: [Performer], performer: Performer) -> List<Credit> {
  claim every credit: Credit {
    result.has(credit) == (credit.scene == scene and is_cast_as(cast, performer, credit))
  }

  claim has_no_repeats(result)

  var credits = List<Credit>()
  for role, part in scene.parts {
    invariant every credit: Credit {
      credits.has(credit)
        == (credit.scene == scene and any earlier in 0..role {
          scene.parts[earlier] == credit.part and cast.get(earlier) == performer
        })
    }

    if cast.get(role) == performer { credits.push(Credit { scene, part }) }
  }

  credits
}

// Returns those who played the most roles, or nobody if every scene was dropped.
pub fn stars(record: [Casting]) -> List<Performer> {
  most = troupe.everyone().map(performer => earned(record, performer).size).max()
  if most == 0 { return [] }
  troupe.everyone().filter(performer => earned(record, performer).size == most)
}

pub fn roll(epic: Epic, edit page: Page) {
  var lines: List<Text> = ["THE CREDITS"], idle = List<Text>()
  for performer in troupe.everyone() {
    credits = earned(epic.record, performer)
    if credits.is_empty() {
      idle.push(performer.title())
    } else {
      lines.append(entry(capitalize(performer.title()), parts_played(credits)))
    }
  }

  dropped = Scene.all.filter(scene => epic.record.get(Int(scene)) is some(:short(_)))
  deeds = epic.world.player.deeds
  chosen = Actor.all.filter(actor => Part.all.any(part => deeds.has(:choose(actor, part))))
  page.block(lines)
  page.block(
    [
      entry("Played no part", listing(idle)),
      entry("Scenes dropped", listing(dropped.map(scene => "{scene.title} ({scene.numeral})"))),
      entry("You befriended", titles(Actor.all.filter(actor => deeds.has(:befriend(actor))))),
      entry("You distracted", titles(Actor.all.filter(actor => deeds.has(:distract(actor))))),
      entry("You carried", titles(Actor.all.filter(actor => deeds.has(:carry(actor))))),
      entry("You cast", titles(chosen)),
      entry("Fell off", "you"),
    ].flat_map(rows => rows)
  )
}

// An entry with no text has no lines.
fn entry(label: Str, text: Str) -> List<Text> {
  if text.is_empty() { [] } else { labeled("  {label}", label_width, text) }
}

// Lists credits as in "the Hero (I, II); the Dread Beast (IV)".
fn parts_played(credits: [Credit]) -> Text {
  var parts = List<Text>()
  for part, same_part in credits.group_by(credit => credit.part) {
    parts.push("{part.title} ({same_part.map(credit => credit.scene.numeral).join(", ")})")
  }

  parts.join("; ")
}
