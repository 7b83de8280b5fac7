import ./plays
import ./wording

fn shown(view: fn(edit Page)) -> Page {
  var page = Page()
  view(edit page)
  page
}

test "a look says who is here, what they're up to, and where the roads go" {
  text = shown((edit page) => look(plays.after([:distract(:squire)]), edit page)).unwrapped()
  expect text.contains(
    "You see the ostrich (cast as the Hero) and the squire (distracted until 1:00)."
  )
  expect text.contains("Roads lead north to the bridge, east to the inn and west to the pond.")
}

test "the map marks you and the next scene" {
  lines = shown((edit page) => chart(plays.after([:walk(:inn)]), edit page)).lines
  expect lines[..5] == [
    "   tower ------------- cave -------------- castle",
    "     |                   |                   |",
    "   wood -------------- bridge ------------ market",
    "     |                   |                   |",
    "   pond -------------- racecourse * ------ inn @",
  ]
}

test "the program shows what was played, what was dropped and what's to come" {
  expect shown((edit page) => program(plays.heckled(), edit page))
    .unwrapped()
    .contains(
      "Played by the cook as the Hero and the goat as the Noble Steed. "
        + "1:00 Scene II, The Prophecy, in the wood. DROPPED."
    )
  expect shown((edit page) => program(Epic(), edit page))
    .unwrapped()
    .contains("Needs the Hero and the Wise Mentor.")
}

test "the program gives each part to whoever played it" (seed: u32) {
  epic = plays.random_day(seed)
  entries = shown((edit page) => program(epic, edit page)).unwrapped()
  for at, entry in entries.split_text("Scene ").list()[1..] {
    match epic.record[at] {
      :cast(cast) => expect wording.billed(entry, Scene.all[at]) == cast
      :short(_) => expect entry.contains("DROPPED") and not entry.contains(" as ")
    }
  }
}

test "the program says whether a scene with no cast would be played if you waited" (seed: u32) {
  _ = plays.play_at_random(:saboteur, seed, (_, _, epic) => {
    scene = epic.next_scene() else return
    is_short = callsheet.cast_scene(epic.world, scene) is :short(_)
    is_played = plays.is_played_if_you_wait(epic, scene)
    text = shown((edit page) => program(epic, edit page)).unwrapped()
    expect text.contains("Next, once a distraction wears off.") == (is_short and is_played)
    expect text.contains("Next, but it has no cast.") == not is_played
  })
}

test "the inventory has your pies, your load and your friends" {
  epic = plays.after([:carry(:ostrich), :befriend(:squire)])
  expect shown((edit page) => inventory(epic, edit page)).unwrapped()
    == "You have 0 pies. You are carrying the ostrich. You are friends with the squire."
}

test "everyone is listed in exactly one place" (seed: u32) {
  epic = plays.random_day(seed)
  text = shown((edit page) => who(epic, edit page)).unwrapped()
  for actor in Actor.all { expect text.count(actor.title()) == 1 }
}

test "everyone is listed where they are" (seed: u32) {
  epic = plays.random_day(seed)
  var rows = Map<Text, Text>(), label = ""
  for line in shown((edit page) => who(epic, edit page)).lines {
    if line.is_empty() { continue }
    if not line[..14].is_blank() { label = line[..14].trim() }
    rows.get_or_insert(label, "").add(" {line[14..]}")
  }

  expect rows.get(epic.world.player.place.name) is some(row) and row.starts_with(" you")
  for actor in Actor.all {
    expect rows.get(epic.world.place_of(actor).name) is some(row) and row.contains(actor.title())
  }
}

expect status(Epic(), :race) == "[11:30, at the racecourse. Scene I is here at 12:00.]"

test "nobody is shown as cast, held or resigned unless they are" (seed: u32) {
  _ = plays.play_at_random(:saboteur, seed, (_, _, epic) => {
    text = shown((edit page) => who(epic, edit page)).unwrapped()
    for actor in Actor.all {
      hold = epic.world.hold_on(actor)
      facts = [
        ("in your arms", hold.is_carried),
        ("your friend", hold.is_friend),
        ("distracted until ", epic.world.now < hold.distracted_until),
        ("resigned", epic.world.career_of(actor) is not :working),
      ]

      // The label begins with the first of these that's true.
      first_true = facts.find_where(((_, is_true)) => is_true)
      for at, (label, _) in facts {
        expect text.contains("{actor.title()} ({label}") == (first_true == at)
      }

      shown_label = text.cut_text("{actor.title()} (").1?.cut(')').0 else ""
      has_resigned = epic.world.career_of(actor) is not :working
      expect shown_label.ends_with("resigned") == has_resigned
      expect shown_label.ends_with(", resigned") == (has_resigned and not epic.world.is_free(actor))

      for part in Part.all {
        is_cast = epic.call_sheet().has(Role { part, performer: :actor(actor) })
        expect text.contains("{actor.title()} (cast as {part.title})")
          == (is_cast and not hold.is_friend)
        expect text.contains("{actor.title()} (your friend, cast as {part.title})")
          == (is_cast and hold.is_friend)
      }
    }
  })
}

// Returns each view that labels the actor.
fn views_of(epic: Epic, actor: Actor) -> List<Page> {
  var pages: List<Page> = [
    shown((edit page) => who(epic, edit page)),
    shown((edit page) => examine(epic, actor, edit page)),
  ]
  if epic.world.is_here(actor) and not epic.world.hold_on(actor).is_carried {
    pages.push(shown((edit page) => look(epic, edit page)))
  }

  for part in Part.all.filter(part => plot.is_able(:actor(actor), part)) {
    pages.push(shown((edit page) => lineup(epic, part, edit page)))
  }

  pages
}

test "every label says until when for as long as a distraction lasts, and no longer" (seed: u32) {
  var ends = Map<Actor, Int>()
  _ = plays.play_at_random(:saboteur, seed, (before, action, epic) => {
    if action is :distract(actor) { ends[actor] = before.world.now + 9 }
    for actor, end in ends {
      if epic.world.now > end { continue }
      due: List<Text> = if epic.world.now < end {
        ["distracted until {clock.show(end)}"]
      } else {
        []
      }

      for view in views_of(epic, actor) {
        text = view.unwrapped().lower_ascii()
        label = text.cut_text("{actor.title()} (").1?.cut(')').0 else ""
        notes = label.split_text(", ").map(note => "{note}")
        expect notes.filter(note => note.contains("distracted")) == due
      }
    }
  })
}

test "your choice heads the line for their part, and no other" {
  epic = plays.after([:walk(:pond), :carry(:goose), :choose(:goose, :blade)])
  expect shown((edit page) => lineup(epic, :blade, edit page)).unwrapped()
    == "In line for the Blade of Destiny: the goose (in your arms), the sword, the baguette, "
      + "the mop and the hedgehog. Your choice is the goose."
  expect shown((edit page) => lineup(epic, :lady, edit page)).unwrapped()
    == "In line for the Lady of the Lake: the naiad, the ostrich (cast as the Hero), "
      + "the goose (in your arms), the mop, the squire and the bucket."
}

test "the inventory ends with your choices, in the order of the parts" {
  epic = plays.after([:choose(:ostrich, :captive), :choose(:squire, :hero), :befriend(:ostrich)])
  expect shown((edit page) => inventory(epic, edit page)).unwrapped()
    == "You have 0 pies. Your arms are empty. You are friends with the ostrich. "
      + "You have cast the squire as the Hero and the ostrich as the Fair Captive."
}
