import ./plays
import ./world { Action }

// Reads the printed credits back, as the text beside each label.
fn printed(epic: Epic) -> Map<Text, Text> {
  var shown = Page(), entries = Map<Text, Text>(), label = ""
  roll(epic, edit shown)
  for line in shown.lines[1..] {
    if line.is_empty() { continue }
    if not line[..label_width].is_blank() { label = line[..label_width].trim() }
    edit text = entries.get_or_insert(label, "")
    text = "{text} {line[label_width..]}".trim()
  }

  entries
}

test "the credits follow someone from part to part" {
  entries = printed(plays.finished([:volunteer(:race), :carry(:squire)]))
  expect entries.get("You") == "the Hero (I)"
  expect entries.get("The ostrich")
    == "the Noble Steed (I); the Hero (II, III, V, VI, VII, VIII, IX)"
  expect entries.get("You carried") == "the squire"
  expect entries.get("You befriended") is none
  expect entries.get("Scenes dropped") is none
}

test "stars share the honors in a tie, and there are none if nothing was played" {
  expect stars([:cast([:you, :actor(:goat)])]) == [:you, :actor(:goat)]
  expect stars([:short(:too_few)]) == []
  expect stars(plays.finished([]).record) == [:actor(:ostrich)]
}

// Compares every printed credit with the record of the scenes, both ways round.
fn expect_accurate(epic: Epic) {
  entries = printed(epic)
  for performer in troupe.everyone() {
    var played = List<Text>(), credited = List<Text>()
    for at, scene in Scene.all {
      if epic.record[at] is :cast(cast) and cast.find(performer) is some(role) {
        played.push("{scene.parts[role].title}/{scene.numeral}")
      }
    }

    if entries.get(capitalize(performer.title())) is some(text) {
      for item in text.split_text("; ") {
        (part, some(numerals)) = item.cut_text(" (") else panic("a credit names its scenes")
        for numeral in numerals.trim_suffix(")").split_text(", ") {
          credited.push("{part}/{numeral}")
        }
      }
    }

    expect credited.sorted() == played.sorted()
    expect (entries.get("Played no part") else "").contains(performer.title()) == played.is_empty()
  }

  for at, scene in Scene.all {
    expect (entries.get("Scenes dropped") else "").contains("{scene.title} ({scene.numeral})")
      == (epic.record[at] is :short(_))
  }
}

test "the printed credits are accurate when scenes were dropped" {
  expect_accurate(plays.heckled())
}

test "the printed credits are accurate" (seed: u32) { expect_accurate(plays.random_day(seed)) }

test "each kind of meddling has its own line, which still lists those you let go" {
  entries = printed(plays.finished([
    :befriend(:squire),
    :dismiss(:squire),
    :walk(:inn),
    :distract(:cook),
    :carry(:baguette),
    :put_down(:baguette),
  ]))
  expect entries.get("You befriended") == "the squire"
  expect entries.get("You distracted") == "the cook"
  expect entries.get("You carried") == "the baguette"
  expect entries.get("Fell off") == "you"
}

test "everyone that you ever chose is credited once, after those you carried" {
  entries = printed(plays.finished([
    :choose(:squire, :hero),
    :choose(:ostrich, :hero),
    :choose(:ostrich, :steed),
    :carry(:squire),
  ]))
  expect entries.get("You cast") == "the ostrich and the squire"
  expect entries.keys().last_items(3) == ["You carried", "You cast", "Fell off"]
  expect printed(plays.finished([])).get("You cast") is none
}

test "the credits list exactly whom you befriended, distracted, carried and cast" (seed: u32) {
  var taken = List<Action>()
  entries = printed(plays.play_at_random(:wanderer, seed, (_, action, _) => taken.push(action)))
  for actor in Actor.all {
    for (label, deed) in [
      ("You befriended", Action.befriend(actor)),
      ("You distracted", Action.distract(actor)),
      ("You carried", Action.carry(actor)),
    ] {
      expect (entries.get(label) else "").contains(actor.title()) == taken.has(deed)
    }

    expect (entries.get("You cast") else "").contains(actor.title())
      == taken.any(deed => deed is :choose(chosen, _) and chosen == actor)
  }
}
