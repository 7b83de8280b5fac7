import ./plays

fn shown(view: fn(edit Page)) -> Page {
  var page = Page()
  view(edit page)
  page
}

test "a look says who is here, what they're up to, and where the roads go" {
  text = shown((edit page) => look(plays.after([:distract(:squire)]), edit page)).unwrapped()
  expect text.contains(
    "You see the ostrich (cast as the Hero) and the squire (distracted until 1:00)."
  )
  expect text.contains("Roads lead north to the bridge, east to the inn and west to the pond.")
}

test "the map marks you and the next scene" {
  lines = shown((edit page) => chart(plays.after([:walk(:inn)]), edit page)).lines
  expect lines[..5] == [
    "   tower ------------- cave -------------- castle",
    "     |                   |                   |",
    "   wood -------------- bridge ------------ market",
    "     |                   |                   |",
    "   pond -------------- racecourse * ------ inn @",
  ]
}

test "the program shows what was played, what was dropped and what's to come" {
  expect shown((edit page) => program(plays.heckled(), edit page))
    .unwrapped()
    .contains(
      "Played by the cook as the Hero and the goat as the Noble Steed. "
        + "1:00 Scene II, The Prophecy, in the wood. DROPPED."
    )
  expect shown((edit page) => program(Epic(), edit page))
    .unwrapped()
    .contains("Needs the Hero and the Wise Mentor.")
}

test "the inventory has your pies, your load and your friends" {
  epic = plays.after([:carry(:ostrich), :befriend(:squire)])
  expect shown((edit page) => inventory(epic, edit page)).unwrapped()
    == "You have 0 pies. You are carrying the ostrich. You are friends with the squire."
}

test "everyone is listed in exactly one place" (seed: u32) {
  epic = plays.play_at_random(seed, (_, _, _) => {})
  text = shown((edit page) => who(epic, edit page)).unwrapped()
  for actor in Actor.all { expect text.count(actor.title()) == 1 }
}

expect status(Epic(), :race) == "[11:30, at the racecourse. Scene I is here at 12:00.]"
