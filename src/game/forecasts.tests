// What you're told about a scene that has no cast, and what becomes of it.
import /src/typing { paragraphs_after, play }

const no_hero = "The Hero has to stride about, and nobody who can is free and near enough."
const cast_is_lost = "The narrator turns the cast list over, and the back is blank. {no_hero}"
const will_be_dropped = "As things stand, Scene III will be dropped."
const will_be_saved = "A distraction will wear off in time to save Scene III."

test "a scene that a distraction's end will save isn't announced as about to be dropped" {
  lines: List<Str> = [
    "befriend ostrich", "distract squire", "distract goat", "distract goose", "distract cook",
    "go wood", "distract hedgehog",
  ]
  expect paragraphs_after(lines).has("{cast_is_lost} As things stand, Scene II will be dropped.")
  expect paragraphs_after(lines + ["wait"])
    .has("Next, at the pond at 2:00: Scene III, The Gift. {no_hero} {will_be_saved}")
  expect play(lines + ["wait", "plot"]).1
    .contains("The Gift, at the pond. Next, once a distraction wears off.")

  answer = play(lines + ["wait", "nap"]).1
  expect answer.contains("Scene III is back on, with the squire as the Hero")
  expect answer.contains("Scene III, The Gift ===") and not answer.contains(will_be_saved)
}

test "nor is a scene that loses its cast, if someone else will come to in time" {
  lines: List<Str> = [
    "befriend ostrich", "carry squire", "distract goat", "carry goose", "distract cook", "go wood",
    "perform", "distract hedgehog",
  ]
  expect paragraphs_after(lines).has("{cast_is_lost} {will_be_saved}")
  expect play(lines + ["nap"]).1.contains("Scene III, The Gift ===")
}

test "you hear when you've changed the forecast for a scene with no cast" {
  lines: List<Str> = [
    "carry ostrich", "befriend squire", "carry goose", "distract ostrich", "go wood",
    "distract cook", "distract wizard", "distract goat", "distract hedgehog",
  ]
  expect paragraphs_after(lines).has("{cast_is_lost} {will_be_dropped}")
  expect paragraphs_after(lines + ["drop ostrich"]) == [
    "You put the ostrich down, more or less the right way up.",
    will_be_saved,
    "[1:20, in the wood. Scene III is at the pond at 2:00.]",
  ]

  retaken = lines + ["drop ostrich", "carry ostrich"]
  expect paragraphs_after(retaken) == [
    "You pick up the ostrich. You both feel that it works better this way round.",
    "The ostrich is no longer distracted.",
    will_be_dropped,
    "[1:30, in the wood. Scene III is at the pond at 2:00.]",
  ]
  expect play(retaken + ["plot"]).1.contains("The Gift, at the pond. Next, but it has no cast.")

  answer = play(retaken + ["nap"]).1
  expect answer.contains("Scene III, The Gift: DROPPED") and not answer.contains(will_be_dropped)
}

test "stand-bys save the last scene of a day of heckling" {
  lines: List<Str> = [
    "carry ostrich",
    "distract squire",
    "distract goat",
    "carry goose",
    "distract cook",
    "go wood",
    "befriend wizard",
    "distract owl",
    "nap",
    "go castle",
    "distract crown",
    "distract dragon",
    "distract bucket",
    "go bridge",
    "distract goat",
    "distract wheelbarrow",
    "distract troll",
    "distract squire",
    "lunch",
    "befriend owl",
    "distract baguette",
    "go cave",
    "befriend dragon",
    "befriend cook",
    "distract scarecrow",
    "go tower",
    "distract troll",
    "distract squire",
    "distract turnip",
    "wait",
  ]
  expect play(lines).1.contains("A distraction will wear off in time to save Scene IX.")

  ending = paragraphs_after(lines + ["nap"])
  expect ending[1..4] == [
    "Exit the goat, for the castle.",
    "The scarecrow is no longer distracted.",
    "Scene IX is back on, with the hedgehog as the Hero, the scarecrow as the Fair Captive, "
      + "the goat as the Wise Mentor and the bucket as the Diadem of Ages.",
  ]
  expect ending.has("=== 8:00 Scene IX, The Coronation ===")
}
