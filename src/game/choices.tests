// Casting someone yourself, and the part that a friend plays.
import /src/typing { expect_refused, no_blade_is_free, paragraphs_after, play }

test "the help explains casting, and names every part" {
  answer = play(["help"]).1
  expect answer.contains("cast NAME as PART Make someone") and answer.contains("look PART See who")
  expect answer.contains("hero, steed, mentor, lady, blade, beast, captive, keeper and diadem")
}

test "looking at a part shows who's in line for it, best first" {
  expect paragraphs_after(["look hero"])[0]
    == "In line for the Hero: the ostrich (cast as the Hero), the squire, the goose, the cook, "
      + "the goat (cast as the Noble Steed) and the hedgehog."
}

test "casting someone takes a turn" {
  expect paragraphs_after(["cast squire as lady"]) == [
    "You have a word with the narrator. (The squire is your choice for the Lady of the Lake.)",
    "[11:40, at the racecourse. Scene I is here at 12:00.]",
  ]
}

test "a choice is refused for the first reason that applies, and takes no time" {
  expect_refused([], "cast sword as hero", "The sword is at the pond, and you are not.")
  expect_refused(
    [],
    "cast squire as mentor",
    "The Wise Mentor has to look as if they know something, and the squire can't.",
  )
  expect_refused(
    [],
    "cast me as hero",
    "Say CAST NAME AS PART. To play the Hero yourself, PERFORM.",
  )

  var lines: List<Str> = ["cast squire as lady"]
  expect_refused(
    lines,
    "cast squire as lady",
    "The squire is already your choice for the Lady of the Lake.",
  )

  lines.append(["go wood", "cast wizard as mentor", "nap"])
  expect_refused(
    lines,
    "cast wizard as hero",
    "The Hero has to stride about, and the wizard can't.",
  )
  expect_refused(lines, "cast wizard as mentor", "The wizard has resigned.")

  expect_refused(
    ["cast squire as lady", "carry squire", "go pond", "nap", "nap"],
    "cast squire as lady",
    "No scene to come has the Lady of the Lake in it.",
  )
  expect_refused(["go pond", "nap", "nap", "nap"], "cast naiad as lady", "The naiad has resigned.")
}

test "you can marry the hedgehog to the turnip" {
  (_, answer) = play([
    "go wood",
    "cast hedgehog as hero",
    "go market",
    "Cast the turnip as the Fair Captive.",
    "quit",
  ])
  expect answer.contains("The hedgehog and the turnip were wed")
  expect answer.contains("The hedgehog the Hero (II, III, V, VI, VII, VIII, IX)")
  expect answer.contains("The turnip the Fair Captive (IV, VIII, IX)")
  expect answer.contains("You cast the hedgehog and the turnip Fell off you")
}

test "you hear of the recasts that your choices cause, and you come before them" {
  var lines: List<Str> = ["cast ostrich as steed"]
  expect paragraphs_after(lines)[1]
    == "The narrator's pencil scratches: the Hero passes from the ostrich to the squire and "
      + "the Noble Steed passes from the goat to the ostrich."

  lines.append(["cast squire as hero", "perform"])
  answer = play(lines).1
  expect answer.contains("the Hero passes from the squire to you.")
  expect answer.contains("That went exactly as written.")
  expect answer.contains("The Prophecy, with the squire as the Hero")

  lines.append(["go wood", "cast hedgehog as hero", "cast hedgehog as blade"])
  expect play(lines).1.contains("the Hero passes from the hedgehog to the ostrich.")
  expect play(lines + ["quit"]).1.contains("You cast the ostrich, the squire and the hedgehog")
}

test "a choice is only taken for another part while the scene needs them there" {
  lines: List<Str> = [
    "distract squire",
    "cast squire as lady",
    "carry ostrich",
    "carry goose",
    "distract cook",
    "go wood",
    "distract goat",
    "cast hedgehog as blade",
  ]
  expect play(lines).1.contains(
    "with the hedgehog as the Hero, the squire as the Lady of the Lake and the sword as the Blade"
  )
  expect paragraphs_after(lines + ["nap"]).has(
    "The narrator's pencil scratches: the Hero passes from the hedgehog to the cook and "
      + "the Blade of Destiny passes from the sword to the hedgehog."
  )
}

test "your choice stands by for a scene that's short, and plays when it's back on" {
  lines: List<Str> = [
    "go bridge",
    "carry bucket",
    "go wood",
    "carry hedgehog",
    "go tower",
    "carry owl",
    "go cave",
    "cast scarecrow as captive",
    "go market",
    "carry turnip",
    "go castle",
    "distract crown",
    "nap",
    "nap",
  ]
  expect paragraphs_after(lines).has("Enter the dragon and a stagehand with the scarecrow.")
  expect paragraphs_after(lines).has(
    "Scene IV is back on, with the dragon as the Dread Beast, the scarecrow as the Fair Captive "
      + "and the crown as the Diadem of Ages."
  )
}

test "a friend has their part while you keep them at the stage" {
  var lines: List<Str> = ["befriend squire"]
  expect play(lines).1.contains("(The squire will follow you, and refuse all roles.)")
  lines.push("cast squire as hero")
  expect play(lines + ["look"]).1.contains("the squire (your friend, cast as the Hero)")

  lines.push("nap")
  expect play(lines).1.contains("The squire mounted the ostrich")
  expect play(lines).1.contains("The Prophecy, with the ostrich as the Hero")
  lines.push("go wood")
  expect play(lines).1.contains("the Hero passes from the ostrich to the squire.")
  lines.push("go pond")
  expect play(lines).1.contains("the Hero passes from the squire to the ostrich.")
  expect play(lines).1.contains("You see the squire (your friend), the naiad")

  lines.append(["go wood", "nap", "go pond", "cast squire as lady", "nap", "quit"])
  expect play(lines).1.contains("The squire the Hero (I, II); the Lady of the Lake (III) The goat")
}

const sword_is_your_friend: List<Str> = [
  "go pond",
  "carry sword",
  "cast sword as blade",
  "befriend sword",
]

test "befriending your choice leaves them their part" {
  expect play(sword_is_your_friend).1
    .contains("(The sword will stay put, and refuse all other roles.)")
  expect play(["cast squire as lady", "befriend squire"]).1
    .contains("(The squire will follow you, and refuse all other roles.)")
  expect play(["cast squire as lady", "cast ostrich as lady", "befriend squire"]).1
    .contains("refuse all roles.)")
}

test "a friend who resigns stays your friend, and plays no more" {
  lines = sword_is_your_friend + ["cast goose as hero", "nap", "drop sword", "nap"]
  expect play(lines).1.contains("The sword resigns")
  expect paragraphs_after(lines + ["look blade"])[0]
    == "In line for the Blade of Destiny: the sword (your friend, resigned), the baguette, "
      + "the mop, the goose and the hedgehog. Your choice is the sword."

  (game, answer) = play(lines + ["carry sword", "go cave", "drop sword", "quit"])
  expect game.epic.world.friends() == [:sword]
  expect answer.contains("The sword the Blade of Destiny (III) The crown")

  // You've held them, so they stay where you leave them.
  expect play(lines + ["dismiss sword", "quit"]).0.epic.world.place_of(:sword) == :pond
}

test "nobody is called in case you dismiss a friend from their part, even if it costs the scene" {
  afternoon: List<Str> = [
    "nap", "nap", "nap", "go bridge", "wait", "distract goat", "go cave", "nap", "wait", "wait",
    "wait", "wait", "wait", "dismiss goose",
  ]
  expect play(no_blade_is_free + ["cast goose as hero"] + afternoon).1
    .contains("Scene VII, The Battle: DROPPED === There are too few players to go round")
  expect play(no_blade_is_free + ["wait"] + afternoon).1.contains("Scene VII, The Battle ===")
}
