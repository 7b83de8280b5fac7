// Throwing someone one road away.
import /src/typing {
  expect_refused, no_blade_is_free, paragraphs_after, play, repeated, resigned_sword_in_your_arms,
}

test "the help explains throwing" {
  answer = play(["help"]).1
  expect answer.contains("throw NAME north DROP a small thing one road away")
  expect answer.contains("they travel no further in those ten minutes")
}

test "a throw takes a turn, and leaves you where you are with your arms empty" {
  lines: List<Str> = ["go inn", "carry baguette", "Throw the baguette north!"]
  expect paragraphs_after(lines)[..2] == [
    "You throw the baguette north. There is a distant complaint from the market.",
    "=== 12:00 Scene I, The Great Race ===",
  ]
  expect paragraphs_after(lines + ["look baguette"]) == [
    "The baguette is at the market. Able to play: the Blade of Destiny.",
    "[12:00, at the inn. Scene II is in the wood at 1:00.]",
  ]
  expect paragraphs_after(lines + ["inventory"])[0] == "You have 1 pie. Your arms are empty."
  expect play(lines + ["quit"]).1.contains("the wheelbarrow You carried the baguette Fell off you")
}

test "a throw is refused for the first reason that applies, and takes no time" {
  expect_refused([], "throw turnip south", "You aren't carrying the turnip.")
  expect_refused(["carry squire"], "throw squire", "Say THROW NAME NORTH, EAST, SOUTH or WEST.")
  expect_refused(["carry squire"], "throw squire south", "The squire is too big to throw.")

  var lines: List<Str> = ["go pond", "carry goose"]
  expect_refused(
    lines,
    "throw goose west",
    "That way the scenery stops. There's just a man with a paintbrush.",
  )
  lines.push("befriend goose")
  expect_refused(lines, "throw goose w", "The goose would only follow you back.")
  expect_refused(lines, "throw goose north", "The goose would only follow you back.")
}

test "a friend whom you throw onto the stage at the last moment plays their part" {
  lines: List<Str> = [
    "go market",
    "cast turnip as diadem",
    "befriend turnip",
    "carry turnip",
    "nap",
    "nap",
    "wait",
    "wait",
    "wait",
    "wait",
    "wait",
    "throw turnip n",
  ]
  expect paragraphs_after(lines)[..3] == [
    "You throw the turnip north. There is a distant complaint from the castle.",
    "The narrator's pencil scratches: the Diadem of Ages passes from the crown to the turnip.",
    "=== 3:00 Scene IV, The Abduction ===",
  ]
  expect play(lines).1.contains("who was wearing the turnip at the time")
  expect play(lines + ["look turnip"]).1.starts_with("The turnip (your friend) is at the castle.")
  expect play(lines + ["inventory"]).1
    .contains("You are friends with the turnip. You have cast the turnip as the Diadem of Ages.")
}

test "whoever you throw goes no further in that turn, even if it costs the scene" {
  thrown = no_blade_is_free + repeated("wait", 4) + ["throw mop south"]
  expect play(thrown).1.contains("Scene III, The Gift: DROPPED")
  expect play(thrown + ["look mop"]).1.starts_with("The mop is in the wood.")

  put_down = no_blade_is_free + ["go wood", "wait", "wait", "wait", "drop mop"]
  expect play(put_down).1.contains("holding aloft the mop")
  expect play(put_down + ["look mop"]).1.starts_with("The mop is at the pond.")
}

test "a distraction runs its course where they land" {
  lines: List<Str> = ["go wood", "distract hedgehog", "carry hedgehog", "throw hedgehog e"]
  expect paragraphs_after(lines) == [
    "You throw the hedgehog east. There is a distant complaint from the bridge.",
    "Enter the ostrich.",
    "[12:20, in the wood. Scene II is here at 1:00.]",
  ]
  expect play(lines + ["look hedgehog"]).1
    .starts_with("The hedgehog (distracted until 1:20) is on the bridge.")

  later = lines + ["nap", "wait", "wait"]
  expect paragraphs_after(later)[1] == "The hedgehog is no longer distracted."
  expect play(later + ["look hedgehog"]).1.starts_with("The hedgehog is on the bridge.")
}

test "someone who has resigned stays where they land" {
  lines = resigned_sword_in_your_arms + ["distract sword", "throw sword north", "nap"]
  expect play(lines + ["who"]).1
    .contains("wood the hedgehog and the sword (distracted until 3:40, resigned) bridge")
  expect play(lines + ["quit"]).0.epic.world.place_of(:sword) == :wood
}

test "the news of a throw has its recast, and everyone else's exit" {
  lines: List<Str> = ["go pond", "carry sword", "go wood", "nap", "throw sword south"]
  expect paragraphs_after(lines) == [
    "You throw the sword south. There is a distant complaint from the pond.",
    "The narrator's pencil scratches: the Blade of Destiny passes from the baguette to the sword.",
    "Exit the ostrich, for the pond. Exit the wizard, for lunch.",
    "[1:10, in the wood. Scene III is at the pond at 2:00.]",
  ]
  expect play(lines + ["nap"]).1.contains("holding aloft the sword")
}

test "someone whom you throw is seen to come back in the next turn" {
  lines: List<Str> = ["go pond", "carry sword", "nap", "nap", "throw sword east"]
  expect play(lines + ["look sword"]).1
    .starts_with("The sword (cast as the Blade of Destiny) is at the racecourse.")
  expect not play(lines).1.contains("stagehand with the sword")
  expect paragraphs_after(lines + ["wait"])[1] == "Enter a stagehand with the sword."
}
