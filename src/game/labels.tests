// What the label after a name says about someone whom you hold.
import /src/typing { play, resigned_sword_in_your_arms }

test "someone whom you hold is still shown to have resigned" {
  lines = resigned_sword_in_your_arms
  view = each("look", "who", "look naiad", "look lady")
  expect play(lines + [view]).1.contains("naiad (your friend, resigned)")
  expect play(lines + ["look blade"]).1.contains("the sword (in your arms, resigned), the baguette")
  expect play(lines + ["distract sword", "drop sword", "who"]).1
    .contains("the sword (distracted until 3:40, resigned)")
}

test "someone whom you hold is still shown to be distracted, until it wears off" {
  var lines: List<Str> = [
    "befriend ostrich",
    "cast ostrich as hero",
    "nap",
    "go wood",
    "distract ostrich",
  ]
  expect play(lines + [each("look hero", "look", "who")]).1
    .contains("the ostrich (your friend, distracted until 1:50)")

  lines.push("carry ostrich")
  expect play(lines + ["look ostrich"]).1
    .starts_with("The ostrich (in your arms, distracted until 1:50) is in the wood.")

  lines.append(["drop ostrich", "nap", "wait", "wait", "wait", "wait"])
  expect play(lines + ["look ostrich"]).1
    .starts_with("The ostrich (your friend, distracted until 1:50) is in the wood.")
  expect play(lines + ["wait", "look ostrich"]).1
    .starts_with("The ostrich (your friend) is in the wood.")
}

test "a label gives the hold, then the distraction, and then the resignation" {
  answer = play(resigned_sword_in_your_arms + ["distract sword", "distract naiad", "who"]).1
  expect answer.contains("the naiad (your friend, distracted until 3:50, resigned)")
  expect answer.contains("the sword (in your arms, distracted until 3:40, resigned)")
}
