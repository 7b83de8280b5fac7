expect parse("") == :look
expect parse("  Look around. ") == :look
expect parse("Go to lunch!") == :lunch
expect parse("take a nap") == :nap
expect parse("wait for the curtain") == :nap
expect parse("play the Hero") == :perform

expect parse("n") == :head(:north)
expect parse("walk west") == :head(:west)
expect parse("go to the inn") == :go(:inn)
expect parse("run off to the inn") == :go(:inn)
expect parse("wander off west") == :head(:west)
expect parse("go to the wizard") == :seek(:wizard)
expect parse("cave") fails :place_alone
expect parse("off the bridge") fails :unknown_verb

expect parse("carry off the ostrich") == :apply(:carry, :ostrich)
expect parse("put the goose down") == :apply(:put_down, :goose)
expect parse("give a pie to the troll") == :apply(:befriend, :troll)
expect parse("distract the dragon with the mop") == :apply(:distract, :dragon)
expect parse("talk with owl") == :apply(:talk, :owl)
expect parse("look at turnip") == :apply(:examine, :turnip)
expect parse("turnip") == :apply(:examine, :turnip)
expect parse("eat the baguette") == :apply(:taste, :baguette)

expect parse("ask the wizard about the dragon") == :apply(:talk, :wizard)
expect parse("ask the wizard about the narrator") == :apply(:talk, :wizard)
expect parse("get back on") == :apply(:ride, :ostrich)
expect parse("Get back on!") == :apply(:ride, :ostrich)
expect parse("get on the goat") == :apply(:ride, :goat)
expect parse("get the goat") == :apply(:carry, :goat)
expect parse("talk to the narrator") == :pester_narrator(:talk)

expect parse("give sword") fails :not_a_gift
expect parse("xyzzy") fails :unknown_verb
expect parse("play the dragon") fails :unknown_verb
expect parse("go") fails :no_destination
expect parse("go to France") fails :no_destination
expect parse("take") fails :no_actor
expect parse("take the biscuit") fails :no_actor
expect parse("take goose and sword") fails :several_actors

expect parse("pick up that goose") == :apply(:carry, :goose)
expect parse("take away the sword") == :apply(:carry, :sword)
expect parse("put down the mop") == :apply(:put_down, :mop)
expect parse("feed the goat a pie") == :apply(:befriend, :goat)
expect parse("befriend the goat with a pie") == :apply(:befriend, :goat)
expect parse("send the goose away") == :apply(:dismiss, :goose)
expect parse("release the narrator") == :pester_narrator(:dismiss)

test "you don't meddle with someone just because the line mentions them" {
  expect parse(
    each(
      "take a look at the goose",
      "get rid of the goose",
      "get a pie from the cook",
      "distract the dargon with the mop",
    )
  ) fails :not_plain
}

test "nor because it begins with the same word as a command" {
  expect parse(
    each(
      "get off the ostrich",
      "Please, get off the ostrich!",
      "get down from the ostrich",
      "get away from the goose",
      "pick on the goose",
      "put on the crown",
      "drop in on the cook",
      "send for the goat",
    )
  ) fails :not_plain
}

test "nobody can be released" {
  expect parse("release {each(Actor.all).name}") fails :not_plain
}

test "each verb in the help works on each actor" {
  actor = each(Actor.all)
  expect parse("carry {actor.name}") == :apply(:carry, actor)
  expect parse("drop {actor.name}") == :apply(:put_down, actor)
  expect parse("befriend {actor.name}") == :apply(:befriend, actor)
  expect parse("dismiss {actor.name}") == :apply(:dismiss, actor)
  expect parse("distract {actor.name}") == :apply(:distract, actor)
  expect parse("look {actor.name}") == :apply(:examine, actor)
  expect parse("talk {actor.name}") == :apply(:talk, actor)
}

test "any line is either understood or not" (line: Text) {
  _ = parse(line) catch _ {}
}

// Returns every line that has one of these verbs, and then up to three of these words.
fn short_lines(verbs: [Str], words: [Str]) -> List<Text> {
  var lines = verbs.map(verb => "{verb}"), longest = copy lines
  for _ in 0..3 {
    longest = longest.flat_map(line => words.map(word => "{line} {word}"))
    lines.extend(longest)
  }

  lines
}

const small_words: [Str] = [
  "to", "at", "for", "until", "on", "in", "into", "up", "off", "down", "away", "around", "back",
  "from", "not", "me",
]

fn lines_meaning(command: Command, lines: [Text]) -> List<Text> {
  lines.filter(line => (parse(line) == command) catch _ { false }).sorted()
}

test "of all short lines, only those that plainly ask for it meddle with someone" {
  lines = short_lines(
    [
      "carry", "take", "get", "grab", "pick", "steal", "kidnap", "drop", "put", "befriend", "feed",
      "give", "dismiss", "release", "send", "distract", "heckle",
    ],
    small_words + ["goose", "pie"],
  )
  expect lines_meaning(:apply(:carry, :goose), lines) == [
    "carry away goose", "carry goose", "carry goose away", "carry goose off", "carry off goose",
    "get goose", "grab goose", "kidnap goose", "pick goose", "pick goose up", "pick up goose",
    "steal goose", "take away goose", "take goose", "take goose away", "take up goose",
  ]
  expect lines_meaning(:apply(:put_down, :goose), lines)
    == ["drop goose", "drop goose off", "drop off goose", "put down goose", "put goose down"]
  expect lines_meaning(:apply(:befriend, :goose), lines) == [
    "befriend goose", "feed goose", "feed goose pie", "feed pie to goose", "give goose pie",
    "give pie goose", "give pie to goose",
  ]
  expect lines_meaning(:apply(:dismiss, :goose), lines)
    == ["dismiss goose", "send away goose", "send goose away", "send goose off"]
  expect lines_meaning(:apply(:distract, :goose), lines) == ["distract goose", "heckle goose"]
}

test "of all short lines, only those that plainly ask for it put you on stage or end the day" {
  verbs: [Str] = ["perform", "act", "volunteer", "play", "be", "quit", "exit", "q", "ballad"]
  lines = short_lines(verbs + small_words, small_words + ["hero", "act", "exit"])
  expect lines_meaning(:perform, lines) == ["act", "be hero", "perform", "play hero", "volunteer"]
  expect lines_meaning(:quit, lines) == ["quit"]
  expect lines.filter(line => meaning(line) == "no_ballad_yet") == ["ballad"]
  expect lines.filter(line => meaning(line) == "leave_or_quit") == ["exit", "q"]
}

test "no short line walks you to somewhere that it asks to be away from" {
  lines = short_lines(["go", "walk", "run", "back", "off"], small_words + ["bridge", "goose"])
  for line in lines_meaning(:go(:bridge), lines) + lines_meaning(:seek(:goose), lines) {
    expect not ["off bridge", "away bridge", "off goose", "away goose", "from", "not"].any(
      leaving => line.contains(leaving)
    )
  }
}

fn meaning(line: Str) -> Text {
  "{parse(line)}" catch confusion { "{confusion}" }
}

test "FIND means WHERE, whatever follows it" {
  words = small_words + ["goose", "hero", "narrator", "castle", "north", "lunch", "with"]
  for line in short_lines(["find"], words) {
    expect (line, meaning(line)) == (line, meaning(line.replace("find", "where")))
  }
}

test "capitals, punctuation and saying please never change what a line means" {
  verb = each("get", "put", "give", "go", "look", "act", "wait", "ask")
  for line in short_lines([verb], small_words + ["goose", "pie", "inn"]) {
    for dressed in ["{line.upper_ascii()}!", "\"Please, {line.replace(" ", ", ")}.\""] {
      expect meaning(dressed) == meaning(line)
    }
  }
}

test "what you do it with, or ask about, never changes whom it's done to" {
  (verb, link) = each(("ask", "about"), ("talk with", "about"), ("distract", "with"))
  names = Actor.all.map(actor => "{actor.name}") + ["narrator"]
  for name in names {
    for other in names + ["weather"] {
      expect parse("{verb} the {name} {link} the {other}") == parse("{verb} the {name}")
    }
  }
}

test "a part can be looked at in every way that an actor can" {
  part = each(Part.all)
  forms: [Str] = [
    "X",
    "the X?",
    "look X",
    "Look at the X.",
    "l X",
    "x X",
    "examine X",
    "where is the X",
    "find the X",
    "look for my X please",
    "look at the X with the mop",
    "look at the X with the narrator",
  ]
  for form in forms {
    expect parse(form.replace("X", "goose")) == :apply(:examine, :goose)
    expect parse(form.replace("X", part.name)) == :look_part(part)
    expect parse(form.replace("X", part.title)) == :look_part(part)
  }
}

expect parse("look at the hero and the steed") fails :several_actors
expect parse("look at the goose as the hero") == :apply(:examine, :goose)
expect parse("look at our hero, the goose") == :apply(:examine, :goose)
expect parse("look at the hero and the narrator") == :pester_narrator(:examine)
expect parse("ask the hero about the goose") == :apply(:talk, :goose)
expect parse("carry the blade") fails :no_actor
expect parse("look at the lake") fails :no_actor
expect parse("go to the hero") fails :no_destination

test "anyone can be named for any part, by its short name or its full title" {
  (actor, part) = (each(Actor.all), each(Part.all))
  expect parse("cast {actor.name} as {part.name}") == :cast(actor, part)
  expect parse("Please, cast {actor.title()} as {part.title}.") == :cast(actor, part)
}

expect parse("cast") == :troupe

test "any other line that begins with CAST gets the hint" {
  expect parse(
    each(
      "cast me as hero",
      "cast narrator as hero",
      "cast squire",
      "cast squire as",
      "cast as hero",
      "cast squire as goat",
      "cast hero as squire",
      "cast goose and squire as hero",
      "cast goose as hero or blade",
      "cast goose as hero of the lake",
      "cast goose as hero with a pie",
    )
  ) fails :unclear_cast
}

test "of all short lines, only the one that plainly asks for it casts someone" {
  lines =
    short_lines(["cast goose", "cast off", "back cast"], small_words + ["goose", "as", "hero"])
  expect lines_meaning(:cast(:goose, :hero), lines) == ["cast goose as hero"]
}

test "anyone can be named for a throw, in any direction or by its first letter" {
  actor = each(Actor.all)
  (word, direction) = each(
    ("north", Direction.north),
    ("east", Direction.east),
    ("south", Direction.south),
    ("west", Direction.west),
  )
  expect parse("throw {actor.name} {word}") == :throw(actor, direction)
  expect parse("throw {actor.name} {word[..1]}") == :throw(actor, direction)
  expect parse("Please, THROW {actor.title()} {word}!") == :throw(actor, direction)
}

test "any other line that begins with THROW gets the hint" {
  expect parse(
    each(
      "throw",
      "throw north",
      "throw squire",
      "throw squire at ostrich",
      "throw goose up",
      "throw goose north east",
      "throw goose to the north",
      "throw goose bridge",
      "throw north goose",
      "throw goose and sword north",
      "throw goose north with the mop",
      "throw narrator north",
      "throw pie north",
      "throw blade north",
    )
  ) fails :unclear_throw
}

test "of all short lines, only those that plainly ask for it throw someone" {
  lines = short_lines(["throw", "back throw"], small_words + ["goose", "sword", "north", "n", "e"])
  expect lines.filter(line => meaning(line) != "unclear_throw").sorted() == [
    "throw goose e", "throw goose n", "throw goose north", "throw sword e", "throw sword n",
    "throw sword north",
  ]
}
