// Reads a line that the player typed.
import ./map { Direction, Place }
import ./plot { Part }
import ./troupe { Actor }

// Something that you can do to an actor.
pub type Verb = examine | talk | carry | put_down | befriend | dismiss | distract | ride | taste

pub type Command =
  | look
  | map
  | plot
  | troupe
  | inventory
  | help
  | quit
  | wait
  | nap
  | lunch
  | perform
  | go(Place)
  | head(Direction)
  | seek(Actor)
  | apply(Verb, Actor)
  | look_part(Part)
  | cast(Actor, Part)
  | throw(Actor, Direction)
  | pester_narrator(Verb)

pub type Confusion =
  | unknown_verb
  | no_destination
  | place_alone
  | no_actor
  | several_actors
  | not_a_gift
  | not_plain
  | unclear_cast
  | unclear_throw
  | no_ballad_yet
  | leave_or_quit

// These words never change what a line means.
const fillers: [Str] = ["the", "a", "an", "my", "some", "please", "this", "that"]

// These can, as in "get off the ostrich", so they're only passed over where that does no harm.
const particles: [Str] = [
  "to", "at", "for", "until", "on", "in", "into", "up", "off", "down", "away", "around", "back",
]

const typed_titles = Part.all.map(part => typed_words(part.title))

pub spec fn says_quit(line: Str) -> Bool { typed_words(line).join(" ") == "quit" }

// Whether the line begins with a verb for walking, is a direction, or asks for lunch.
pub spec fn asks_to_walk(line: Str) -> Bool {
  words = typed_words(line).filter(word => not particles.has(word))
  phrase = words.join(" ")
  (words is [first, ..] and first is "go" | "walk" | "run" | "visit" | "wander")
    or phrase is "north" | "east" | "south" | "west" | "n" | "e" | "s" | "w"
    or phrase is "lunch" | "eat" | "go lunch" | "eat lunch" | "have lunch" | "get lunch"
      | "get pies"
}

// Whether the line has a verb that plainly ends a friendship.
pub spec fn asks_to_dismiss(line: Str) -> Bool {
  typed_words(line).has("dismiss") or typed_words(line).has("send")
}

pub fn parse(line: Str) -> Command {
  claim (succeeds and result is :quit) == says_quit(line)
  claim if succeeds and result is :go(_) | :head(_) | :seek(_) | :lunch { asks_to_walk(line) }
  claim if succeeds and result is :apply(:dismiss, _) { asks_to_dismiss(line) }

  typed = typed_words(line)
  if exact_phrase(typed.join(" ")) is some(command) { return command }
  words = typed.filter(word => not particles.has(word))
  if whole_phrase(words.join(" ")) is some(command) { return command }
  [first, ..] = words else fail Confusion.unknown_verb
  rest = words[1..]
  if first is "go" | "walk" | "run" | "visit" | "wander" {
    return destination(rest.join(" "), typed) else fail Confusion.no_destination
  }

  if first == "cast" { return casting(typed) else fail Confusion.unclear_cast }
  if first == "throw" { return throwing(typed) else fail Confusion.unclear_throw }
  if first == "get" and typed.has("on") {
    return :apply(:ride, if rest.is_empty() { :ostrich } else { object(rest) })
  }

  // There's nothing to give but pies.
  if first == "give" and not rest.has("pie") { fail Confusion.not_a_gift }
  if verb_named(first) is some(verb) {
    if verb is :examine and part_looked_at(rest) is some(part) { return :look_part(part) }
    if addressed(rest).has("narrator") { return :pester_narrator(verb) }
    actor = object(rest)

    // It could mean DROP or DISMISS.
    if first == "release" { fail Confusion.not_plain }
    if verb is :carry | :put_down | :befriend | :dismiss | :distract {
      // A wrong guess would make you do something that you didn't ask to.
      if not set_phrases(verb).has(shape(typed, actor)) { fail Confusion.not_plain }
    }

    return :apply(verb, actor)
  }

  if Actor.from_name(words.join(" ")) is some(actor) { return :apply(:examine, actor) }
  if part_named(words) is some(part) { return :look_part(part) }

  // A place with no verb may be a question, and a walk can't be undone.
  walk = destination(words.join(" "), typed) else fail Confusion.unknown_verb
  if walk is not :head(_) { fail Confusion.place_alone }
  walk
}

// Returns the words that matter, in lower case and without their punctuation.
fn typed_words(line: Str) -> List<Text> {
  var words = List<Text>()
  for typed in line.lower_ascii().words() {
    word = typed.trim_chars(ascii_set(".,!?\"'"))
    if not (word.is_empty() or fillers.has(word)) { words.push(word) }
  }

  words
}

// Returns the line as far as any "with", with X for the actor's name. No typed word has a capital.
fn shape(typed: [Text], actor: Actor) -> Text {
  end = if typed.find("with") is some(at) { at + 1 } else { typed.size }
  typed[..end].map(word => if word == actor.name { "X" } else { word[..] }).join(" ")
}

// The ways to ask for each kind of meddling.
table set_phrases(verb: Verb) -> [Str] {
  :carry    => [
    "carry X", "carry off X", "carry X off", "carry away X", "carry X away", "take X", "take up X",
    "take away X", "take X away", "pick X", "pick up X", "pick X up", "get X", "grab X", "steal X",
    "kidnap X",
  ]
  :put_down => ["drop X", "drop off X", "drop X off", "put down X", "put X down"]
  :befriend => [
    "befriend X", "befriend X with", "feed X", "feed X pie", "feed pie to X", "give X pie",
    "give pie X", "give pie to X",
  ]
  :dismiss  => ["dismiss X", "send away X", "send X away", "send X off"]
  :distract => ["distract X", "distract X with", "heckle X", "heckle X with"]
  else      => []
}

// A particle would make these mean something else, as in "act up".
fn exact_phrase(phrase: Str) -> Command? {
  match phrase {
    "quit" => :quit
    "ballad" => fail Confusion.no_ballad_yet
    "exit" | "q" => fail Confusion.leave_or_quit
    "perform" | "act" | "volunteer" | "play hero" | "be hero" => :perform
    else => none
  }
}

fn whole_phrase(phrase: Str) -> Command? {
  match phrase {
    "" | "look" | "l" => :look
    "map" | "m" | "look map" => :map
    "plot" | "news" | "scenes" | "time" => :plot
    "who" | "cast" | "troupe" => :troupe
    "inventory" | "inv" | "i" | "friends" | "look me" | "x me" => :inventory
    "help" | "h" => :help
    "wait" | "z" => :wait
    "nap" | "take nap" | "sleep" | "watch" | "watch scene" | "wait scene" | "wait curtain" => :nap
    "lunch" | "eat" | "go lunch" | "eat lunch" | "have lunch" | "get lunch" | "get pies" => :lunch
    else => none
  }
}

fn verb_named(word: Str) -> Verb? {
  match word {
    "examine" | "x" | "look" | "l" | "where" | "find" => :examine
    "talk" | "speak" | "ask" | "greet" => :talk
    "carry" | "take" | "get" | "grab" | "pick" | "steal" | "kidnap" => :carry
    "drop" | "put" => :put_down
    "befriend" | "feed" | "give" => :befriend
    "dismiss" | "release" | "send" => :dismiss
    "distract" | "heckle" => :distract
    "ride" | "mount" => :ride
    "eat" => :taste
    else => none
  }
}

// Like meddling, casting is never guessed at.
fn casting(typed: [Text]) -> Command? {
  ["cast", name, "as", ..] = typed else return none
  :cast(try Actor.from_name(name), try part_named(typed[3..]))
}

fn throwing(typed: [Text]) -> Command? {
  ["throw", name, way] = typed else return none
  :throw(try Actor.from_name(name), try direction_named(way))
}

fn direction_named(word: Str) -> Direction? {
  match word {
    "north" | "n" => :north
    "east" | "e" => :east
    "south" | "s" => :south
    "west" | "w" => :west
    else => none
  }
}

fn destination(phrase: Str, typed: [Text]) -> Command? {
  command = try whereabouts(phrase)

  // "Run off north" goes north, but "run off the bridge" doesn't go to the bridge.
  line = typed.join(" ")
  is_leaving = line.contains("off {phrase}") or line.contains("away {phrase}")
  if is_leaving and command is not :head(_) { none } else { command }
}

fn whereabouts(phrase: Str) -> Command? {
  if Place.from_name(phrase) is some(place) { return :go(place) }
  if Actor.from_name(phrase) is some(actor) { return :seek(actor) }
  if direction_named(phrase) is some(direction) { return :head(direction) }
  match phrase {
    "lake" => :go(:pond)
    "woods" | "forest" => :go(:wood)
    "pub" | "tavern" => :go(:inn)
    else => none
  }
}

// Returns the words that say whom it's done to, as "dragon" does in "distract dragon with mop".
fn addressed(words: [Text]) -> [Text] { before_any_aside(words, is_someone) }

fn is_someone(word: Str) -> Bool { word == "narrator" or Actor.from_name(word) is not none }

// Returns the words as far as any "with" or "about" that comes after a name.
fn before_any_aside(words: [Text], is_name: fn(Str) -> Bool) -> [Text] {
  var is_anyone_named = false
  for at, word in words {
    if word is "with" | "about" and is_anyone_named { return words[..at] }
    if is_name(word) { is_anyone_named = true }
  }

  words
}

fn object(words: [Text]) -> Actor {
  names = addressed(words)
  named = Actor.all.filter(actor => names.has(actor.name))
  if named.size > 1 { fail Confusion.several_actors }
  named.first() else fail Confusion.no_actor
}

// Returns none if the words name no part, or name someone as well. Each part's title has its short
// name in it.
fn part_looked_at(words: [Text]) -> Part? {
  names = before_any_aside(words, word => is_someone(word) or Part.from_name(word) is not none)
  if names.any(word => is_someone(word)) { return none }
  named = Part.all.filter(part => names.has(part.name))
  if named.size > 1 { fail Confusion.several_actors }
  named.first()
}

// Returns the part whose short name or full title is just these words.
fn part_named(words: [Text]) -> Part? {
  if words is [word] and Part.from_name(word) is some(part) { return part }
  Part.all.first_where(part => words == typed_titles[Int(part)])
}
