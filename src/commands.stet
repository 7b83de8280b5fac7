// Reads a line that the player typed.
import ./map { Direction, Place }
import ./plot { Part }
import ./troupe { Actor }

// Something that you can do to an actor.
pub type Verb = examine | talk | carry | put_down | befriend | dismiss | distract | ride | taste

pub type Command =
  | look
  | map
  | plot
  | troupe
  | inventory
  | help
  | quit
  | wait
  | nap
  | lunch
  | perform
  | go(Place)
  | head(Direction)
  | seek(Actor)
  | apply(Verb, Actor)
  | look_part(Part)
  | cast(Actor, Part)
  | throw(Actor, Direction)
  | pester_narrator(Verb)

pub type Confusion =
  | unknown_verb
  | no_destination
  | place_alone
  | no_actor
  | several_actors
  | not_a_gift
  | not_plain
  | unclear_cast
  | unclear_throw
  | no_ballad_yet
  | leave_or_quit

// Whom a verb is aimed at.
type Target = narrator | actor(Actor)

// These words never change what a line means.
const fillers: [Str] = ["the", "a", "an", "my", "some", "please", "this", "that"]

// These can, as in "get off the ostrich", so they're only passed over where that does no harm. A
// line's other words are its keywords.
const particles: [Str] = [
  "to", "at", "for", "until", "on", "in", "into", "up", "off", "down", "away", "around", "back",
]

const typed_titles = Part.all.map(part => typed_words(part.title))

pub spec fn says_quit(line: Str) -> Bool { typed_words(line).join(" ") == "quit" }

// Whether the line begins with a verb for walking, is a direction, or asks for lunch.
pub spec fn asks_to_walk(line: Str) -> Bool {
  keywords = typed_words(line).filter(word => not particles.has(word))
  phrase = keywords.join(" ")
  (keywords is [first, ..] and first is "go" | "walk" | "run" | "visit" | "wander")
    or phrase is "north" | "east" | "south" | "west" | "n" | "e" | "s" | "w"
    or phrase is "lunch" | "eat" | "go lunch" | "eat lunch" | "have lunch" | "get lunch"
      | "get pies"
}

// Whether the line has a verb that plainly ends a friendship.
pub spec fn asks_to_dismiss(line: Str) -> Bool {
  typed_words(line).has("dismiss") or typed_words(line).has("send")
}

pub fn parse(line: Str) -> Command {
  claim (succeeds and result is :quit) == says_quit(line)
  claim if succeeds and result is :go(_) | :head(_) | :seek(_) | :lunch { asks_to_walk(line) }
  claim if succeeds and result is :apply(:dismiss, _) { asks_to_dismiss(line) }

  all_words = typed_words(line)
  keywords = all_words.filter(word => not particles.has(word))

  // Stock phrases have to come before verbs, since some begin with one, as "take a nap" does.
  if phrase_barring_particles(all_words.join(" ")) is some(command) { return command }
  if phrase_ignoring_particles(keywords.join(" ")) is some(command) { return command }

  // No word has two arms, so their order doesn't matter.
  [first, ..] = keywords else fail Confusion.unknown_verb
  rest = keywords[1..]
  match first {
    "go" | "walk" | "run" | "visit" | "wander" => walking(rest.join(" "), all_words)
    "examine" | "x" | "look" | "l" | "where" | "find" => looking(rest)
    "talk" | "speak" | "ask" | "greet" => aimed(:talk, rest)
    "ride" | "mount" => aimed(:ride, rest)
    "eat" => aimed(:taste, rest)
    "carry" | "take" | "grab" | "pick" | "steal" | "kidnap" => meddling(:carry, rest, all_words)
    "drop" | "put" => meddling(:put_down, rest, all_words)
    "befriend" | "feed" => meddling(:befriend, rest, all_words)
    "dismiss" | "send" => meddling(:dismiss, rest, all_words)
    "distract" | "heckle" => meddling(:distract, rest, all_words)
    "get" => getting(rest, all_words)
    "give" => giving(rest, all_words)
    "release" => releasing(rest)
    "cast" => casting(all_words) else fail Confusion.unclear_cast
    "throw" => throwing(all_words) else fail Confusion.unclear_throw
    else => without_verb(keywords, all_words)
  }
}

// Returns the words that matter, in lower case and without their punctuation.
fn typed_words(line: Str) -> List<Text> {
  var words = List<Text>()
  for typed in line.lower_ascii().words() {
    word = typed.trim_chars(ascii_set(".,!?\"'"))
    if not (word.is_empty() or fillers.has(word)) { words.push(word) }
  }

  words
}

// A particle would make these mean something else, as in "act up".
fn phrase_barring_particles(phrase: Str) -> Command? {
  match phrase {
    "quit" => :quit
    "ballad" => fail Confusion.no_ballad_yet
    "exit" | "q" => fail Confusion.leave_or_quit
    "perform" | "act" | "volunteer" | "play hero" | "be hero" => :perform
    else => none
  }
}

fn phrase_ignoring_particles(phrase: Str) -> Command? {
  match phrase {
    "" | "look" | "l" => :look
    "map" | "m" | "look map" => :map
    "plot" | "news" | "scenes" | "time" => :plot
    "who" | "cast" | "troupe" => :troupe
    "inventory" | "inv" | "i" | "friends" | "look me" | "x me" => :inventory
    "help" | "h" => :help
    "wait" | "z" => :wait
    "nap" | "take nap" | "sleep" | "watch" | "watch scene" | "wait scene" | "wait curtain" => :nap
    "lunch" | "eat" | "go lunch" | "eat lunch" | "have lunch" | "get lunch" | "get pies" => :lunch
    else => none
  }
}

fn walking(goal: Str, all_words: [Text]) -> Command {
  if direction_named(goal) is some(direction) { return :head(direction) }
  if place_named(goal) is some(place) and not is_leaving(goal, all_words) { return :go(place) }
  if Actor.from_name(goal) is some(actor) and not is_leaving(goal, all_words) {
    return :seek(actor)
  }

  fail Confusion.no_destination
}

// "Run off the bridge" doesn't ask to go to the bridge, though "run off north" does go north.
fn is_leaving(name: Str, all_words: [Text]) -> Bool {
  line = all_words.join(" ")
  line.contains("off {name}") or line.contains("away {name}")
}

fn looking(rest: [Text]) -> Command {
  if part_looked_at(rest) is some(part) { :look_part(part) } else { aimed(:examine, rest) }
}

// These verbs change nothing, so it's enough that the line names someone.
fn aimed(verb: Verb, rest: [Text]) -> Command {
  :actor(actor) = target(rest) else return :pester_narrator(verb)
  :apply(verb, actor)
}

// A wrong guess would make you do something that you didn't ask to, so this takes a set phrase.
fn meddling(verb: Verb, rest: [Text], all_words: [Text]) -> Command {
  :actor(actor) = target(rest) else return :pester_narrator(verb)
  if not set_phrases(verb).has(shape(all_words, actor)) { fail Confusion.not_plain }
  :apply(verb, actor)
}

// The ways to ask for each kind of meddling.
table set_phrases(verb: Verb) -> [Str] {
  :carry    => [
    "carry X", "carry off X", "carry X off", "carry away X", "carry X away", "take X", "take up X",
    "take away X", "take X away", "pick X", "pick up X", "pick X up", "get X", "grab X", "steal X",
    "kidnap X",
  ]
  :put_down => ["drop X", "drop off X", "drop X off", "put down X", "put X down"]
  :befriend => [
    "befriend X", "befriend X with", "feed X", "feed X pie", "feed pie to X", "give X pie",
    "give pie X", "give pie to X",
  ]
  :dismiss  => ["dismiss X", "send away X", "send X away", "send X off"]
  :distract => ["distract X", "distract X with", "heckle X", "heckle X with"]
  else      => []
}

// Returns the line as far as any "with", with X for the actor's name. No typed word has a capital.
fn shape(all_words: [Text], actor: Actor) -> Text {
  end = if all_words.find("with") is some(at) { at + 1 } else { all_words.size }
  all_words[..end].map(word => if word == actor.name { "X" } else { word[..] }).join(" ")
}

// GET means CARRY and GET ON means RIDE. With no name, as in "get back on", that's the ostrich.
fn getting(rest: [Text], all_words: [Text]) -> Command {
  if not all_words.has("on") { return meddling(:carry, rest, all_words) }
  :apply(:ride, if rest.is_empty() { :ostrich } else { actor_addressed(rest) })
}

// There's nothing to give but pies.
fn giving(rest: [Text], all_words: [Text]) -> Command {
  if not rest.has("pie") { fail Confusion.not_a_gift }
  meddling(:befriend, rest, all_words)
}

// RELEASE could mean DROP or DISMISS, so it does neither. The narrator has one answer to both.
fn releasing(rest: [Text]) -> Command {
  match target(rest) {
    :narrator => :pester_narrator(:dismiss)
    :actor(_) => fail Confusion.not_plain
  }
}

// Like meddling, casting is never guessed at.
fn casting(all_words: [Text]) -> Command? {
  ["cast", name, "as", ..] = all_words else return none
  :cast(try Actor.from_name(name), try part_named(all_words[3..]))
}

fn throwing(all_words: [Text]) -> Command? {
  ["throw", name, way] = all_words else return none
  :throw(try Actor.from_name(name), try direction_named(way))
}

// A name alone is looked at, and a direction is walked. A place gets a hint, since it may be a
// question, and a walk can't be undone.
fn without_verb(keywords: [Text], all_words: [Text]) -> Command {
  name = keywords.join(" ")
  if Actor.from_name(name) is some(actor) { return :apply(:examine, actor) }
  if part_named(keywords) is some(part) { return :look_part(part) }
  if direction_named(name) is some(direction) { return :head(direction) }
  if place_named(name) is not none and not is_leaving(name, all_words) {
    fail Confusion.place_alone
  }

  fail Confusion.unknown_verb
}

fn direction_named(word: Str) -> Direction? {
  match word {
    "north" | "n" => :north
    "east" | "e" => :east
    "south" | "s" => :south
    "west" | "w" => :west
    else => none
  }
}

fn place_named(name: Str) -> Place? {
  match name {
    "lake" => :pond
    "woods" | "forest" => :wood
    "pub" | "tavern" => :inn
    else => Place.from_name(name)
  }
}

// Returns the part whose short name or full title is just these words.
fn part_named(words: [Text]) -> Part? {
  if words is [word] and Part.from_name(word) is some(part) { return part }
  Part.all.first_where(part => words == typed_titles[Int(part)])
}

// Returns none if the words name no part, or name someone as well. Each part's title has its short
// name in it.
fn part_looked_at(words: [Text]) -> Part? {
  names = before_any_aside(words, word => is_someone(word) or Part.from_name(word) is not none)
  if names.any(word => is_someone(word)) { return none }
  named = Part.all.filter(part => names.has(part.name))
  if named.size > 1 { fail Confusion.several_actors }
  named.first()
}

fn target(words: [Text]) -> Target {
  if addressed(words).has("narrator") { :narrator } else { :actor(actor_addressed(words)) }
}

fn actor_addressed(words: [Text]) -> Actor {
  names = addressed(words)
  named = Actor.all.filter(actor => names.has(actor.name))
  if named.size > 1 { fail Confusion.several_actors }
  named.first() else fail Confusion.no_actor
}

// Returns the words that say whom it's done to, as "dragon" does in "distract dragon with mop".
fn addressed(words: [Text]) -> [Text] { before_any_aside(words, is_someone) }

fn is_someone(word: Str) -> Bool { word == "narrator" or Actor.from_name(word) is not none }

// Returns the words as far as any "with" or "about" that comes after a name.
fn before_any_aside(words: [Text], is_name: fn(Str) -> Bool) -> [Text] {
  var is_anyone_named = false
  for at, word in words {
    if word is "with" | "about" and is_anyone_named { return words[..at] }
    if is_name(word) { is_anyone_named = true }
  }

  words
}
