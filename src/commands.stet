// Reads a line that the player typed.
import ./map { Direction, Place }
import ./troupe { Actor }

// Something that you can do to an actor.
pub type Verb = examine | talk | carry | put_down | befriend | dismiss | distract | ride | taste

pub type Command =
  | look
  | map
  | plot
  | troupe
  | inventory
  | help
  | quit
  | wait
  | nap
  | lunch
  | perform
  | go(Place)
  | head(Direction)
  | seek(Actor)
  | apply(Verb, Actor)
  | pester_narrator(Verb)

pub type Confusion = unknown_verb | no_destination | no_actor | several_actors | not_a_gift

const fillers: [Str] = [
  "the", "a", "an", "my", "some", "to", "at", "for", "until", "on", "in", "into", "up", "off",
  "down", "away", "around", "back", "please", "this", "that",
]

pub fn parse(line: Str) -> Command {
  typed = typed_words(line)
  words = typed.filter(word => not fillers.has(word))
  if whole_phrase(words.join(" ")) is some(command) { return command }
  [first, ..] = words else fail Confusion.unknown_verb
  rest = words[1..]
  if first is "go" | "walk" | "run" | "visit" | "wander" | "find" {
    return destination(rest.join(" ")) else fail Confusion.no_destination
  }

  if first == "get" and line.lower_ascii().words().has("on") {
    return :apply(:ride, if rest.is_empty() { :ostrich } else { object(rest) })
  }

  // There's nothing to give but pies.
  if first == "give" and not rest.has("pie") { fail Confusion.not_a_gift }
  if verb_named(first) is some(verb) {
    if rest.has("narrator") { return :pester_narrator(verb) }
    actor = object(rest)
    if verb is :carry | :put_down | :befriend | :dismiss | :distract {
      // A wrong guess would make you do something that you didn't ask to.
      if is_idiom(typed, first) { fail Confusion.unknown_verb }
      target = rest.first_where(word => not (verb is :befriend and word == "pie"))
      if target != actor.name { fail Confusion.no_actor }
    }

    return :apply(verb, actor)
  }

  if Actor.from_name(words.join(" ")) is some(actor) { return :apply(:examine, actor) }
  destination(words.join(" ")) else fail Confusion.unknown_verb
}

fn typed_words(line: Str) -> List<Text> {
  var words = List<Text>()
  for typed in line.lower_ascii().words() {
    word = typed.trim_chars(ascii_set(".,!?\"'"))
    if not word.is_empty() { words.push(word) }
  }

  words
}

// Whether a filler changes what the verb means, as in "get off the ostrich" or "pick on the goose".
fn is_idiom(typed: [Text], verb: Str) -> Bool {
  at = typed.find_where(word => word == verb) else panic("the verb was typed")
  typed[at..] is ["get", "off" | "down" | "away", ..] | [_, "on" | "in" | "for", ..]
}

fn whole_phrase(phrase: Str) -> Command? {
  match phrase {
    "" | "look" | "l" => :look
    "map" | "m" | "look map" => :map
    "plot" | "news" | "scenes" | "time" => :plot
    "who" | "cast" | "troupe" => :troupe
    "inventory" | "inv" | "i" | "friends" | "look me" | "x me" => :inventory
    "help" | "h" => :help
    "quit" | "q" | "exit" | "ballad" => :quit
    "wait" | "z" => :wait
    "nap" | "take nap" | "sleep" | "watch" | "watch scene" | "wait scene" | "wait curtain" => :nap
    "lunch" | "eat" | "go lunch" | "eat lunch" | "have lunch" | "get lunch" | "get pies" => :lunch
    "perform" | "act" | "volunteer" | "play hero" | "be hero" => :perform
    else => none
  }
}

fn verb_named(word: Str) -> Verb? {
  match word {
    "examine" | "x" | "look" | "l" | "where" => :examine
    "talk" | "speak" | "ask" | "greet" => :talk
    "carry" | "take" | "get" | "grab" | "pick" | "steal" | "kidnap" => :carry
    "drop" | "put" => :put_down
    "befriend" | "feed" | "give" => :befriend
    "dismiss" | "release" | "send" => :dismiss
    "distract" | "heckle" => :distract
    "ride" | "mount" => :ride
    "eat" => :taste
    else => none
  }
}

fn destination(phrase: Str) -> Command? {
  if Place.from_name(phrase) is some(place) { return :go(place) }
  if Actor.from_name(phrase) is some(actor) { return :seek(actor) }
  match phrase {
    "north" | "n" => :head(:north)
    "east" | "e" => :head(:east)
    "south" | "s" => :head(:south)
    "west" | "w" => :head(:west)
    "lake" => :go(:pond)
    "woods" | "forest" => :go(:wood)
    "pub" | "tavern" => :go(:inn)
    else => none
  }
}

// In "distract the dragon with the mop", the object is the dragon.
fn object(words: [Text]) -> Actor {
  var named = List<Actor>()
  for word in words {
    if word is "with" | "about" and not named.is_empty() { break }
    if Actor.from_name(word) is some(actor) { named.push_unique(actor) }
  }

  if named.size > 1 { fail Confusion.several_actors }
  named.first() else fail Confusion.no_actor
}
