// Helpers for tests that read what's printed, and check who is said to have done what.
import ./page { Page }
import ./plot { Scene }
import ./troupe { Performer }

// Returns the page's paragraphs, each on one line.
pub fn paragraphs(page: Page) -> List<Text> {
  page.lines.join("\n").split_text("\n\n").map(text => text.words().list().join(" "))
}

// Returns every way to give the scene's parts to different performers who are able to play them.
pub fn all_casts(scene: Scene) -> List<List<Performer>> {
  var casts: List<List<Performer>> = [[]]
  for part in scene.parts {
    able = troupe.everyone().filter(performer => plot.is_able(performer, part))
    casts =
      casts.flat_map(cast => able.filter(next => not cast.has(next)).map(next => cast + [next]))
  }

  casts
}

const third_person: [Str] = [
  "he", "him", "his", "himself", "she", "her", "hers", "herself", "they", "them", "their", "theirs",
  "themselves",
]

// Expects the text to tell each of these deeds, and to name nobody anywhere else. In a deed, a gap
// such as <hero> stands for whoever played that part. If you're in the cast, no pronoun may make
// you sound like someone else.
pub fn expect_deeds(text: Str, scene: Scene, cast: [Performer], deeds: [Str]) {
  if cast.has(:you) {
    expect text.lower_ascii()
        .split_in(ascii_set(" \n.,;:!?'\"()"))
        .filter(word => third_person.has(word))
      == []
  }

  var rest = text.lower_ascii().words().list().join(" ")
  for deed in deeds {
    var phrase = deed.lower_ascii()
    for role, part in scene.parts { phrase = phrase.replace("<{part.name}>", cast[role].title()) }
    expect rest.count(phrase) == 1
    rest = rest.replace(phrase, "...")
  }

  expect troupe.everyone().filter(performer => rest.contains(performer.title())) == []
}

// Reads back whom the text gives for each of the scene's parts, as in "the goat as the Hero".
pub fn billed(text: Str, scene: Scene) -> List<Performer> {
  scene.parts.flat_map(part => {
    troupe.everyone().filter(performer => text.contains("{performer.title()} as {part.title}"))
  })
}
