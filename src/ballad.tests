import ./plays
import ./troupe

fn sung(epic: Epic) -> Text {
  var shown = Page()
  sing(epic, edit shown)
  shown.unwrapped()
}

test "the ballad of a long lunch belongs to the ostrich" {
  text = sung(plays.finished([:walk(:inn), :eat, :eat]))
  expect text.contains("The ostrich rode out at stroke of noon")
  expect text.contains("The goat did all the running")
  expect text.contains("Were not in any scene at all, And twice sat down to lunch.")
  expect text.contains("So raise a glass to the ostrich,")
}

test "the ballad counts your scenes" {
  text = sung(plays.finished([:volunteer(:race)]))
  expect text.contains("You rode out at stroke of noon")
  expect text.contains("acted once in all, And never stopped for lunch.")
}

test "a dropped scene's verse says so, and names nobody" {
  text = verse(each(Scene.all), :short(:too_few)).lower_ascii()
  expect text.contains("dropped")
  expect troupe.everyone().all(performer => not text.contains(performer.title()))
}

test "nobody is toasted if nothing was played" {
  expect toast(List.filled(9, Casting.short(:too_few))).starts_with("No scene was played.")
}

test "each verse names its whole cast, and nobody else" (seed: u32) {
  epic = plays.play_at_random(seed, (_, _, _) => {})
  ballad = sung(epic)
  for at, outcome in epic.record {
    text = verse(Scene.all[at], outcome)
    expect ballad.contains(text.words().list().join(" "))
    for performer in troupe.everyone() {
      is_cast = outcome is :cast(cast) and cast.has(performer)
      expect text.lower_ascii().contains(performer.title()) == is_cast
    }
  }
}
