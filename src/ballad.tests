import ./plays
import ./troupe
import ./wording

fn sung(epic: Epic) -> Text {
  var shown = Page()
  sing(epic, edit shown)
  shown.unwrapped()
}

test "the ballad of a long lunch belongs to the ostrich" {
  text = sung(plays.finished([:walk(:inn), :eat, :eat]))
  expect text.contains("The ostrich rode out at stroke of noon")
  expect text.contains("The goat did all the running")
  expect text.contains("Were not in any scene at all, And twice sat down to lunch.")
  expect text.contains("So raise a glass to the ostrich,")
}

test "the ballad counts your scenes" {
  text = sung(plays.finished([:volunteer(:race)]))
  expect text.contains("You rode out at stroke of noon")
  expect text.contains("acted once in all, And never stopped for lunch.")
}

test "a dropped scene's verse says so, and names nobody" {
  text = verse(each(Scene.all), :short(:too_few)).lower_ascii()
  expect text.contains("dropped")
  expect troupe.everyone().all(performer => not text.contains(performer.title()))
}

test "nobody is toasted if nothing was played" {
  expect toast(List.filled(9, Casting.short(:too_few))).starts_with("No scene was played.")
}

test "each verse names its whole cast, and nobody else" (seed: u32) {
  epic = plays.random_day(seed)
  ballad = sung(epic)
  for at, outcome in epic.record {
    text = verse(Scene.all[at], outcome)
    expect ballad.contains(text.words().list().join(" "))
    for performer in troupe.everyone() {
      is_cast = outcome is :cast(cast) and cast.has(performer)
      expect text.lower_ascii().contains(performer.title()) == is_cast
    }
  }
}

// Who does what in each verse. This is written by hand from the plot, and not taken from the
// ballad.
table deeds_sung(scene: Scene) -> [Str] {
  :race       => ["<hero> rode out", "<steed> did all the running"]
  :prophecy   => ["<hero> went down into the wood", "<mentor> made all as clear as mud"]
  :gift       => ["<lady> arose from out the lake", "gave <hero> <blade>"]
  :abduction  => ["<beast> came down on castle walls", "took both <captive> and <diadem>"]
  :riddle     => ["<hero> rode <steed> to the bridge", "<keeper> set forth a riddle"]
  :despair    => ["<hero> lost heart", "<mentor> supplied the counsel"]
  :battle     => ["<hero> took up <blade> and smote <beast>", "won <diadem>"]
  :rescue     => ["<hero> went up the tower", "fetched <captive> down", "<steed> then had to carry"]
  :coronation => ["<hero> and <captive> were wed", "<mentor> pronounced", "<diadem> was worn"]
}

test "each verse gives each deed to whoever did it, however the scene was cast" {
  scene = each(Scene.all)
  for cast in wording.all_casts(scene) {
    wording.expect_deeds(verse(scene, :cast(cast)), scene, cast, deeds_sung(scene))
  }
}

test "a dropped scene's verse is about that scene" {
  scene = each(Scene.all)
  name = if scene is :race { "The Race" } else { scene.title }
  expect verse(scene, :short(:too_few)).starts_with(name)
}

// Checks the whole ballad of a day, in which you had this many lunches.
fn expect_true_ballad(epic: Epic, lunches: Int) {
  var shown = Page()
  sing(epic, edit shown)
  stanzas = wording.paragraphs(shown)

  // The title and the opening come before the nine scenes, and your verse and the toast follow.
  expect stanzas.size == 13
  for at, scene in Scene.all {
    match epic.record[at] {
      :cast(cast) => wording.expect_deeds(stanzas[2 + at], scene, cast, deeds_sung(scene))
      :short(_) => expect stanzas[2 + at] == lament(scene).replace("\n", " ")
    }
  }

  scenes = scenes_played(epic, :you)
  expect stanzas[11].contains(
    if scenes == 0 { "not in any scene" } else { "acted {times(scenes)} in all" }
  )
  expect stanzas[11].contains(
    if lunches == 0 { "never stopped for lunch" } else { "And {times(lunches)} sat down to lunch" }
  )

  for performer in troupe.everyone() {
    worked_most = troupe.everyone()
      .all(other => { scenes_played(epic, other) <= scenes_played(epic, performer) })

    expect stanzas[12].contains(performer.title()) == worked_most
  }
}

fn scenes_played(epic: Epic, performer: troupe.Performer) -> Int {
  epic.record.count(outcome => outcome is :cast(cast) and cast.has(performer))
}

expect [1, 2, 3, 8].map(count => times(count)) == ["once", "twice", "3 times", "8 times"]

test "the ballad is true when scenes were dropped" { expect_true_ballad(plays.heckled(), 0) }

test "the ballad is true of any day" (seed: u32) {
  var lunches = 0
  epic = plays.play_at_random(:wanderer, seed, (_, action, _) => {
    if action is :eat { lunches += 1 }
  })

  expect_true_ballad(epic, lunches)
}
