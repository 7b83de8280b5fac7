import ./plays

const as_written = Casting.cast([:you, :actor(:ostrich)])

expect percent_as_written([]) == 100
expect percent_as_written([as_written]) == 100
expect percent_as_written(List.filled(9, Casting.short(:too_few))) == 0
expect verdict([as_written], :race).contains("exactly as written")

expect verdict([:short(:too_few)], :race)
  == "\"A small adjustment,\" says the narrator. The epic is a little frayed (92% as written)."

test "the epic wears thin even if you only have lunch" {
  record = plays.finished([:walk(:inn)]).record
  expect percent_as_written(record) < 50
  expect messenger(record, :race).contains("fanfare")
  expect messenger(record, :coronation).contains("heard it from a man")
}

test "there are messengers and moods enough for the worst day" {
  record = List.filled(9, Casting.short(:too_few))
  expect messenger(record, :coronation) == "Word just sort of gets about."
  expect verdict(record, :coronation).contains("a hole with a hem")
}

test "a change of Hero is owned up to" {
  record = plays.finished([:volunteer(:race)]).record
  expect continuity(record, :race) is none
  expect continuity(record, :prophecy)
    == "The Hero was you when last seen. The narrator hopes you won't dwell on it."
}

test "whoever is said to have had a part when last seen did have it" (seed: u32) {
  record = plays.random_day(seed).record
  var last_seen = Map<Part, Performer>()
  for at, scene in Scene.all {
    :cast(cast) = record[at] else continue
    var changes = List<Text>()
    for role, part in scene.parts {
      if last_seen.get(part) is some(before) and before != cast[role] {
        changes.push("{capitalize(part.title)} was {before.title()} when last seen.")
      }

      last_seen[part] = cast[role]
    }

    if missing_setup(record, scene) is not none { continue }
    remark = continuity(record, scene)
    expect (remark is none) == changes.is_empty()
    if remark is some(text) { expect text.starts_with(changes[0]) }
  }
}

test "a rescue with no abduction is owned up to" {
  expect continuity(plays.heckled().record, :rescue) is some(remark)
    and remark.contains("no abduction")
}

test "a faultless day has its own ending" {
  record = Scene.all.map(scene => Casting.cast(scene.parts.map(part => part.original())))
  expect verdict(record, :coronation).contains("So did the whole thing.")
}
