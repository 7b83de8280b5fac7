import ./plays
import ./wording
import ./world { Action }

fn news_between(before: Epic, action: Action, after: Epic) -> Text {
  var told = Page()
  report(before, action, after, edit told)
  told.unwrapped()
}

// Returns the news of the last of these actions.
fn news_of(actions: [Action]) -> Text {
  last = actions.size - 1
  news_between(plays.after(actions[..last]), actions[last], plays.after(actions))
}

test "a recast is reported as it happens" {
  expect news_of([:carry(:ostrich)])
    == "The narrator's pencil scratches: the Hero passes from the ostrich to the squire."
}

test "you see who comes and goes" {
  expect news_of([:wait]) == ""
  expect news_of([:wait, :wait]) == "Enter the goat."
  expect news_of([:wait, :wait, :wait, :wait]) == "Exit the ostrich, for the wood."
}

test "a scene reaches you at lunch, with notice of the next" {
  news = news_of([:walk(:inn), :eat, :wait])
  expect news.contains("The ostrich mounted the goat")
  expect news.contains(
    "Next, in the wood at 1:00: Scene II, The Prophecy, with the ostrich as the Hero and the wizard as the Wise Mentor."
  )
}

test "a scene in danger is announced, and so is its rescue" {
  thefts = plays.theft_of_every_blade
  lost = news_of(thefts)
  expect lost.contains("The Blade of Destiny has to be brandished")
  expect lost.contains("Scene III will be dropped")
  expect recasting(plays.after(thefts), plays.after(thefts + [:put_down(:mop)]), :gift) == [
    "Scene III is back on, with the ostrich as the Hero, the naiad as the Lady of the Lake and the mop as the Blade of Destiny.",
  ]
}

// The news of a dropped scene names the part that nobody could play, if there was one.
fn expect_blamed(news: Str, scene: Scene, shortage: Shortage) {
  (_, some(rest)) = news.cut_text("DROPPED ===") else panic("the scene was dropped")
  told = rest.cut_text("Next, ").0
  expect told.contains("too few players") == (shortage is :too_few)
  for part in plot.Part.all {
    expect told.contains("{capitalize(part.title)} has to") == (shortage == :nobody_for(part))
  }

  expect Scene.all.filter(other => told.contains(script.loss(other))) == [scene]
}

// Replays a finished day, and checks that each scene was told at its curtain and at no other time.
fn expect_every_scene_told(day: Epic) {
  var epic = Epic()
  for action in day.world.player.deeds {
    before = copy epic
    epic.take_turn(action)
    news = news_between(before, action, epic)
    for at, scene in Scene.all {
      is_due = before.record.size == at and epic.record.size > at
      expect news.contains("{scene.heading()}: DROPPED ===")
        == (is_due and day.record[at] is :short(_))
      expect news.contains("{scene.heading()} ===") == (is_due and day.record[at] is :cast(_))
      if is_due and day.record[at] is :cast(cast) {
        told = script.story(scene, day.record[at].roles(scene))
        expect news.contains(told)
        expect cast.all(performer => told.lower_ascii().contains(performer.title()))
      }

      if is_due and day.record[at] is :short(shortage) { expect_blamed(news, scene, shortage) }
    }
  }
}

test "every dropped scene is dropped openly" { expect_every_scene_told(plays.heckled()) }

test "every scene is told, wherever you are" (seed: u32) {
  expect_every_scene_told(plays.random_day(seed))
}

test "a resignation is news, and so is its arrival at lunch" {
  actions: List<Action> = [Action.walk(:inn)] + List.filled(11, Action.wait)
  expect news_of(actions[..9]).contains("The wizard resigns, having foreseen the reviews.")
  expect news_of(actions) == "Enter the wizard."
}

test "someone who resigns after a scene isn't recast in it" {
  news = news_of(List.filled(45, Action.wait))
  expect news.contains("The prince resigns")
  expect not news.contains("passes from")
}

test "the recasts that you hear of add up to the cast that plays" (seed: u32) {
  _ = plays.play_at_random(:wanderer, seed, (before, action, after) => {
    scene = before.next_scene() else panic("a turn was taken")
    is_curtain = after.next_scene() != scene
    roles = if is_curtain { after.record[Int(scene)].roles(scene) } else { after.call_sheet() }
    if roles.is_empty() or before.call_sheet().is_empty() { return }
    news = news_between(before, action, after)
    for at, was in before.call_sheet() {
      change = "{was.part.title} passes from {was.performer.title()}"
      if roles[at] == was {
        expect not news.contains(change)
      } else {
        expect news.contains("{change} to {roles[at].performer.title()}")
      }
    }
  })
}

test "you can play the Hero with your arms full" {
  expect news_of([:carry(:ostrich), :volunteer(:race), :wait])
    .contains("without putting down the ostrich")
}

fn true_forecast(epic: Epic, scene: Scene) -> Text {
  if plays.is_played_if_you_wait(epic, scene) {
    "A distraction will wear off in time to save Scene {scene.numeral}."
  } else {
    "As things stand, Scene {scene.numeral} will be dropped."
  }
}

test "the notice of a scene gives each part to whoever is cast in it" (seed: u32) {
  _ = plays.play_at_random(:wanderer, seed, (before, action, after) => {
    scene = after.next_scene() else return
    if before.next_scene() == scene { return }
    (_, some(notice)) =
      news_between(before, action, after).cut_text("Next, ") else panic("there's a notice")
    expect notice.contains(scene.heading())
    match callsheet.cast_scene(after.world, scene) {
      :cast(cast) => expect wording.billed(notice, scene) == cast
      :short(_) => expect notice.ends_with(true_forecast(after, scene))
    }
  })
}

test "you hear of each resignation, and of no other" (seed: u32) {
  _ = plays.play_at_random(:wanderer, seed, (before, action, after) => {
    news = news_between(before, action, after)
    for actor in Actor.all {
      has_resigned =
        before.world.career_of(actor) is :working and after.world.career_of(actor) is not :working
      expect news.contains("The {actor.name} resigns") == has_resigned
    }
  })
}

test "you hear whenever a scene falls short, its forecast changes, or it's back on" (seed: u32) {
  _ = plays.play_at_random(:saboteur, seed, (before, action, after) => {
    scene = before.next_scene() else panic("a turn was taken")
    was_short = callsheet.cast_scene(before.world, scene) is :short(_)
    now = after.record.get(Int(scene)) else callsheet.cast_scene(after.world, scene)
    news = news_between(before, action, after)
    is_short = now is :short(_) and after.next_scene() == scene
    is_lost = is_short and not was_short
    has_changed =
      is_short and was_short and true_forecast(before, scene) != true_forecast(after, scene)
    forecasts = news.count("Scene {scene.numeral} will be dropped")
      + news.count("save Scene {scene.numeral}.")
    expect forecasts == if is_lost or has_changed { 1 } else { 0 }
    expect news.contains("the back is blank") == is_lost
    if is_lost or has_changed { expect news.contains(true_forecast(after, scene)) }

    rescue = news.cut_text("Scene {scene.numeral} is back on").1
    expect (rescue is not none) == (was_short and now is :cast(_))
    if rescue is some(text) { expect now == :cast(wording.billed(text.cut('.').0, scene)) }
  })
}

// Returns the actors who are named in the sentences that begin and end like this.
fn named_in(news: Str, start: Str, end: Str) -> List<Actor> {
  sentences = news.split_text(". ")
    .map(sentence => sentence.trim_suffix("."))
    .filter(sentence => sentence.starts_with(start) and sentence.ends_with(end))
  Actor.all.filter(
    actor => sentences.any(sentence => sentence.lower_ascii().contains(actor.title()))
  )
}

fn expect_traffic_told(before: Epic, action: Action, after: Epic) {
  if action is :walk(_) { return }
  scene = before.next_scene() else panic("a turn was taken")
  here = after.world.player.place
  moved = Actor.all.filter(actor => before.world.place_of(actor) != after.world.place_of(actor))
  thrown: Actor? = if action is :throw(actor, _) { actor } else { none }
  left = moved.filter(actor => before.world.place_of(actor) == here and thrown != actor)
  news = news_between(before, action, after)
  expect named_in(news, "Enter ", "") == moved.filter(actor => after.world.place_of(actor) == here)
  expect named_in(news, "Ex", "") == left
  expect named_in(news, "Ex", ", for lunch")
    == left.filter(actor => before.world.career_of(actor) is :lunching)
  expect named_in(news, "Ex", ", for the {scene.stage.name}")
    == left.filter(actor => before.world.career_of(actor) is :working)
}

test "if you stay put, you see just who comes and goes, and what they leave for" (seed: u32) {
  _ = plays.play_at_random(:saboteur, seed, expect_traffic_told)
}

test "on a day of throwing, you see every exit but those that you throw" (seed: u32) {
  _ = plays.play_at_random(:thrower, seed, expect_traffic_told)
}

test "you hear that a distraction is over ninety minutes after you last caused it" (seed: u32) {
  var ends = Map<Actor, Int>()
  _ = plays.play_at_random(:saboteur, seed, (before, action, after) => {
    if action is :distract(actor) { ends[actor] = before.world.now + 9 }
    expect named_in(news_between(before, action, after), "", "is no longer distracted")
      == Actor.all.filter(actor => ends.get(actor) == after.world.now)
  })
}

test "whatever you were last told about the next scene comes true if you only wait" (seed: u32) {
  var is_promised = true  // The day opens with a cast for the first scene.
  _ = plays.play_at_random(:saboteur, seed, (before, action, after) => {
    scene = after.next_scene() else return
    for sentence in news_between(before, action, after).split_text(". ") {
      if sentence.contains("Scene {scene.numeral} will be dropped") { is_promised = false }
      good_news = [
        "to save Scene {scene.numeral}",
        "Scene {scene.numeral} is back on",
        "{scene.heading()}, with",
      ]
      if good_news.any(phrase => sentence.contains(phrase)) { is_promised = true }
    }

    expect is_promised == plays.is_played_if_you_wait(after, scene)
  })
}
