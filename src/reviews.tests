import ./plays
import ./plot

test "every understudy has a notice, and nobody else has" {
  part = each(Part.all)
  actor = each(Actor.all)
  is_understudy = plot.is_able(:actor(actor), part) and part.original() != :actor(actor)
  expect cuttings(part, actor).is_empty() == not is_understudy
  expect cuttings(part, actor).all(notice => part is :hero or notice.contains(actor.name))
}

test "the ostrich's career advances, and no notice is repeated" {
  record = plays.finished([]).record
  printed = Scene.all.flat_map(scene => notices(record, scene))
  expect Set.of(printed).size == printed.size
  expect notices(record, :coronation)[0].contains("curtain calls")
}

test "each notice is about someone in the scene, in the part that they played" (seed: u32) {
  record = plays.random_day(seed).record
  for at, scene in Scene.all {
    :cast(cast) = record[at] else continue
    var fitting = List<Str>()
    for role, part in scene.parts {
      if cast[role] is :actor(actor) { fitting.extend(cuttings(part, actor)) }
    }

    expect notices(record, scene).all(notice => fitting.has(notice))
  }
}
