import ./plays
import ./plot

test "every understudy has a notice, and nobody else has" {
  part = each(Part.all)
  actor = each(Actor.all)
  is_understudy = plot.is_able(:actor(actor), part) and part.original() != :actor(actor)
  expect cuttings(part, actor).is_empty() == not is_understudy
  expect cuttings(part, actor).all(notice => part is :hero or notice.contains(actor.name))
}

test "the ostrich's career advances, and no notice is repeated" {
  record = plays.finished([]).record
  printed = Scene.all.flat_map(scene => notices(record, scene))
  expect Set.of(printed).size == printed.size
  expect notices(record, :coronation)[0].contains("curtain calls")
}
