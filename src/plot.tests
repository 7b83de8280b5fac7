expect Part.hero.original() == :you
expect Part.beast.original() == :actor(:dragon)
expect is_able(:actor(:turnip), :captive)
expect not is_able(:actor(:turnip), :hero)
expect not is_able(:you, :steed)

test "every actor is able to play something" {
  actor = each(Actor.all)
  expect Part.all.any(part => is_able(:actor(actor), part))
}

test "as written, each scene has a different performer for each part" {
  scene = each(Scene.all)
  originals = scene.parts.map(part => part.original())
  expect originals.all(original => originals.count(other => other == original) == 1)
}
