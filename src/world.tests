fn after(actions: [Action]) -> World {
  var world = World.new()
  for action in actions { world.act(action) }
  world
}

test "whoever you carry goes with you, and stays where they're put down" {
  world = after([:carry(:ostrich), :walk(:inn), :put_down(:ostrich), :walk(:market)])
  expect world.place_of(:ostrich) == :inn
  expect world.place_of(:squire) == :racecourse
  expect world.is_free(:ostrich)
}

test "your arms only hold so much" {
  world = after([:carry(:ostrich), :walk(:pond), :carry(:sword)])
  expect world.carried() == [:ostrich, :sword]
  expect world.refusal(:carry(:goose)) == :arms_full(:goose)
}

test "a friend costs a pie, and lunch gives you more" {
  var world = after([:befriend(:ostrich), :walk(:inn)])
  expect world.act(:befriend(:cook)) fails :no_pie(:cook)
  world.act(:eat)
  world.act(:befriend(:cook))
  expect world.player.pies == 2
  expect world.friends() == [:ostrich, :cook]
}

test "friends follow you if they have legs, until you dismiss them" {
  var world = after([:befriend(:ostrich), :walk(:inn), :eat, :befriend(:baguette), :walk(:market)])
  expect world.place_of(:ostrich) == :market
  expect world.place_of(:baguette) == :inn
  expect not world.is_free(:baguette)
  world.act(:dismiss(:ostrich))
  world.act(:walk(:castle))
  expect world.place_of(:ostrich) == :market
}

test "a distracted actor stays put for an hour and a half" {
  var world = after([:distract(:squire)])
  for _ in 0..9 {
    expect not world.is_free(:squire)
    world.pass_turn(_ => :tower)
  }

  expect world.is_free(:squire)
  expect world.place_of(:squire) == :racecourse
  expect world.place_of(:ostrich) == :tower
}

test "you can't act at a distance, or undo what you haven't done" {
  world = World.new()
  expect world.refusal(:walk(:tower)) == :no_road
  expect world.refusal(:distract(:dragon)) == :not_here(:dragon)
  expect world.refusal(:eat) == :not_at_inn
  expect world.refusal(:volunteer(:prophecy)) == :not_on_stage(:prophecy)
  expect world.refusal(:volunteer(:abduction)) == :no_hero(:abduction)
  expect world.refusal(:put_down(:ostrich)) == :not_carried(:ostrich)
  expect world.refusal(:dismiss(:ostrich)) == :not_friend(:ostrich)
}

test "a choice lasts until you choose someone else for the part, or another part for them" {
  var world = after([:choose(:squire, :hero), :choose(:ostrich, :lady), :carry(:squire)])
  expect world.choice_for(:hero) == :squire and world.choice_for(:lady) == :ostrich
  world.act(:choose(:squire, :lady))
  expect world.choice_for(:lady) == :squire
  expect Part.all.filter(part => world.choice_for(part) is not none) == [:lady]
}

test "whoever you throw lands one road away, and the rest of your load stays with you" {
  (direction, landing) = each(
    (Direction.north, Place.cave),
    (Direction.east, Place.market),
    (Direction.south, Place.racecourse),
    (Direction.west, Place.wood),
  )
  world = after([:carry(:squire), :walk(:bridge), :carry(:bucket), :throw(:bucket, direction)])
  expect world.place_of(:bucket) == landing and world.is_free(:bucket)
  expect world.player.place == :bridge
  expect world.carried() == [:squire]
}

test "a throw is refused for the first reason that applies" {
  var world = after([:befriend(:squire)])
  expect world.refusal(:throw(:squire, :south)) == :not_carried(:squire)
  world.act(:carry(:squire))
  expect world.refusal(:throw(:squire, :south)) == :too_big(:squire)

  world = after([:walk(:pond), :carry(:goose)])
  expect world.refusal(:throw(:goose, :west)) == :no_road
  world.act(:befriend(:goose))
  expect world.refusal(:throw(:goose, :west)) == :would_follow(:goose)
}

test "a throw ends no friendship, distraction or choice" {
  world = after([
    :walk(:pond),
    :befriend(:sword),
    :distract(:sword),
    :choose(:sword, :blade),
    :carry(:sword),
    :throw(:sword, :north),
  ])
  expect world.place_of(:sword) == :wood
  expect world.friends() == [:sword] and world.is_distracted(:sword)
  expect world.choice_for(:blade) == :sword
}
