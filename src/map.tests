expect Place.racecourse.neighbor(:east) == :inn
expect Place.racecourse.neighbor(:north) == :bridge
expect Place.racecourse.neighbor(:south) is none
expect Place.inn.route(:tower) == [:racecourse, :pond, :wood, :tower]
expect Place.bridge.located() == "on the bridge"

test "a route follows the roads, and is as short as can be" {
  from = each(Place.all)
  goal = each(Place.all)
  var place = from
  for next in from.route(goal) {
    expect Direction.all.any(direction => place.neighbor(direction) == next)
    place = next
  }

  expect place == goal
  expect from.route(goal).size == distance(from, goal)
}
