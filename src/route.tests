test "a route reaches any spot by the shortest way" (start: Spot, goal: Spot) {
  var route = Route.new(start, 7)
  route.walk_to(goal)
  expect route.before_end(0) == goal
  expect route.ends_at() == 7 + (goal.x - start.x).abs() + (goal.y - start.y).abs()
}

test "it says how to steer only while it lasts" {
  var route = Route.new(floor.middle, 10)
  route.walk(:up, 1)
  route.walk(:left, 1)
  expect route.heading_at(9) is none and route.heading_at(12) is none
  expect route.heading_at(10) == :up and route.heading_at(11) == :left
}

fn wait_then_leave(ticks: Size) -> Route {
  var route = Route.new(floor.middle, 0)
  route.walk(:still, ticks)
  route.walk(:left, 30)
  route
}

test "a route isn't clear if only a copy would be burned, even after the route has ended" {
  spark = Spark.new(0, 200, 0)
  expect wait_then_leave(100).is_clear_of(spark)
  expect not wait_then_leave(118).is_clear_of(spark)
}
