// The second copy's target is at (0, 0), and the first copy's is at (15, 0).
fn pair() -> Group {
  var walk = Route.new(floor.middle, 0)
  walk.walk(:right, 15)
  walk.walk(:still, 25)
  Group.along(walk, 2, 2)
}

fn trail_after(moves: [(Heading, Int)]) -> Trail {
  var walked = Trail.new(floor.middle)
  for (heading, ticks) in moves {
    for _ in 0..ticks { walked.walk(heading) }
  }

  walked
}

test "a group is caught only while both copies touch their targets" {
  expect not pair().is_caught(trail_after([(:right, 15), (:still, 15)]))
  expect pair().is_caught(trail_after([(:right, 15), (:still, 16)]))
  expect pair().is_caught(trail_after([(:right, 15), (:still, 29)]))
  expect not pair().is_caught(trail_after([(:right, 15), (:still, 30)]))
}

test "touching the targets one after the other isn't enough" {
  wait = each(0..80)
  expect not pair().is_caught(trail_after([(:right, 7), (:still, 20), (:right, 8), (:still, wait)]))
}

test "a group's route catches it" (seed: Int, start: Spot, heading: Heading, count: TargetCount) {
  var rng = random.new(seed), walked = Trail.new(start)
  group = Group.random(edit rng, walked, heading, 5000, count)
  expect group.targets.size == count
  expect group.route.headings[..20].all(first => first == heading)
  for step in group.route.headings { walked.walk(step) }
  expect group.is_caught(walked)
}

test "targets that one spot could touch aren't spread out" {
  var walk = Route.new(floor.middle, 0)
  walk.walk(:right, 8)
  walk.walk(:still, 32)
  expect pair().is_spread_out() and not Group.along(walk, 2, 2).is_spread_out()
}

test "enough of the largest proposals are spread out" {
  lead = opening(Trail.new(floor.middle), :still, 5000)
  var rng = random.new(1), good = 0
  for _ in 0..1000 {
    if Group.propose(edit rng, lead, 5).is_spread_out() { good += 1 }
  }

  expect good >= 100
}
