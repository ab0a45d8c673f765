import random
import ./floor { Heading }
import ./group { TargetCount }
import ./ring_walker { toward }
import ./spark { FallTime }

test "going to each ring in turn, and waiting there until it's ticked, catches the group" (
  seed: Int,
  start: Spot,
  count: TargetCount,
) {
  var rng = random.new(seed), walked = Trail.new(start), ticks = 0
  group = Group.random(edit rng, walked, :still, 5000, count)
  while not group.is_caught(walked) {
    next = group.targets.get(visited_count(group, walked))
    walked.walk(if next is some(target) { toward(walked.figure(0), target.spot) } else { :still })
    ticks += 1
    expect ticks < 400
  }

  expect visited_count(group, walked) == count
}

test "once every ring is ticked, the group is caught wherever the player goes" (
  seed: Int,
  count: TargetCount,
  heading: Heading,
) {
  var rng = random.new(seed), walked = Trail.new(floor.middle), ticks = 0
  group = Group.random(edit rng, walked, :still, 5000, count)
  for step in group.route.headings {
    if visited_count(group, walked) == count { break }
    walked.walk(step)
  }

  while not group.is_caught(walked) {
    expect visited_count(group, walked) == count and ticks < 120
    walked.walk(heading)
    ticks += 1
  }
}

test "an attempt is forgotten once it's too late for the next ring" {
  var rng = random.new(1), walked = Trail.new(floor.middle)
  group = Group.random(edit rng, walked, :still, 0, 2)
  expect group.targets.map(target => target.spot) == [Spot { x: 1, y: 3 }, Spot { x: -13, y: 3 }]

  // The third step is the last one inside the first ring, and the second is due a second later.
  for _ in 0..22 { walked.walk(:right) }
  expect visited_count(group, walked) == 1
  walked.walk(:right)
  expect visited_count(group, walked) == 0
}

test "a cross touches the player when a copy is going to be burned, and only then" (
  player: Spot,
  aim: Depth,
  fall_time: FallTime,
) {
  spark = Spark.new(tunnel.point_of(aim, player).x, fall_time, each(650, 5000))
  here = tunnel.point_of(0, player)
  for now in spark.appeared_at..spark.gone_at {
    seen = crosses([spark], player, now)
    for depth in 1..=6 {
      // The reach is between these two, since a spark is larger compared with a smaller copy.
      is_near = seen.any(cross => cross.depth == depth and cross.point.is_within(360, of: here))
      is_on = seen.any(cross => cross.depth == depth and cross.point.is_within(240, of: here))
      expect if spark.burns(depth, player, now + depth * 20) { is_near } else { not is_on }
    }
  }
}

test "a harmless cross is shown only near the player" {
  // In a second, this spark will be in the middle of the display.
  spark = Spark.new(0, 200, 0)
  expect crosses([spark], Spot { x: 22, y: 0 }, 140).any(cross => cross.depth == 1)
  expect crosses([spark], Spot { x: 23, y: 0 }, 140).is_empty()
}

test "a cross outside the field is shown only if it could reach the player within a second" {
  // The first step on which it could burn the first copy is against the top wall, at tick 57.
  spark = Spark.new(200, 130, 0)
  expect cross_of(spark, 1, 37).point.y < -2200
  expect crosses([spark], Spot { x: 0, y: -18 }, 37).any(cross => cross.depth == 1)
  expect not crosses([spark], Spot { x: 0, y: -18 }, 36).any(cross => cross.depth == 1)
  expect not crosses([spark], Spot { x: 0, y: 3 }, 37).any(cross => cross.depth == 1)
}

expect [1, 2, 3, 4, 5, 6].map(depth => cross_of(Spark.new(0, 200, 0), Depth(depth), 0).reach())
  == [250, 262, 277, 295, 320, 351]
