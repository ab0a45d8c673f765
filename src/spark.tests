import ./floor { Heading }

test "a spark hangs for a second more than the deepest copy is late, and then falls" {
  spark = Spark.new(500, 200, 10)
  expect spark.point(10) == Point { x: 500, y: -2200 } and spark.point(70) == spark.point(10)
  expect spark.point(170) == Point { x: 500, y: 0 }
  expect not spark.is_falling(69) and spark.is_falling(70) and not spark.is_falling(270)
}

test "it hangs longer if a frame is about to open" { expect Spark.new(0, 200, 600).falls_at == 680 }

test "it burns what it touches on the display, and smaller figures are harder to hit" {
  spark = Spark.new(200, 200, 10)
  expect spark.burns(0, floor.middle, 170) and spark.burns(1, floor.middle, 170)
  expect not spark.burns(2, floor.middle, 170)
  expect not spark.burns(0, Spot { x: -1, y: 0 }, 170)

  // In the first inner frame, this spot is at (1584, 222).
  aside = Spark.new(1584, 200, 10)
  expect aside.burns(1, Spot { x: 20, y: 0 }, 180) and not aside.burns(0, Spot { x: 20, y: 0 }, 180)
}

test "it can't burn a copy whose frame hasn't opened" {
  spark = Spark.new(0, 200, 10)
  expect spark.burns(2, floor.middle, 170) and not spark.burns(3, floor.middle, 170)
}

test "it never jumps over a figure that stands in its way" (
  spot: Spot,
  depth: Depth,
  fall_time: FallTime,
) {
  spark = Spark.new(tunnel.point_of(depth, spot).x, fall_time, 5000)
  var is_burned = false
  for tick in 5000..spark.gone_at { is_burned = is_burned or spark.burns(depth, spot, tick) }
  expect is_burned
}

// Whether every figure is safe if the player stands still for the whole reaction time, and then
// runs one way for up to `steps` ticks.
fn is_dodged(spark: Spark, start: Spot, heading: Heading, steps: Int) -> Bool {
  var spot = start
  for tick in max(spark.appeared_at - 120, 0)..spark.gone_at {
    if 0 < tick - (spark.appeared_at + 20) <= steps { spot = spot.step(heading) }
    for depth in 0..=6 {
      if spark.burns(depth, spot, tick + depth * frame_delay) { return false }
    }
  }

  true
}

fn can_be_dodged(spark: Spark, start: Spot) -> Bool {
  Heading.all.any(heading => [8, 16, 32, 72].any(steps => is_dodged(spark, start, heading, steps)))
}

test "a player who reacts within a second can dodge a spark with every figure" (
  start: Spot,
  fall_time: FallTime,
  aim: Depth,
) {
  now = each(0, 650, 5000)
  spark = Spark.new(tunnel.point_of(aim, start).x, fall_time, now)
  expect can_be_dodged(spark, start)
}

test "random sparks hang all across the display, and fall at different speeds" {
  var rng = random.new(1), drawn = List<Spark>()
  for _ in 0..200 { drawn.push(Spark.random(edit rng, 0)) }
  for column in 0..10 { expect drawn.any(spark => (spark.x + 3800) / 760 == column) }
  expect drawn.any(spark => spark.gone_at - spark.falls_at < 140)
  expect drawn.any(spark => spark.gone_at - spark.falls_at > 210)
}

test "a spark can be dodged from against a wall, even if it cuts off the open side" {
  start = Spot { x: each(-36, 0, 36), y: each(-18, 18) }
  (now, deepest) = each((0, 2), (5000, 6))
  fall_time = each(130, 220)
  for aim in 0..=deepest {
    for offset in [-200, -80, 0, 80, 200] {
      spark = Spark.new(tunnel.point_of(aim, start).x + offset, fall_time, now)
      expect can_be_dodged(spark, start)
    }
  }
}
