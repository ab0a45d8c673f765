// A game in which nothing appears by itself.
fn quiet_game() -> Game { Game { next_spark_at: 1_000_000, rng: random.new(0) } }

fn Game.hold(edit self, heading: Heading, ticks: Int) {
  @steer(heading)
  for _ in 0..ticks { @tick() }
}

test "a spark that falls on the player takes one life, and is used up" {
  var run = quiet_game()
  run.sparks.push(Spark.new(0, 200, 0))
  run.hold(:still, 149)
  expect run.lives == 5
  run.hold(:still, 1)
  expect run.last_burn == Burn { depth: 0, tick: 150 } and run.sparks.is_empty()
  run.hold(:still, 200)
  expect run.lives == 4
}

test "a dodge that saves the player can be too late for a copy" {
  var run = quiet_game()
  run.sparks.push(Spark.new(0, 200, 0))
  run.hold(:still, 125)
  run.hold(:left, 100)
  expect run.lives == 4 and run.last_burn?.depth == 2
}

test "an early dodge saves them all" {
  var run = quiet_game()
  run.sparks.push(Spark.new(0, 200, 0))
  run.hold(:still, 100)
  run.hold(:left, 200)
  expect run.lives == 5 and run.sparks.is_empty()
}

test "sparks that land together take one life" {
  var run = quiet_game()
  run.sparks = [Spark.new(0, 200, 0), Spark.new(10, 200, 0), Spark.new(0, 200, 5)]
  run.hold(:still, 300)
  expect run.lives == 4
}

test "a player who never moves loses in the end" {
  var run = Game.new(each(0..5))
  while not run.is_over() and run.now < 6000 { run.tick() }
  expect run.is_over()
}
