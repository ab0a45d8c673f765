import ./dodge
import ./ring_walker

// A game in which no spark appears by itself.
fn quiet_game() -> Game { Game { ..Game.new(0), next_spark_at: 1_000_000 } }

// A quiet game at this tick, in which the player has long been standing on this spot.
pub fn standing_on(spot: Spot, now: Size, take among: List<Spark>) -> Game {
  Game { ..quiet_game(), now, trail: Trail.new(spot), sparks: among }
}

fn Game.hold(edit self, heading: Heading, ticks: Int) {
  @steer(heading)
  for _ in 0..ticks { @tick() }
}

test "a spark that falls on the player takes one life, and is used up" {
  var run = quiet_game()
  run.sparks.push(Spark.new(0, 200, 0))
  run.hold(:still, 149)
  expect run.lives == 5
  run.hold(:still, 1)
  expect run.last_burn == Burn { depth: 0, tick: 150 } and run.sparks.is_empty()
  run.hold(:still, 200)
  expect run.lives == 4
}

test "a dodge that saves the player can be too late for a copy" {
  var run = quiet_game()
  run.sparks.push(Spark.new(0, 200, 0))
  run.hold(:still, 125)
  run.hold(:left, 100)
  expect run.lives == 4 and run.last_burn?.depth == 2
}

test "an early dodge saves them all" {
  var run = quiet_game()
  run.sparks.push(Spark.new(0, 200, 0))
  run.hold(:still, 100)
  run.hold(:left, 200)
  expect run.lives == 5 and run.sparks.is_empty()
}

test "sparks that land together take one life" {
  var run = quiet_game()
  run.sparks = [Spark.new(0, 200, 0), Spark.new(10, 200, 0), Spark.new(0, 200, 5)]
  run.hold(:still, 300)
  expect run.lives == 4
}

test "the shield lasts for two seconds" {
  var run = quiet_game()
  run.sparks = [Spark.new(0, 200, 0), Spark.new(0, 200, 35)]
  run.hold(:still, 150 + 39)
  expect run.lives == 4 and run.is_shielded()
  run.hold(:still, 1)
  expect run.lives == 3
}

test "a player who never moves loses in the end" {
  var run = Game.new(each(0..5))
  while not run.is_over() and run.now < 6000 { run.tick() }
  expect run.is_over()
}

// Steers along the group's route for one tick.
fn Game.follow_route(edit self) {
  @steer_along_route()
  @tick()
}

fn Game.catch_next_group(edit self) {
  before = @catches
  while @catches == before { @follow_route() }
}

test "groups grow, and a streak multiplies their points" {
  var run = quiet_game(), scores = List<Int>()
  for _ in 0..4 {
    run.catch_next_group()
    scores.push(run.score)
  }

  expect scores == [100, 100 + 200, 300 + 300, 600 + 4 * 300]
}

test "a burn ends the streak" {
  var run = Game { ..quiet_game(), streak: 3 }
  run.sparks.push(Spark.new(0, 200, 0))
  run.hold(:still, 150)
  expect run.multiplier() == 1
}

test "a player who follows every route scores each group, and is never burned" {
  // Sparks are at their thickest for the last minute.
  var run = Game.new(each(0..3)), doused = 0
  while run.now < 6000 {
    run.follow_route()
    expect run.lives == 5
    if run.last_catch is some(caught) and caught.tick == run.now {
      expect run.group.route.starts_at == run.now
      doused += caught.doused.size
    }
  }

  expect run.deepest() == 6 and run.group.targets.size == 5 and doused > 0
}

test "standing still never scores" {
  var run = Game { ..Game.new(each(0..50)), lives: 1000 }
  run.hold(:still, 300)
  expect run.score == 0
}

test "a catch puts out the sparks that block the next route, and no others" {
  var run = quiet_game()
  var rehearsal = copy run
  rehearsal.catch_next_group()
  while run.now < rehearsal.now - 1 { run.follow_route() }

  // These are all too new to burn anyone before the catch.
  curtain = List.filled_by(37, i => Spark.new(200 * i - 3600, 130, run.now))
  clear = curtain.filter(spark => rehearsal.group.route.is_clear_of(spark))
  run.sparks = curtain
  run.follow_route()
  expect 0 < clear.size < curtain.size and run.sparks == clear
  expect run.last_catch?.doused.size == curtain.size - clear.size
}

test "a burn uses up only the spark that did it" {
  var run = quiet_game()
  run.sparks = [Spark.new(3000, 200, 0), Spark.new(0, 200, 0), Spark.new(10, 200, 0)]
  run.hold(:still, 150)
  expect run.sparks.map(spark => Int(spark.x)) == [3000, 10]
}

test "sparks come faster each minute, even for a player who is always on a route" {
  var run = Game.new(1), counts = List.filled(5, 0)
  while run.now < 5999 {
    run.follow_route()
    counts[run.now / 1200] += run.sparks.count(spark => spark.appeared_at == run.now)
  }

  // In the fifth minute there are two a second.
  for minute in 1..5 { expect counts[minute] > counts[minute - 1] }
  expect counts[4] == 120
}

test "copies that are on all of a new group's targets don't go without a score" {
  // The second group of this run could be placed right under both copies.
  var run = Game.new(49)
  run.catch_next_group()
  is_touched = run.group.is_caught(run.trail)
  run.follow_route()
  expect not is_touched or run.catches == 2
}

test "a step from before the group can't take the last life" {
  var run = Game.new(65)
  ring_walker.walk_to(edit run, 1118)
  expect run.group.route.starts_at == 1087 and run.lives == 1 and run.score == 11_400
  others = run.sparks.filter(spark => not spark.burns(3, run.trail.ago(1118 - 1059), 1119))
  expect others.size == run.sparks.size - 1

  ring_walker.walk_to(edit run, 1119)
  expect run.lives == 1 and run.multiplier() == 2 and not run.is_shielded()
  expect run.sparks == others
}

test "with more lives than one, a step from before the group still burns" {
  var run = Game.new(0)
  ring_walker.walk_to(edit run, 415)
  expect run.group.route.starts_at == 410 and run.lives == 5
  ring_walker.walk_to(edit run, 416)
  expect run.last_burn == Burn { depth: 1, tick: 416 } and run.lives == 4
  ring_walker.walk_to(edit run, 6000)
  expect run.now == 1650 and run.score == 25_800
}

test "a copy's step from after the group appeared takes the last life" {
  var run = Game.new(2)
  ring_walker.walk_to(edit run, 6000)
  expect run.group.route.starts_at == 1450 and run.last_burn == Burn { depth: 1, tick: 1570 }
  expect run.is_over() and run.score == 27_000
}

test "a seed and the same moves give the run that they always have" {
  (seed, ends_at, score) = each(
    (1, 2308, 97_800),
    (5, 3079, 103_600),
    (10, 4035, 156_200),
    (38, 2084, 47_200),
    (59, 2412, 57_600),
  )
  var run = Game.new(seed)
  ring_walker.walk_to(edit run, 6000)
  expect run.now == ends_at and run.score == score
}

// A quiet game at tick 3000. At the next, a spark touches the third copy, on a step from tick 2941.
pub fn about_to_burn(lives: Size, group_appeared_at: Size) -> Game {
  var run = standing_on(Spot { x: 20, y: 0 }, 3000, [])
  run.lives = lives
  run.streak = 2
  run.group = Group.random(edit run.rng, run.trail, :still, group_appeared_at, 2)
  run.sparks = [spark_for(run, 3)]
  run
}

// A spark that will first touch this figure at the next tick, if the player has been standing
// still.
pub fn spark_for(run: Game, depth: Depth) -> Spark {
  spot = run.trail.figure(0)
  for age in 0..400 {
    spark = Spark.new(tunnel.point_of(depth, spot).x, 200, run.now - age)
    if spark.burns(depth, spot, run.now + 1) { return spark }
  }

  panic("a spark never jumps over a figure")
}

test "only the last life is saved, and only on a step from before the group appeared" {
  (lives, appeared_at, left) = each((1, 2942, 1), (1, 2941, 0), (2, 2942, 1))
  var run = about_to_burn(Size(lives), Size(appeared_at))
  run.tick()
  expect run.lives == left and run.sparks.is_empty()
  is_saved = lives == left
  expect (run.life_saved_at == 3001) == is_saved and run.is_shielded() != is_saved
  expect run.multiplier() == if is_saved { 3 } else { 1 }
}

test "a saved life puts out every spark that touches an earlier step, and no other" {
  var run = about_to_burn(1, 2990)
  harmless = Spark.new(-3000, 200, 2800)
  run.sparks += [harmless, spark_for(run, 3), spark_for(run, 1)]
  run.tick()
  expect run.lives == 1 and run.sparks == [harmless]
}

test "no life is saved if a spark also touches the player, or a copy on a later step" {
  var run = about_to_burn(1, 2970)
  run.sparks.insert(each(0, 1), spark_for(run, Depth(each(0, 1))))
  run.tick()
  expect run.is_over() and run.life_saved_at is none
}

test "a saved life gives no shield" {
  var run = about_to_burn(1, 2990)
  run.tick()
  expect with_burn(run).is_over()
}

test "a spark isn't put out while the shield keeps it from burning" {
  var run = Game { ..about_to_burn(1, 2990), last_burn: Burn { depth: 0, tick: 2995 } }
  run.tick()
  expect run.lives == 1 and run.sparks.size == 1 and run.life_saved_at is none
}

// The run a tick later, when the player has pressed N.
pub fn after_n(take run: Game) -> Game {
  run.ask_for_swap()
  run.tick()
  run
}

fn after_tick(take run: Game) -> Game {
  run.tick()
  run
}

test "a group can be swapped after ten seconds, and then so can the next" {
  var run = quiet_game(), swaps = List<Int>()
  for _ in 0..700 {
    before = run.group
    run = after_n(run)
    if run.group != before { swaps.push(run.now) }
  }

  expect swaps == [201, 402, 603] and run.score == 0 and run.catches == 0
}

test "a swap changes the group and the multiplier, and leaves the rest as it would have been" {
  var run = Game { ..Game.new(each(0..10)), streak: 3, last_burn: Burn { depth: 0, tick: 190 } }
  run.hold(:up, 200)
  (swapped, kept) = (after_n(run), after_tick(run))
  expect swapped.group != kept.group and swapped.multiplier() == 1 and swapped.is_shielded()
  expect swapped.last_swap == Swap { doused: [], tick: 201 }
  expect are_alike(
    Game { ..swapped, group: kept.group, streak: kept.streak, last_swap: none },
    kept,
  )
}

test "a swap puts out a spark only if no route could get past it" {
  var run = about_to_burn(5, 2800)
  (first_copy, beside) = (spark_for(run, 1), Spark.new(0, 200, 2990))

  // This one will meet the player in half a second, before there's time to see the group.
  unavoidable = Spark.new(2000, 200, spark_for(run, 0).appeared_at + 10)
  run.sparks = [first_copy, unavoidable, beside]
  run = after_n(run)
  expect run.sparks == [beside] and run.last_swap?.doused == [unavoidable.point(3001)]
  expect run.last_burn == Burn { depth: 1, tick: 3001 }
}

// A run with lives to spare, in which the player has stood still for the ten seconds up to `tick`.
pub fn stuck_at(tick: Int, seed: Int) -> Game {
  var run = Game { ..Game.new(seed), lives: 100 }
  while run.now < tick - 200 { run.follow_route() }
  run.steer(:still)
  while not run.can_swap() { run.tick() }
  run
}

test "however thick the sparks, a swap keeps those that can be dodged, and can be won" (
  seed: Int,
  heading: Heading,
  tenths_of_a_minute: u8,
) {
  var run = stuck_at(200 + 120 * (tenths_of_a_minute % 50), seed)
  run.steer(heading)
  (swapped, kept) = (after_n(run), after_tick(run))
  if kept.catches > run.catches { return }
  opening = groups.opening(swapped.trail, heading, swapped.now)
  stayed = swapped.sparks.filter(spark => spark.appeared_at < swapped.now)
  for spark in kept.sparks.filter(spark => spark.appeared_at < kept.now and not stayed.has(spark)) {
    expect not dodge.has_way_past(opening, stayed + [spark])
  }

  var winner = copy swapped
  while winner.catches == swapped.catches {
    winner.follow_route()
    if winner.last_burn is some(burn) { expect burn.tick - 20 * burn.depth <= swapped.now }
  }
}

test "a step from before a swap can't take the last life, but one at its tick is too late" {
  var run = about_to_burn(1, 2800)
  expect after_n(run).is_over()
  run.sparks = []
  run = after_n(run)
  run.sparks = [spark_for(run, 3)]
  run.tick()
  expect run.lives == 1 and run.life_saved_at == 3002
}

// The run a tick later, when its last life has been saved from a spark on its second copy. That's
// none if the spark touched a later step too.
pub fn with_life_saved(take run: Game) -> Game? {
  spot = run.trail.ago(2 * 20 - 1)
  falling = List.filled_by(400, age => Spark.new(tunnel.point_of(2, spot).x, 200, run.now - age))
  run.sparks = [try falling.first_where(spark => spark.burns(2, spot, run.now + 1))]
  run.lives = 1
  run.last_burn = none
  run.tick()
  if run.is_over() { none } else { run }
}

// The same run, with the news of a catch at this tick.
pub fn with_catch_at(tick: Size, take run: Game) -> Game {
  Game { ..run, last_catch: Catch { targets: run.group.targets, points: 100, doused: [], tick } }
}

// The same run, with the news of a swap at this tick.
pub fn with_swap_at(tick: Size, take run: Game, take doused: List<Point> = []) -> Game {
  Game { ..run, last_swap: Swap { doused, tick } }
}

// The run a tick later, when a spark has touched the player.
pub fn with_burn(take run: Game) -> Game {
  run.sparks = [spark_for(run, 0)]
  run.tick()
  run
}

// Whether two runs stand exactly alike. `==` can't compare their random numbers, so this draws one.
pub fn are_alike(one: Game, other: Game) -> Bool {
  var rng = copy one.rng, other_rng = copy other.rng
  (one.now, one.heading, one.lives, one.score)
      == (other.now, other.heading, other.lives, other.score)
    and (one.sparks, one.group) == (other.sparks, other.group)
    and recent_spots(one) == recent_spots(other)
    and (one.last_burn, one.life_saved_at, one.last_catch)
      == (other.last_burn, other.life_saved_at, other.last_catch)
    and (one.wants_swap, one.last_swap) == (other.wants_swap, other.last_swap)
    and (one.catches, one.streak, one.next_spark_at)
      == (other.catches, other.streak, other.next_spark_at)
    and rng.below(1 << 60) == other_rng.below(1 << 60)
}

fn recent_spots(run: Game) -> List<Spot> { List.filled_by(trail.kept, age => run.trail.ago(age)) }
