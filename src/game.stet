// One run of the game. It knows nothing about the screen or the clock, and moves only by `tick`.
import random { Rng }
import ./floor { Heading, Spot }
import ./group as groups { Group, Target, TargetCount, are_apart, pairs }
import ./route { avoids }
import ./spark as sparks { Spark }
import ./trail { Trail, spot_before }
import ./tunnel { Depth, Point, frame_delay, max_depth, seconds, ticks_per_second }

pub const starting_lives = 5

// For this many ticks after a burn, no figure can be burned.
pub const shield_time = 2 * ticks_per_second

// A group can be swapped once it has been up for this many ticks.
const swap_wait = 10 * ticks_per_second

// All that the player decides about one tick.
pub data Move { heading: Heading, wants_swap: Bool = false }

// A group was caught at this tick, and the sparks at the points in `doused` were put out.
pub data Catch { targets: List<Target>, points: Int, doused: List<Point>, tick: Size }

// A group was swapped at this tick, and the sparks at the points in `doused` were put out.
pub data Swap { doused: List<Point>, tick: Size }

// A spark met the figure of this frame at this tick.
pub data Burn { depth: Depth, tick: Size }

pub type Game {
  pub readonly now: Size = 0,
  pub readonly heading: Heading = :still,
  pub readonly trail: Trail,
  pub readonly sparks: List<Spark> = [],
  pub readonly lives: Size = starting_lives,
  pub readonly last_burn: Burn? = none,
  // The tick at which a spark was last put out to save the last life.
  pub readonly life_saved_at: Size? = none,
  pub readonly group: Group,
  pub readonly score: Size = 0,
  pub readonly catches: Size = 0,
  // How many groups have been caught since the last burn or swap.
  pub readonly streak: Size = 0,
  pub readonly last_catch: Catch? = none,
  // Whether the player has asked for a swap at the next tick.
  pub readonly wants_swap: Bool = false,
  pub readonly last_swap: Swap? = none,
  next_spark_at: Size = ticks_per_second,
  rng: Rng,
}
  // The path has the starting spot, and one more for each tick.
  claim @trail.path.size == @now + 1
  // **A real way to score.** The group's route begins where the player really was, and avoids every
  // spark, including those that appeared after it.
  claim @group.route.starts_at <= @now
    and @group.route.spots[0] == @trail.path[@group.route.starts_at]
  claim every spark in @sparks { avoids(@group.route, spark) }
  claim are_apart(@group.targets)
  claim if @wants_swap { @now - @group.route.starts_at >= seconds(10) }

pub fn Game.new(seed: Int) -> Game {
  claim result.now == 0 and result.lives == 5 and result.score == 0
  claim result.catches == 0 and result.streak == 0 and result.group.targets.size == 2
  claim result.last_burn is none and result.life_saved_at is none and result.sparks.is_empty()
  claim result.next_spark_at == seconds(1) and result.group.route.begins_by(result.heading)
  claim not result.wants_swap and result.last_swap is none
  claim not are_all_touched(result.group.targets, result.trail.path)

  var rng = random.new(seed)
  trail = Trail.new(floor.middle)
  group = Group.random(edit rng, trail, :still, 0, 2)
  Game { trail, group, rng }
}

pub fn Game.deepest(self) -> Depth { tunnel.deepest_at(@now) }

pub fn Game.is_over(self) -> Bool { @lives == 0 }

pub fn Game.is_shielded(self) -> Bool {
  @last_burn is some(burn) and @now < burn.tick + shield_time
}

pub fn Game.multiplier(self) -> Int { @streak + 1 }

// A terminal doesn't report that a key was released, so the figure keeps its heading.
pub fn Game.steer(edit self, heading: Heading) {
  claim identical(self, Game { ..old self, heading })

  @heading = heading
}

pub fn Game.can_swap(self) -> Bool {
  claim result == (@lives > 0 and @now - @group.route.starts_at >= seconds(10))

  not @is_over() and @now - @group.route.starts_at >= swap_wait
}

pub fn Game.is_group_from_swap(self) -> Bool { @last_swap?.tick == @group.route.starts_at }

// Asks for a swap at the next tick. One that isn't allowed now isn't remembered.
pub fn Game.ask_for_swap(edit self) {
  claim identical(self, Game { ..old self, wants_swap: old @wants_swap or (old self).can_swap() })

  if @can_swap() { @wants_swap = true }
}

pub fn Game.next_move(self) -> Move { Move { heading: @heading, wants_swap: @wants_swap } }

// Presses the keys for this move.
pub fn Game.choose(edit self, move: Move) {
  claim identical(self, (old self).with_move(move))

  @steer(move.heading)
  if move.wants_swap { @ask_for_swap() }
}

// This run, with nothing changed but what the player will do next.
pub spec fn Game.with_move(self, move: Move) -> Game {
  Game {
    ..self,
    heading: move.heading,
    wants_swap: @wants_swap or (move.wants_swap and @can_swap()),
  }
}

// Steers as a perfect player would, who has kept to the group's route since it appeared.
pub fn Game.steer_along_route(edit self) {
  @heading = @group.route.heading_at(@now) else panic("a route that's followed ends in a catch")
}

spec fn are_all_touched(targets: [Target], path: [Spot]) -> Bool {
  every target in targets {
    target.is_touched_from(spot_before(path, target.depth * frame_delay))
  }
}

spec fn is_any_burned(falling: [Spark], path: [Spot], now: Int) -> Bool {
  any spark in falling {
    any depth in 0..=max_depth {
      spark.burns(depth, spot_before(path, depth * frame_delay), now)
    }
  }
}

// Whether this is the spark that was used up by a burn at this tick.
spec fn has_just_burned(spark: Spark, last_burn: Burn?, path: [Spot], now: Int) -> Bool {
  opaque

  last_burn is some(burn)
    and burn.tick == now
    and spark.burns(burn.depth, spot_before(path, seconds(burn.depth)), now)
}

spec fn shields(last_burn: Burn?, now: Int) -> Bool {
  last_burn is some(burn) and now - burn.tick < seconds(2)
}

// Whether it burns a figure that's on a step which the player took at the tick `since` or later.
spec fn burns_step_since(spark: Spark, since: Int, path: [Spot], now: Int) -> Bool {
  any depth in 0..=max_depth {
    now - seconds(depth) >= since and spark.burns(depth, spot_before(path, seconds(depth)), now)
  }
}

// Whether this run's last life would be lost, and only to steps from before its group appeared.
spec fn saves_last_life(run: Game, path: [Spot], now: Int) -> Bool {
  run.lives == 1
    and is_any_burned(run.sparks, path, now)
    and not shields(run.last_burn, now)
    and every spark in run.sparks {
      not burns_step_since(spark, run.group.route.starts_at, path, now)
    }
}

// Whether this run's next tick is a swap, if the player's path is then this one.
spec fn swaps(run: Game, path: [Spot]) -> Bool {
  run.wants_swap and not are_all_touched(run.group.targets, path)
}

pub fn Game.tick(edit self) {
  require not @is_over()

  // The path grows by the step that the player steered, and is never rewritten.
  claim @now == old @now + 1
  claim @trail.path == old @trail.path + [old @trail.path[old @now].step(old @heading)]

  // **Scoring.** The score rises if every target is touched at this tick, and otherwise it stays,
  // as does the group unless a swap was asked for.
  claim if are_all_touched((old @group).targets, @trail.path) {
    @score >= old @score + 100 and @group.route.starts_at == @now
  } else {
    @score == old @score and (@group == old @group or old @wants_swap)
  }

  // **Swaps.** One that was asked for happens at this tick, unless the group is caught, and either
  // way the key is forgotten.
  claim not @wants_swap
  claim if swaps(old self, @trail.path) {
    @last_swap?.tick == @now
      and @group.route.starts_at == @now
      and @group.targets.size == (old @group).targets.size
  } else {
    @last_swap == old @last_swap
  }

  // **A new group is either earned or paid for.** One that comes without points costs the
  // multiplier, and isn't a catch.
  claim if @group != old @group and not are_all_touched((old @group).targets, @trail.path) {
    @score == old @score
      and @multiplier() == 1
      and @catches == old @catches
      and @last_catch == old @last_catch
  }

  // **No catch is missed.** The player is never shown a group that's all touched and not scored.
  claim not are_all_touched(@group.targets, @trail.path)

  // **Points.** Each pair of targets is worth 100, times a multiplier that rises with each catch
  // and goes back to 1 at a burn or a swap. A burn comes before a catch at the same tick.
  claim if @score == old @score {
    @catches == old @catches
      and @streak == if @lives < old @lives or old @wants_swap { 0 } else { old @streak }
  } else {
    @catches == old @catches + 1
      and @streak == if @lives < old @lives { 1 } else { old @streak + 1 }
      and @score == old @score + 100 * pairs((old @group).targets.size) * @streak
  }

  // **Groups grow** with every third catch, up to five, as far as there are figures.
  claim if @score > old @score {
    @group.targets.size == min(2 + @catches / 3, min(tunnel.deepest_at(@now) + 1, 5))
  }

  // There's time to see a new group, since its route carries on for a second as the player was
  // going.
  claim @heading == old @heading
  claim if @score > old @score or old @wants_swap { @group.route.begins_by(@heading) }

  // **Lives.** One is lost if a spark touches a figure that isn't shielded, unless it's saved, and
  // otherwise none is.
  claim if is_any_burned(old @sparks, @trail.path, @now)
      and not shields(old @last_burn, @now)
      and not saves_last_life(old self, @trail.path, @now) {
    @lives == old @lives - 1 and @last_burn is some(burn) and burn.tick == @now
  } else {
    @lives == old @lives and @last_burn == old @last_burn
  }

  // **Saved lives.** The sparks that would have taken the last life are put out instead.
  claim if saves_last_life(old self, @trail.path, @now) {
    @life_saved_at == @now and not is_any_burned(@sparks, @trail.path, @now)
  } else {
    @life_saved_at == old @life_saved_at
  }

  // The figure that's blamed is one that a spark really touched.
  claim if @lives < old @lives {
    any spark in old @sparks { has_just_burned(spark, @last_burn, @trail.path, @now) }
  }

  // **Sparks stay.** One leaves only when it has crossed the display, has burned a figure, would
  // have taken a life that was saved, or is in the way of a group that has just appeared.
  claim every spark in old @sparks {
    @sparks.has(spark)
      or spark.gone_at <= @now
      or has_just_burned(spark, @last_burn, @trail.path, @now)
      or (saves_last_life(old self, @trail.path, @now)
        and burns_step_since(spark, 0, @trail.path, @now))
      or ((@score > old @score or old @wants_swap) and not avoids(@group.route, spark))
  }

  // **Sparks keep coming.** One joins when it's due and no sooner, and only a route that hasn't yet
  // run out can hold it back.
  claim if @next_spark_at == old @next_spark_at {
    (@now < @next_spark_at or @now < @group.route.ends_at())
      and every spark in @sparks { (old @sparks).has(spark) }
  } else {
    old @next_spark_at <= @now
      and @next_spark_at == @now + sparks.interval_at(@now)
      and any spark in @sparks { spark.appeared_at == @now }
  }

  // A spark's warning is counted from the tick at which it really joins the display.
  claim every spark in @sparks { (old @sparks).has(spark) or spark.appeared_at == @now }

  wants_swap = replace(edit @wants_swap, false)
  @now += 1
  @trail.walk(@heading)
  @meet_sparks()
  if @group.is_caught(@trail) { @catch_group() } else if wants_swap { @swap_group() }
  @drop_spark()
}

// The spark that burns a figure is used up. Otherwise it could go on to burn the copies behind,
// whose steps the player has already taken.
fn Game.meet_sparks(edit self) {
  require not @is_over()

  claim if saves_last_life(old self, @trail.path, @now) {
    identical(self, Game { ..old self, sparks: @sparks, life_saved_at: @now })
      and not is_any_burned(@sparks, @trail.path, @now)
  } else if is_any_burned(old @sparks, @trail.path, @now) and not shields(old @last_burn, @now) {
    @lives == old @lives - 1
      and @streak == 0
      and @life_saved_at == old @life_saved_at
      and @last_burn is some(burn)
      and burn.tick == @now
      and any spark in old @sparks { has_just_burned(spark, @last_burn, @trail.path, @now) }
  } else {
    identical(self, old self)
  }

  claim every spark in @sparks { (old @sparks).has(spark) }
  claim every spark in old @sparks {
    @sparks.has(spark)
      or has_just_burned(spark, @last_burn, @trail.path, @now)
      or (saves_last_life(old self, @trail.path, @now)
        and burns_step_since(spark, 0, @trail.path, @now))
  }

  if @is_shielded() { return }
  (index, depth) = first_contact(@sparks, @trail, @now) else return

  // Steps from before the group can't end the run, or the group could be impossible to win.
  since = @group.route.starts_at
  if @lives == 1 and not @sparks.any(spark => touches_since(spark, since, @trail, @now)) {
    @sparks = @sparks.filter(spark => not touches_since(spark, 0, @trail, @now))
    @life_saved_at = @now
    return
  }

  @sparks.remove(index)
  @lives -= 1
  @streak = 0
  @last_burn = Burn { depth, tick: @now }
}

// Returns the index of a spark that touches a figure, and that figure's depth.
fn first_contact(falling: [Spark], walked: Trail, now: Size) -> (Size, Depth)? {
  claim (result is not none) == is_any_burned(falling, walked.path, now)
  claim if result is some((index, depth)) {
    index < falling.size
      and falling[index].burns(depth, spot_before(walked.path, seconds(depth)), now)
  }

  for index, spark in falling {
    for depth in 0..=max_depth {
      if spark.burns(depth, walked.figure(depth), now) { return (index, depth) }
    }
  }

  none
}

fn touches_since(spark: Spark, since: Size, walked: Trail, now: Size) -> Bool {
  claim result == burns_step_since(spark, since, walked.path, now)

  for depth in 0..=max_depth {
    step = now - depth * frame_delay
    if step >= since and spark.burns(depth, walked.figure(depth), now) { return true }
  }

  false
}

fn Game.drop_spark(edit self) {
  claim every spark in @sparks { (old @sparks).has(spark) or spark.appeared_at == @now }
  claim every spark in old @sparks { @sparks.has(spark) or spark.gone_at <= @now }
  claim if @next_spark_at == old @next_spark_at {
    (@now < @next_spark_at or @now < @group.route.ends_at())
      and every spark in @sparks { (old @sparks).has(spark) }
  } else {
    old @next_spark_at <= @now
      and @next_spark_at == @now + sparks.interval_at(@now)
      and any spark in @sparks { spark.appeared_at == @now }
  }

  now = @now
  @sparks.retain(spark => now < spark.gone_at)
  if now < @next_spark_at { return }

  // If this one would block the route, the next tick tries another.
  spark = Spark.random(edit @rng, now)
  if not @group.route.is_clear_of(spark) { return }
  @sparks.push(spark)
  @next_spark_at = now + sparks.interval_at(now)
}

fn Game.catch_group(edit self) {
  proved require not @wants_swap

  claim @score >= old @score + 100
    and @group.route.starts_at == @now
    and @catches == old @catches + 1
    and @streak == old @streak + 1
    and @score == old @score + 100 * pairs((old @group).targets.size) * @streak

  claim @group.route.begins_by(@heading)
  claim @group.targets.size == min(2 + @catches / 3, min(tunnel.deepest_at(@now) + 1, 5))
  claim not are_all_touched(@group.targets, @trail.path)
  claim every spark in @sparks { (old @sparks).has(spark) }
  claim every spark in old @sparks { @sparks.has(spark) == avoids(@group.route, spark) }

  points = @group.points() * @multiplier()
  targets = @group.targets
  @score += points
  @catches += 1
  @streak += 1

  // A catch doesn't look for a route that's already clear. It puts out the sparks in the way.
  group = Group.random(edit @rng, @trail, @heading, @now, @target_count())
  doused = @replace_group(group)
  @last_catch = Catch { targets, points, doused, tick: @now }
}

fn Game.swap_group(edit self) {
  proved require not @wants_swap

  claim identical(self, Game {
    ..old self,
    group: @group,
    sparks: @sparks,
    streak: 0,
    last_swap: @last_swap,
  })

  claim @last_swap?.tick == @now and @group.route.starts_at == @now
  claim @group.route.begins_by(@heading) and @group.targets.size == (old @group).targets.size
  claim not are_all_touched(@group.targets, @trail.path)
  claim every spark in @sparks { (old @sparks).has(spark) }
  claim every spark in old @sparks { @sparks.has(spark) == avoids(@group.route, spark) }

  // This leaves the run's own numbers alone, so that the same sparks are still to come.
  var ahead = copy @rng, rng = random.new(ahead.next())
  group = Group.among(edit rng, @trail, @heading, @now, @group.targets.size, @sparks)
  doused = @replace_group(group)
  @streak = 0
  @last_swap = Swap { doused, tick: @now }
}

// Groups grow with every third catch, as far as there are figures to touch them.
fn Game.target_count(self) -> TargetCount {
  min(2 + @catches / 3, min(@deepest() + 1, groups.max_targets))
}

// Puts out the sparks that block the new group's route, and returns where they were.
fn Game.replace_group(edit self, take group: Group) -> List<Point> {
  proved require not @wants_swap and are_apart(group.targets)
  proved require group.route.starts_at == @now and group.route.spots[0] == @trail.path[@now]

  claim identical(self, Game { ..old self, group: old group, sparks: @sparks })
  claim every spark in @sparks { (old @sparks).has(spark) }
  claim every spark in old @sparks { @sparks.has(spark) == avoids(@group.route, spark) }

  now = @now
  blocking = @sparks.filter(spark => not group.route.is_clear_of(spark))
  @sparks.retain(spark => group.route.is_clear_of(spark))
  @group = group
  blocking.map(spark => spark.point(now))
}
