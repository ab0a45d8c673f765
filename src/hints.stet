// What the present means for the copies' future. Nobody can turn, shrink and delay the display in
// their head, so the scene shows these in the player's own frame. They don't affect the rules.
import ./floor { Spot }
import ./group { Group }
import ./spark { Spark, reach }
import ./trail { Trail }
import ./tunnel { Depth, Point, frame_delay, reaction_time, seconds, step_size }

// How many of the group's targets the player has visited in order and in rhythm, counting only an
// attempt that can still succeed. If that's all of them, the catch is certain.
pub fn visited_count(group: Group, walked: Trail) -> Size {
  var best: Size = 0
  for wait in 0..=group.targets[0].depth * frame_delay {
    best = max(best, visited_for_catch_in(wait, group, walked))
  }

  best
}

// The same, for a catch that's exactly `wait` ticks from now.
fn visited_for_catch_in(wait: Size, group: Group, walked: Trail) -> Size {
  for index, target in group.targets {
    age = target.depth * frame_delay - wait
    if age < 0 { return index }
    if not target.is_touched_from(walked.ago(age)) { return 0 }
  }

  group.targets.size
}

// A spark as a copy will meet it, at a place in the outermost frame. If the player is there now,
// this frame's copy will be burned.
pub data Cross { depth: Depth, point: Point }

// How near the player's middle it has to be to count. A spark is larger beside a smaller copy.
pub fn Cross.reach(self) -> Int { tunnel.enlarge(@depth, reach(@depth)) }

// Harmless crosses that are farther from the player than this would only clutter the display.
const sight = 22 * step_size

// Where the spark will be, for this copy, when it replays the step that the player takes now.
pub fn cross_of(spark: Spark, depth: Depth, now: Size) -> Cross {
  Cross { depth, point: tunnel.unproject(depth, spark.point(now + depth * frame_delay)) }
}

// Some step that the player could take within a second would lead this copy into the spark.
pub spec fn could_reach(spark: Spark, depth: Depth, player: Spot, now: Int) -> Bool {
  any wait in 0..=seconds(1) {
    any spot: Spot {
      player.steps_to(spot) <= wait and spark.burns(depth, spot, now + wait + seconds(depth))
    }
  }
}

pub fn crosses(sparks: [Spark], player: Spot, now: Size) -> List<Cross> {
  // **None is left out** that could reach the player within a second, wherever it is now.
  claim every spark in sparks {
    every depth in 1..=6 {
      if could_reach(spark, depth, player, now) { result.has(cross_of(spark, depth, now)) }
    }
  }

  // **No others are listed,** unless they're in the field and near the player.
  claim every cross in result {
    any spark in sparks {
      cross == cross_of(spark, cross.depth, now)
        and (could_reach(spark, cross.depth, player, now)
          or is_in_sight(spark, cross.depth, player, now))
    }
  }

  var found = List<Cross>()
  for spark in sparks {
    for depth in 1..=tunnel.max_depth {
      if is_in_sight(spark, depth, player, now) or is_threat(spark, depth, player, now) {
        found.push(cross_of(spark, depth, now))
      }
    }
  }

  found
}

fn is_in_sight(spark: Spark, depth: Depth, player: Spot, now: Size) -> Bool {
  replayed_at = now + depth * frame_delay
  if not spark.is_falling(replayed_at) or depth > tunnel.deepest_at(replayed_at) { return false }
  point = cross_of(spark, depth, now).point
  point.is_in_field() and point.is_within(sight, of: tunnel.point_of(0, player))
}

fn is_threat(spark: Spark, depth: Depth, player: Spot, now: Size) -> Bool {
  claim result == could_reach(spark, depth, player, now)

  for wait in 0..=reaction_time {
    if burns_within(wait, player, spark, depth, now + wait + depth * frame_delay) { return true }
  }

  false
}

// Only the spots this few steps from a cross, across and down, need to be tried.
const margin = 6

proof fn burns_only_near_its_cross(spark: Spark, depth: Depth, spot: Spot, tick: Size) {
  claim if spark.burns(depth, spot, tick) {
    point = tunnel.unproject(depth, spark.point(tick))
    (spot.x - point.x / step_size).abs() <= margin
      and (spot.y - point.y / step_size).abs() <= margin
  }

  if spark.burns(depth, spot, tick) {
    tunnel.unproject_stays_close(depth, spot, spark.point(tick), reach(depth))
  }
}

// Whether the spark would burn this copy at this tick, on any spot within `steps` of the player.
fn burns_within(steps: Size, player: Spot, spark: Spark, depth: Depth, tick: Size) -> Bool {
  claim result == any spot: Spot {
    player.steps_to(spot) <= steps and spark.burns(depth, spot, tick)
  }

  point = tunnel.unproject(depth, spark.point(tick))
  (column, row) = (point.x / step_size, point.y / step_size)
  prove every spot: Spot {
    if spark.burns(depth, spot, tick) {
      (spot.x - column).abs() <= margin and (spot.y - row).abs() <= margin
    }
  } by {
    burns_only_near_its_cross(spark, depth, spot, tick)
  }

  for x in max(column - margin, -floor.max_x)..min(column + margin, floor.max_x) + 1 {
    invariant every spot: Spot {
      if spot.x < x and player.steps_to(spot) <= steps { not spark.burns(depth, spot, tick) }
    }

    for y in max(row - margin, -floor.max_y)..min(row + margin, floor.max_y) + 1 {
      invariant every spot: Spot {
        if spot.x == x and spot.y < y and player.steps_to(spot) <= steps {
          not spark.burns(depth, spot, tick)
        }
      }

      spot = Spot { x, y }
      if player.steps_to(spot) <= steps and spark.burns(depth, spot, tick) { return true }
    }
  }

  false
}
