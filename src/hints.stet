// What the present means for the copies' future. Nobody can turn, shrink and delay the display in
// their head, so the scene shows these in the player's own frame. They don't affect the rules.
import ./floor { Spot }
import ./group { Group }
import ./spark { Spark }
import ./trail { Trail }
import ./tunnel { Depth, Point, frame_delay, seconds }

// How many of the group's targets the player has visited in order and in rhythm, counting only an
// attempt that can still succeed. If that's all of them, the catch is certain.
pub fn visited_count(group: Group, walked: Trail) -> Size {
  var best: Size = 0
  for wait in 0..=group.targets[0].depth * frame_delay {
    best = max(best, visited_for_catch_in(wait, group, walked))
  }

  best
}

// The same, for a catch that's exactly `wait` ticks from now.
fn visited_for_catch_in(wait: Size, group: Group, walked: Trail) -> Size {
  for index, target in group.targets {
    age = target.depth * frame_delay - wait
    if age < 0 { return index }
    if not target.is_touched_from(walked.ago(age)) { return 0 }
  }

  group.targets.size
}

// A place in the outermost frame. If the player is there now, this frame's copy will be burned.
pub data Shadow { depth: Depth, point: Point }

// Shadows that are farther from the player than this would only clutter the display.
const sight = 22 * tunnel.step_size

// Where the spark will be, for this copy, when it replays the step that the player takes now.
pub fn shadow_of(spark: Spark, depth: Depth, now: Size) -> Shadow {
  Shadow { depth, point: tunnel.unproject(depth, spark.point(now + depth * frame_delay)) }
}

// Some step that the player could take within a second would lead this copy into the spark.
pub spec fn could_reach(spark: Spark, depth: Depth, player: Spot, now: Int) -> Bool {
  any wait in 0..=seconds(1) {
    any spot: Spot {
      player.steps_to(spot) <= wait and spark.burns(depth, spot, now + wait + seconds(depth))
    }
  }
}

pub fn shadows(sparks: [Spark], player: Spot, now: Size) -> List<Shadow> {
  // **None is left out** that could reach the player within a second, wherever it is now.
  claim every spark in sparks {
    every depth in 1..=6 {
      if could_reach(spark, depth, player, now) { result.has(shadow_of(spark, depth, now)) }
    }
  }

  var found = List<Shadow>()
  for spark in sparks {
    for depth in 1..=tunnel.max_depth {
      replayed_at = now + depth * frame_delay
      if not spark.is_falling(replayed_at) or depth > tunnel.deepest_at(replayed_at) { continue }
      point = tunnel.unproject(depth, spark.point(replayed_at))
      if point.is_within(sight, of: tunnel.point_of(0, player)) {
        found.push(Shadow { depth, point })
      }
    }
  }

  found
}
