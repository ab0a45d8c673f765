// The player's path, which the copies replay.
import ./floor { Heading, Spot }
import ./tunnel { Depth, frame_delay, max_depth, seconds }

// The present spot, and those that the deepest copy has yet to replay.
pub const kept = max_depth * frame_delay + 1

// `path` is every spot of the run, one for each tick, and exists only for the claims. `recent` is
// the end of it, newest first.
pub type Trail { recent: List<Spot>, pub readonly path: ProofOnly<List<Spot>> }
  claim @recent.size == kept and @path.size > 0
  claim every age in 0..kept { @recent[age] == spot_before(@path, age) }

// Where the player was `age` ticks before the end of the path. Before the run began, the player
// counts as standing at its start.
pub spec fn spot_before(path: [Spot], age: Int) -> Spot {
  if path.size == 0 or age < 0 { floor.middle } else { path[max(path.size - 1 - age, 0)] }
}

pub fn Trail.new(start: Spot) -> Trail {
  claim result.path == [start]

  Trail { recent: List.filled(kept, start), path: proof_only([start]) }
}

pub fn Trail.walk(edit self, heading: Heading) {
  claim @path == old @path + [spot_before(old @path, 0).step(heading)]

  next = @recent[0].step(heading)
  @recent.insert(0, next)
  @recent.truncate(kept)
  @path = proof_only(@path + [next])
}

// Where the player was this many ticks ago.
pub fn Trail.ago(self, age: Size) -> Spot {
  require age < kept

  claim result == spot_before(@path, age)

  @recent[age]
}

// Where the figure of this frame stands on its own floor.
pub fn Trail.figure(self, depth: Depth) -> Spot {
  // **Exact replay.** A copy is where the player was, a second ago for each frame of its depth.
  claim result == spot_before(@path, seconds(depth))

  @ago(depth * frame_delay)
}

test "each copy is a second later than the one outside it" (headings: List<Heading>) {
  var trail = Trail.new(floor.middle), path: List<Spot> = [floor.middle]
  for heading in headings.first_items(20) {
    for _ in 0..13 {
      trail.walk(heading)
      path.push(path[path.size - 1].step(heading))
      for depth in 0..=6 {
        expect trail.figure(depth) == path[max(path.size - 1 - 20 * depth, 0)]
      }
    }
  }
}
