// One run of the game. It knows nothing about the screen or the clock, and moves only by `tick`.
import ./floor { Heading }
import ./trail { Trail }
import ./tunnel { Depth }

pub const tick_time = 1s / tunnel.ticks_per_second

pub type Game {
  pub readonly now: Size = 0,
  pub readonly heading: Heading = :still,
  pub readonly trail: Trail = Trail.new(floor.middle),
}
  // The path has the starting spot, and one more for each tick.
  claim @trail.path.size == @now + 1

pub fn Game.new() -> Game { Game {} }

pub fn Game.deepest(self) -> Depth { tunnel.deepest_at(@now) }

// A terminal doesn't report that a key was released, so the figure keeps its heading.
pub fn Game.steer(edit self, heading: Heading) { @heading = heading }

pub fn Game.tick(edit self) {
  @now += 1
  @trail.walk(@heading)
}
