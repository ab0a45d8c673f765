// One run of the game. It knows nothing about the screen or the clock, and moves only by `tick`.
import ./floor { Heading, Spot }

pub const tick_time = 50ms

pub type Game { pub readonly player: Spot = floor.middle, pub readonly heading: Heading = :still }

pub fn Game.new() -> Game { Game {} }

// A terminal doesn't report that a key was released, so the figure keeps its heading.
pub fn Game.steer(edit self, heading: Heading) { @heading = heading }

pub fn Game.tick(edit self) { @player = @player.step(@heading) }
