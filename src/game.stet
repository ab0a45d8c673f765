// One run of the game. It knows nothing about the screen or the clock, and moves only by `tick`.
import random { Rng }
import ./floor { Heading }
import ./spark as sparks { Spark }
import ./trail { Trail }
import ./tunnel { Depth, max_depth, ticks_per_second }

pub const tick_time = 1s / ticks_per_second
pub const starting_lives = 5

// For this many ticks after a burn, no figure can be burned.
pub const shield_time = 2 * ticks_per_second

// A spark met the figure of this frame at this tick.
pub data Burn { depth: Depth, tick: Size }

pub type Game {
  pub readonly now: Size = 0,
  pub readonly heading: Heading = :still,
  pub readonly trail: Trail = Trail.new(floor.middle),
  pub readonly sparks: List<Spark> = [],
  pub readonly lives: Size = starting_lives,
  pub readonly last_burn: Burn? = none,
  next_spark_at: Size = ticks_per_second,
  rng: Rng,
}
  // The path has the starting spot, and one more for each tick.
  claim @trail.path.size == @now + 1

pub fn Game.new(seed: Int) -> Game { Game { rng: random.new(seed) } }

pub fn Game.deepest(self) -> Depth { tunnel.deepest_at(@now) }

pub fn Game.is_over(self) -> Bool { @lives == 0 }

pub fn Game.is_shielded(self) -> Bool {
  @last_burn is some(burn) and @now < burn.tick + shield_time
}

// A terminal doesn't report that a key was released, so the figure keeps its heading.
pub fn Game.steer(edit self, heading: Heading) { @heading = heading }

pub fn Game.tick(edit self) {
  require not @is_over()

  @now += 1
  @trail.walk(@heading)
  @meet_sparks()
  @drop_spark()
}

// The spark that burns a figure is used up. Otherwise it could go on to burn the copies behind,
// whose steps the player has already taken.
fn Game.meet_sparks(edit self) {
  require not @is_over()

  if @is_shielded() { return }
  (index, depth) = first_contact(@sparks, @trail, @now) else return
  @sparks.remove(index)
  @lives -= 1
  @last_burn = Burn { depth, tick: @now }
}

// Returns the index of a spark that touches a figure, and that figure's depth.
fn first_contact(falling: [Spark], walked: Trail, now: Size) -> (Size, Depth)? {
  for index, spark in falling {
    for depth in 0..=max_depth {
      if spark.burns(depth, walked.figure(depth), now) { return (index, depth) }
    }
  }

  none
}

fn Game.drop_spark(edit self) {
  now = @now
  @sparks.retain(spark => now < spark.gone_at)
  if now < @next_spark_at { return }
  @sparks.push(Spark.random(edit @rng, now))
  @next_spark_at = now + sparks.interval_at(now)
}
