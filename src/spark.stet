// The hazard. A spark hangs harmlessly from the top of the display, as a warning, and then falls
// straight down across every frame.
import random { Rng }
import ./floor { Spot }
import ./tunnel { Depth, Point, deepest_at, frame_delay, half_height, reaction_time, seconds }

const spark_radius = 40

// A little less than the figure that's drawn, so that a near miss never costs a life.
const body_radius = 200

// How many ticks it takes to cross the display.
pub const fastest_fall = 130
pub const slowest_fall = 220
pub type FallTime = Int where fastest_fall <= it <= slowest_fall

// Sparks fall only where the player's own figure could meet them.
const max_x = floor.max_x * tunnel.step_size + body_radius
pub type SparkX = Int where -max_x <= it <= max_x

const longest_life = tunnel.max_depth * frame_delay + reaction_time + slowest_fall

pub type Spark {
  pub readonly x: SparkX,
  pub readonly appeared_at: Size,
  pub readonly falls_at: Size,
  pub readonly gone_at: Size,
}
  claim fastest_fall <= @gone_at - @falls_at <= slowest_fall
  claim @falls_at >= @appeared_at + reaction_time + deepest_at(@gone_at) * frame_delay

pub fn Spark.new(x: SparkX, fall_time: FallTime, now: Size) -> Spark {
  claim result.appeared_at == now

  // The warning allows for a frame that will open while this spark is still on the display.
  falls_at = now + reaction_time + deepest_at(now + longest_life) * frame_delay
  Spark { x, appeared_at: now, falls_at, gone_at: falls_at + fall_time }
}

pub fn Spark.random(edit rng: Rng, now: Size) -> Spark {
  claim result.appeared_at == now

  x = rng.between(-max_x, max_x)
  Spark.new(x, rng.between(fastest_fall, slowest_fall), now)
}

pub fn Spark.is_falling(self, tick: Int) -> Bool { @falls_at <= tick < @gone_at }

pub fn Spark.point(self, tick: Size) -> Point {
  // It hangs from the top, and never leaves the column in which it gave its warning.
  claim result.x == @x
  claim if tick <= @falls_at { result.y == -half_height }
  claim if tick < @gone_at { -half_height <= result.y < half_height }

  fallen = 2 * half_height * max(tick - @falls_at, 0) / (@gone_at - @falls_at)
  Point { x: @x, y: fallen - half_height }
}

// How near a spark has to come to a figure's middle. The figure's share is a fifth less in each
// deeper frame.
spec fn touching_distance(depth: Depth) -> Int { 40 + [200, 160, 128, 102, 81, 65, 52][depth] }

spec fn is_touching(spark: Point, figure: Point, depth: Depth) -> Bool {
  dx = spark.x - figure.x
  dy = spark.y - figure.y
  dx * dx + dy * dy <= touching_distance(depth) * touching_distance(depth)
}

// From how far a spark burns the figure of this frame, on the display.
pub fn reach(depth: Depth) -> Int { spark_radius + tunnel.shrink(depth, body_radius) }

// Whether it would burn the figure of this frame, if that stood on this spot at this tick.
pub fn Spark.burns(self, depth: Depth, spot: Spot, tick: Int) -> Bool {
  // **Fair warning.** The figure is replaying a step that the player took at least a second
  // after the spark appeared. So is the deepest copy, whichever figure this is.
  claim if result { tick - seconds(depth) >= @appeared_at + seconds(1) }
  claim if result {
    tick - seconds(deepest_at(tick)) >= @appeared_at + seconds(1)
  }

  // **Touching.** It burns while it falls, in a frame that's open, and only what it's close to.
  claim result
    == (@falls_at <= tick < @gone_at
      and depth <= deepest_at(tick)
      and is_touching(@point(tick), tunnel.point_of(depth, spot), depth))

  claim never panics

  if not @is_falling(tick) or depth > deepest_at(tick) { return false }
  @point(tick).is_within(reach(depth), of: tunnel.point_of(depth, spot))
}

// How many ticks pass between sparks. They come faster for the first four minutes.
pub fn interval_at(tick: Size) -> Size { max(50 - tick / 120, 10) }

// **Sparks come faster.** The wait falls steadily from two and a half seconds to half a second.
pub proof fn sparks_come_faster(earlier: Size, later: Size) {
  require earlier <= later

  claim 2 * interval_at(0) == seconds(5) and interval_at(later) <= interval_at(earlier)
  claim if earlier < seconds(240) and later - earlier >= seconds(6) {
    interval_at(later) < interval_at(earlier)
  }

  claim (2 * interval_at(later) == seconds(1)) == (later >= seconds(240))
}
