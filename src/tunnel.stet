// The nested frames: where each one lies on the display, how late it runs and when it opens. The
// rules use the display's own units, whatever the terminal's size is.
import ./floor { Spot }

// A step on the outermost floor is this many units long.
pub const step_size = 100

// The outermost frame reaches this far from the middle.
pub const half_width = 4000
pub const half_height = 2200

// (0, 0) is the middle, and y grows downward.
pub data Point { x: Int, y: Int }

pub fn Point.is_within(self, distance: Int, of: Point) -> Bool {
  dx = @x - of.x
  dy = @y - of.y
  dx * dx + dy * dy <= distance * distance
}

// The field is the outermost frame, with its border.
pub fn Point.nearest_in_field(self) -> Point {
  Point { x: @x.clamp(-half_width, half_width), y: @y.clamp(-half_height, half_height) }
}

pub fn Point.is_in_field(self) -> Bool { @nearest_in_field() == self }

pub const max_depth = 6

// The player's frame has depth 0.
pub type Depth = Int where 0 <= it <= max_depth

// The rules count time in ticks, from the start of the run.
pub const ticks_per_second = 20
pub const tick_time = 1s / ticks_per_second

// How many ticks there are in this many seconds. Claims give README.md's times with this, and not
// with the code's constants, so that a change to one of those can't change what's promised.
pub spec fn seconds(count: Int) -> Int { 20 * count }

pub proof fn seconds_are_real() { claim tick_time.micros() * seconds(1) == 1_000_000 }

// How many ticks each frame runs behind the one around it.
pub const frame_delay = ticks_per_second

// How many ticks a person is given to see something new and press a key.
pub const reaction_time = ticks_per_second

// A run begins with enough copies to score.
pub const first_depth = 2
pub const ticks_between_frames = 35 * ticks_per_second

// The deepest frame that's open at this tick.
pub fn deepest_at(tick: Size) -> Depth {
  claim result >= first_depth

  min(first_depth + tick / ticks_between_frames, max_depth)
}

// How many ticks there are until the next frame opens, or none if they're all open.
pub fn next_frame_in(tick: Size) -> Int? {
  if deepest_at(tick) == max_depth { return none }
  ticks_between_frames - tick % ticks_between_frames
}

// **The tunnel only deepens.** No frame closes, and another opens on time until all are open.
pub proof fn frames_keep_opening(earlier: Size, later: Size) {
  require earlier <= later

  claim deepest_at(0) == 2 and deepest_at(earlier) <= deepest_at(later) <= 6
  claim if later - earlier >= seconds(35) {
    deepest_at(later) > deepest_at(earlier) or deepest_at(later) == 6
  }

  claim if later - earlier <= seconds(35) { deepest_at(later) <= deepest_at(earlier) + 1 }
  claim if later < seconds(35) { deepest_at(later) == 2 }
}

// Each frame is this much smaller than the one around it, and turned this far clockwise. With much
// more of either, a frame's corners would stick out of the one around it.
const scale_per_frame = 0.8
const degrees_per_frame = 8.0

// A frame's scale, and its scale times the cosine and the sine of its turn, in parts of `whole`.
type Lens { scale: Parts, cosine: Parts, sine: Parts }
type Parts = Int where -whole <= it <= whole

const whole = 10_000
const lenses: List<Lens> = List.filled_by(max_depth + 1, depth => lens_for(depth))

fn lens_for(depth: Int) -> Lens {
  scale = scale_per_frame.powi(depth)
  turn = (degrees_per_frame * F64(depth)).to_radians()
  Lens {
    scale: in_parts(scale),
    cosine: in_parts(scale * turn.cos()),
    sine: in_parts(scale * turn.sin()),
  }
}

fn in_parts(fraction: F64) -> Parts {
  (fraction * F64(whole)).round().to_int(-whole, whole) else panic("a lens never enlarges")
}

// Where a point of the outermost frame appears in the frame at this depth.
pub fn project(depth: Depth, point: Point) -> Point {
  lens = lenses[depth]
  Point {
    x: (point.x * lens.cosine - point.y * lens.sine) / whole,
    y: (point.x * lens.sine + point.y * lens.cosine) / whole,
  }
}

// The reverse of `project`.
pub fn unproject(depth: Depth, point: Point) -> Point {
  lens = lenses[depth]
  square = lens.cosine * lens.cosine + lens.sine * lens.sine
  Point {
    x: (point.x * lens.cosine + point.y * lens.sine) * whole / square,
    y: (point.y * lens.cosine - point.x * lens.sine) * whole / square,
  }
}

// Where a spot of this frame's floor is on the display.
pub fn point_of(depth: Depth, spot: Spot) -> Point {
  project(depth, Point { x: spot.x * step_size, y: spot.y * step_size })
}

// How long a length of the outermost frame looks at this depth.
pub fn shrink(depth: Depth, length: Int) -> Int { length * lenses[depth].scale / whole }

// The reverse of `shrink`.
pub fn enlarge(depth: Depth, length: Int) -> Int { length * whole / lenses[depth].scale }

// A point that's close to a spot on the display is close to it on that frame's floor too.
pub proof fn unproject_stays_close(depth: Depth, spot: Spot, point: Point, distance: Size) {
  require point.is_within(distance, of: point_of(depth, spot)) and distance <= shrink(depth, 360)

  claim (unproject(depth, point).x - spot.x * step_size).abs() < 600
  claim (unproject(depth, point).y - spot.y * step_size).abs() < 600

  sides_are_shorter(point.x - point_of(depth, spot).x, point.y - point_of(depth, spot).y, distance)
}

proof fn sides_are_shorter(dx: Int, dy: Int, distance: Size) {
  require dx * dx + dy * dy <= distance * distance

  claim dx.abs() <= distance and dy.abs() <= distance
}
