// Draws a game on the terminal, as large as it fits.
import math { tau }
import extra/tui { Color, Frame }
import ./dots { Dot, Ink, Picture, rounded_div }
import ./floor { Spot }
import ./game { Game }
import ./group as groups { Group }
import ./hints { Cross, could_reach, cross_of }
import ./palette
import ./spark as sparks { Spark }
import ./trail { spot_before }
import ./tunnel { Depth, Point, half_height, half_width, seconds }

// From the back to the front.
type Layer =
  | border
  | rings
  | next_ring
  | arms
  | coming_copy
  | targets
  | tails
  | copies
  | player
  | labels  // The player waits on a ring for its label to change.
  | crosses
  | sparks

// A shape is a list of straight strokes, each from (x, y) to (x, y) around its own middle.
type Stroke = (Int, Int, Int, Int)

const border: List<Stroke> = [
  (-half_width, -half_height, half_width, -half_height),
  (half_width, -half_height, half_width, half_height),
  (half_width, half_height, -half_width, half_height),
  (-half_width, half_height, -half_width, -half_height),
]

const figure: List<Stroke> = [
  (-50, -250, 50, -250),
  (50, -250, 50, -150),
  (50, -150, -50, -150),
  (-50, -150, -50, -250),
  (0, -150, 0, 80),
  (-200, -50, 200, -50),
  (0, 80, -150, 250),
  (0, 80, 150, 250),
]

// A target is as large as its reach.
const radius = groups.reach * tunnel.step_size

const diamond: List<Stroke> = [
  (0, -radius, radius, 0),
  (radius, 0, 0, radius),
  (0, radius, -radius, 0),
  (-radius, 0, 0, -radius),
]

const ring: List<Stroke> = arcs(16, 1)
const dashed_ring: List<Stroke> = arcs(12, 3)

// Divides a circle into `count` parts, and draws the first 1/`fraction` of each.
fn arcs(count: Size, fraction: Int) -> List<Stroke> {
  List.filled_by(count, i => {
    (x1, y1) = on_circle(i * fraction, count * fraction)
    (x2, y2) = on_circle(i * fraction + 1, count * fraction)
    (x1, y1, x2, y2)
  })
}

fn on_circle(corner: Int, corners: Int) -> (Int, Int) {
  angle = tau * F64(corner) / F64(corners)
  x = (F64(radius) * angle.cos()).to_int_clamped(-radius, radius)
  y = (F64(radius) * angle.sin()).to_int_clamped(-radius, radius)
  (x, y)
}

// A cross has arms when it's this near the player.
const arms_within = 10 * tunnel.step_size

const tail_length = 450
const burst_time = 12

// Long enough that even the deepest copy opens on a step that was taken after the preview began.
pub const preview_time = tunnel.max_depth * tunnel.frame_delay + tunnel.reaction_time

// `span` is how many dots there are from the outermost frame's left edge to its right.
type Scene { picture: Picture, span: Int }

fn Scene.new(columns: Size, rows: Size) -> Scene {
  picture = Picture.new(columns, rows)
  span = min(picture.width() - 2, (picture.height() - 2) * half_width / half_height)
  Scene { picture, span }
}

fn Scene.in_dots(self, length: Int) -> Int { rounded_div(length * @span, 2 * half_width) }

fn Scene.dot_beside(self, dot: Dot, offset: Point) -> Dot {
  Dot { x: dot.x + @in_dots(offset.x), y: dot.y + @in_dots(offset.y) }
}

fn Scene.dot_at(self, point: Point) -> Dot {
  @dot_beside(Dot { x: @picture.width() / 2, y: @picture.height() / 2 }, point)
}

// Draws a shape as it looks in the frame at this depth. Its middle is rounded once for all the
// strokes, so that it doesn't wobble as it moves.
fn Scene.shape(edit self, strokes: [Stroke], depth: Depth, spot: Spot, color: Color, layer: Layer) {
  middle = @dot_at(tunnel.point_of(depth, spot))
  for (x1, y1, x2, y2) in strokes {
    from = @dot_beside(middle, tunnel.project(depth, Point { x: x1, y: y1 }))
    to = @dot_beside(middle, tunnel.project(depth, Point { x: x2, y: y2 }))
    @picture.line(from, to, Ink { color, layer: Int(layer) })
  }
}

fn Scene.frames(edit self, run: Game) {
  for depth in 0..=run.deepest() {
    color = if is_lit(depth, run) { palette.bright(depth) } else { palette.faint(depth) }
    is_burned = run.last_burn is some(burn) and burn.depth == depth and run.is_shielded()
    @shape(border, depth, floor.middle, if is_burned { palette.ember } else { color }, :border)
  }
}

// A catch sends a pulse of light down the tunnel.
fn is_lit(depth: Depth, run: Game) -> Bool {
  run.last_catch is some(caught) and 0 <= run.now - caught.tick - 2 * depth < 5
}

// A frame that's about to open blinks, with its copy, so that the player can follow that in time.
fn Scene.coming_frame(edit self, run: Game) {
  wait = tunnel.next_frame_in(run.now) else return
  if wait > preview_time { return }
  depth = run.deepest() + 1
  if wait / 5 % 2 == 0 {
    @shape(border, depth, floor.middle, palette.faint(depth), :border)
  }

  @shape(figure, depth, run.trail.figure(depth), palette.faint(depth), :coming_copy)
}

// Dots that fly apart from a point, `age` ticks after they began to.
fn Scene.burst(edit self, point: Point, age: Int, speed: Int, color: Color) {
  if age >= burst_time { return }
  distance = (age + 2) * speed
  for (x, y, _, _) in dashed_ring {
    offset = Point { x: x * distance / radius, y: y * distance / radius }
    @picture.plot(@dot_beside(@dot_at(point), offset), Ink { color, layer: Int(Layer.tails) })
  }
}

fn Scene.bursts(edit self, run: Game) {
  if run.last_burn is some(burn) {
    point = tunnel.point_of(burn.depth, run.trail.figure(burn.depth))
    @burst(point, run.now - burn.tick, 70, palette.fire)
  }

  if run.last_swap is some(swapped) {
    for point in swapped.doused { @burst(point, run.now - swapped.tick, 20, palette.faint(0)) }
  }

  caught = run.last_catch else return
  age = run.now - caught.tick
  for point in caught.doused { @burst(point, age, 20, palette.faint(0)) }
  for target in caught.targets {
    @burst(tunnel.point_of(target.depth, target.spot), age, 60, palette.bright(target.depth))
  }
}

fn Scene.glyph(edit self, glyph: Char, point: Point, color: Color, layer: Layer) {
  @picture.stamp(@dot_at(point), glyph, Ink { color, layer: Int(layer) })
}

fn Scene.targets(edit self, group: Group) {
  for target in group.targets {
    // The player's own target is shown by its ring.
    if target.depth == 0 { continue }
    color = palette.bright(target.depth)
    @shape(diamond, target.depth, target.spot, color, :targets)
    @glyph('◆', tunnel.point_of(target.depth, target.spot), color, :targets)
  }
}

// Each target has a ring in the outermost frame, where the player has to be for its copy to touch
// it. They're numbered in the order to visit them.
fn Scene.rings(edit self, run: Game) {
  visited = hints.visited_count(run.group, run.trail)
  for index, target in run.group.targets {
    color = palette.bright(target.depth)
    if index == visited { @shape(ring, 0, target.spot, color, :next_ring) }
    if index > visited { @shape(dashed_ring, 0, target.spot, color, :rings) }
    label = if index < visited { '✓' } else { Char('1' + u8(index)) }
    ink = Ink { color, layer: Int(Layer.labels), is_reversed: index >= visited }
    @picture.stamp(@dot_at(tunnel.point_of(0, target.spot)), label, ink)
  }
}

fn Scene.crosses(edit self, run: Game) {
  claim are_threats_drawn(run)

  player = run.trail.figure(0)
  for cross in hints.crosses(run.sparks, player, run.now) {
    @cross(cross)
    is_near = cross.point.is_within(arms_within, of: tunnel.point_of(0, player))
    if is_near and cross.point.is_in_field() { @arms(cross) }
  }
}

fn Scene.cross(edit self, cross: Cross) {
  claim is_drawn(cross)

  is_inside = cross.point.is_in_field()
  color = if is_inside { palette.bright(cross.depth) } else { palette.faint(cross.depth) }
  @glyph('✕', cross.point.nearest_in_field(), color, :crosses)
}

// Four diagonal arms show how far a cross reaches. Each goes across and down by its length over
// the root of two, which is 70/99 of it.
fn Scene.arms(edit self, cross: Cross) {
  middle = @dot_at(cross.point)
  side = rounded_div(70 * cross.reach() * @span, 99 * 2 * half_width)
  ink = Ink { color: palette.bright(cross.depth), layer: Int(Layer.arms) }
  for (x, y) in [(-side, -side), (side, -side), (-side, side), (side, side)] {
    @picture.line(middle, Dot { x: middle.x + x, y: middle.y + y }, ink)
  }
}

// A hanging spark grows as its fall comes nearer, and a falling one has a tail.
fn Scene.spark(edit self, spark: Spark, now: Size) {
  point = spark.point(now)
  if now < spark.falls_at {
    glyph = if spark.falls_at - now > tunnel.ticks_per_second { '▾' } else { '▼' }
    return @glyph(glyph, point, palette.ember, :sparks)
  }

  tail = Point { x: point.x, y: max(point.y - tail_length, -half_height) }
  @picture.line(@dot_at(tail), @dot_at(point), Ink {
    color: palette.ember,
    layer: Int(Layer.tails),
  })

  @glyph('✶', point, palette.fire, :sparks)
}

fn Scene.figures(edit self, run: Game) {
  is_flashing = run.is_shielded() and run.now / 3 % 2 == 0
  for depth in 0..=run.deepest() {
    color = if is_flashing { palette.ember } else { palette.bright(depth) }
    layer: Layer = if depth == 0 { :player } else { :copies }
    @shape(figure, depth, run.trail.figure(depth), color, layer)
  }
}

// The cross is bright where it lies in the field, or else dimmed on the nearest border.
spec fn is_drawn(cross: Cross) -> Bool {
  any Scene.glyph(_, glyph, point, color, _) returned _ {
    glyph == '✕'
      and point.x == cross.point.x.clamp(-4000, 4000)
      and point.y == cross.point.y.clamp(-2200, 2200)
      and color
        == if point == cross.point {
          palette.bright(cross.depth)
        } else {
          palette.faint(cross.depth)
        }
  }
}

spec fn are_threats_drawn(run: Game) -> Bool {
  every spark in run.sparks {
    every depth in 1..=6 {
      if could_reach(spark, depth, spot_before(run.trail.path, 0), run.now) {
        is_drawn(cross_of(spark, depth, run.now))
      }
    }
  }
}

pub fn draw(edit frame: Frame, run: Game) {
  // **Every copy is drawn,** in its own frame, on the spot that it's replaying.
  claim every depth in 0..=tunnel.deepest_at(run.now) {
    any Scene.shape(_, strokes, drawn_depth, spot, _, _) returned _ {
      strokes == figure
        and drawn_depth == depth
        and spot == spot_before(run.trail.path, seconds(depth))
    }
  }

  // **Every spark is drawn,** from the tick that it appears, whether it hangs or falls.
  claim every spark in run.sparks {
    any Scene.glyph(_, glyph, point, _, layer) returned _ {
      point == spark.point(run.now)
        and layer is :sparks
        and if run.now < spark.falls_at { glyph is '▾' | '▼' } else { glyph == '✶' }
    }
  }

  // **Every cross that could reach the player within a second is drawn.**
  claim are_threats_drawn(run)

  var scene = Scene.new(frame.columns, frame.rows)
  scene.frames(run)
  scene.coming_frame(run)
  scene.bursts(run)
  scene.targets(run.group)
  scene.rings(run)
  scene.crosses(run)
  scene.figures(run)

  // A spark takes any cell that it's in, but mustn't hide a warning. So the crosses' cells are
  // noted before the sparks are drawn, and afterward each cross that was covered is moved aside.
  cross_cells = scene.picture.marks(Int(Layer.crosses))

  // Sparks fall in the order that they came, so the oldest is the one to show in a shared cell.
  for spark in reverse run.sparks { scene.spark(spark, run.now) }
  for cell in cross_cells { scene.picture.uncover(cell) }
  scene.picture.paint(edit frame)
}
