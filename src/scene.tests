import ./floor { Heading }
import ./spark { FallTime, SparkX }

test "a new spark can be seen wherever it hangs, at any size" (x: SparkX, columns: u8, rows: u8) {
  now = each(0, 5000)
  var frame = Frame.new((Int(columns) + 1, rows / 4 + 1))
  var scene = Scene.new(frame.columns, frame.rows)
  scene.spark(Spark.new(x, 200, now), now)
  scene.picture.paint(edit frame)
  expect frame.text().contains("▾")
}

// What a player sees of a game: each cell's character and color, by row and column.
type Screen { columns: Size, rows: Size, cells: List<List<(Char, Color)>> }

fn screen_of(run: Game, size: (Int, Int)) -> Screen {
  var frame = Frame.new(size)
  draw(edit frame, run)
  read_screen(frame)
}

fn read_screen(frame: Frame) -> Screen {
  cells = frame.runs().map(row => {
    row.flat_map(part => part.text.char_list().map(char => (char, part.style.color)))
  })

  Screen { columns: frame.columns, rows: frame.rows, cells }
}

// Where a point of the frame at this depth belongs. This uses none of the program's geometry.
fn Screen.dot_for(self, depth: Int, x: Int, y: Int) -> Dot {
  dots_per_unit = min(F64(2 * @columns - 2) / 8000.0, F64(4 * @rows - 2) / 4400.0)
  scale = dots_per_unit * 0.8.powi(depth)
  turn = F64(8 * depth).to_radians()
  across = F64(@columns) + scale * (F64(x) * turn.cos() - F64(y) * turn.sin())
  down = F64(2 * @rows) + scale * (F64(x) * turn.sin() + F64(y) * turn.cos())
  Dot {
    x: across.round().to_int() else panic("it's finite"),
    y: down.round().to_int() else panic("it's finite"),
  }
}

fn Screen.cell(self, dot: Dot) -> (Char, Color) {
  if dot.x < 0 or dot.y < 0 { return (' ', :usual) }
  row = @cells.get(dot.y / 4) else return (' ', :usual)
  row.get(dot.x / 2) else (' ', :usual)
}

// A dot and its eight neighbors, since the drawing may round a place the other way.
fn around(dot: Dot) -> List<Dot> {
  List.filled_by(9, i => Dot { x: dot.x + i % 3 - 1, y: dot.y + i / 3 - 1 })
}

fn Screen.is_dot(self, dot: Dot, color: Color) -> Bool {
  (char, ink) = @cell(dot)
  bit = [0, 3, 1, 4, 2, 5, 6, 7][dot.y.floor_mod(4) * 2 + dot.x.floor_mod(2)]
  ink == color and char is '⠁'..='⣿' and ((Int(char) >> bit) & 1) == 1
}

fn Screen.has_dot(self, near: Dot, color: Color) -> Bool {
  around(near).any(dot => @is_dot(dot, color))
}

fn Screen.has_glyph(self, near: Dot, glyphs: Str) -> Bool {
  around(near).any(dot => glyphs.contains("{@cell(dot).0}"))
}

// Whether there's a cross here, or one in the row of a spark that's here.
fn Screen.has_cross_for(self, near: Dot) -> Bool {
  @has_glyph(near, "✕") or around(near).any(dot => {
    @cell(dot).0 is '▾' | '▼' | '✶' and @cells[dot.y / 4].any(cell => cell.0 == '✕')
  })
}

// Crosses don't count, since they also warn of a copy whose frame is about to open.
fn Screen.has_color(self, color: Color) -> Bool {
  @cells.any(row => row.any(((char, ink)) => ink == color and char != ' ' and char != '✕'))
}

// A run that follows every route, with its own record of where the player has been.
type Tour { run: Game, path: List<Spot> = [floor.middle] }

fn Tour.go_to(edit self, tick: Int) {
  while @run.now < tick {
    @run.steer_along_route()
    @path.push(@path[@run.now].step(@run.heading))
    @run.tick()
  }
}

fn Tour.deepest(self) -> Depth { min(2 + @run.now / 700, 6) }

fn Tour.figure(self, depth: Int) -> Spot { @path[max(@run.now - 20 * depth, 0)] }

fn Tour.figures(self) -> List<(Depth, Spot)> {
  List.filled_by(@deepest() + 1, depth => (Depth(depth), @figure(depth)))
}

// A figure's head, hands and feet.
const tips = [(-50, -250), (50, -250), (-200, -50), (200, -50), (-150, 250), (150, 250)]

fn Screen.tips_of(self, depth: Int, spot: Spot) -> List<Dot> {
  tips.map(((x, y)) => @dot_for(depth, 100 * spot.x + x, 100 * spot.y + y))
}

// Whether a spark, a cross, a ring's label or one of these figures has taken this dot's cell.
fn Screen.is_covered(self, dot: Dot, figures: [(Depth, Spot)]) -> Bool {
  @has_glyph(dot, "▾▼✶✕✓12345") or figures.any(((depth, spot)) => {
    ends = @tips_of(depth, spot)
    ends.any(end => end.x <= dot.x + 3)
      and ends.any(end => end.x >= dot.x - 3)
      and ends.any(end => end.y <= dot.y + 5)
      and ends.any(end => end.y >= dot.y - 5)
      and around(dot).any(near => @cell(near).1 == palette.bright(depth))
  })
}

test "every open frame shows its figure where the player was, a second earlier for each depth" {
  // At the larger size, even the deepest copy moves by more than a dot at each step.
  size = each((80, 22), (320, 90))
  var tour = Tour { run: Game.new(1) }, whole = List.filled(7, 0)
  for tick in 0..4000 by 100 {
    tour.go_to(tick)
    screen = screen_of(tour.run, size)
    for (depth, spot) in tour.figures() {
      others = tour.figures().filter(figure => figure.0 != depth)
      missing =
        screen.tips_of(depth, spot).filter(tip => not screen.has_dot(tip, palette.bright(depth)))
      expect missing.all(tip => screen.is_covered(tip, others))
      if missing.is_empty() { whole[depth] += 1 }
    }

    for depth in tour.deepest() + 1..=6 { expect not screen.has_color(palette.bright(depth)) }
  }

  // The deepest frame is open in 12 of these pictures.
  expect whole.all(count => count >= 10)
}

test "every open frame has its border, and a coming one blinks for seven seconds with its copy" {
  var tour = Tour { run: Game.new(1) }
  for coming in 3..=6 {
    opens_at = 700 * (coming - 2)
    for wait in [145, 141, 140, 135, 1] {
      tour.go_to(opens_at - wait)
      screen = screen_of(tour.run, (160, 46))
      for depth in 0..coming { expect screen.has_border(depth) }
      expect screen.has_border(coming) == (wait is 140 | 1)
      expect screen.tips_of(coming, tour.figure(coming))
          .any(tip => screen.has_dot(tip, palette.faint(coming)))
        == (wait <= 140)
    }
  }

  tour.go_to(3500)
  screen = screen_of(tour.run, (160, 46))
  for depth in 0..=6 { expect screen.has_border(depth) }
}

// Other things are drawn over a border, so three of its corners are enough.
fn Screen.has_border(self, depth: Depth) -> Bool {
  corners = [(-4000, -2200), (4000, -2200), (4000, 2200), (-4000, 2200)]
  shown = corners.count(((x, y)) => {
    corner = @dot_for(depth, x, y)
    @has_dot(corner, palette.faint(depth)) or @has_dot(corner, palette.bright(depth))
  })

  shown >= 3
}

test "every target is shown in its own frame, and has its ring in the player's" {
  var tour = Tour { run: Game.new(1) }, shown = List.filled(7, 0)
  for tick in 0..4000 by 200 {
    tour.go_to(tick)
    screen = screen_of(tour.run, (160, 46))
    for index, target in tour.run.group.targets {
      (x, y) = (100 * target.spot.x, 100 * target.spot.y)
      expect screen.has_glyph(screen.dot_for(0, x, y), "{index + 1}✓")
      if target.depth == 0 { continue }
      place = screen.dot_for(target.depth, x, y)
      if around(place).any(dot => screen.cell(dot) == ('◆', palette.bright(target.depth))) {
        shown[target.depth] += 1
      } else {
        expect screen.is_covered(place, tour.figures())
      }
    }
  }

  expect shown[1..].all(count => count > 0)
}

test "each frame has a color of its own, which shows on black and isn't a spark's" {
  var colors: List<Color> = [dots.black, palette.fire, palette.ember]
  for depth in 0..=6 {
    for color in [palette.bright(depth), palette.faint(depth)] {
      expect not colors.has(color)
      colors.push(color)
    }
  }
}

// What a spark should look like, and where, going by the times of its fall alone.
fn Screen.sign_for(self, spark: Spark, now: Int) -> (Char, Dot) {
  wait = spark.falls_at - now
  if wait > 0 {
    return (if wait > 20 { '▾' } else { '▼' }, @dot_for(0, spark.x, -2200))
  }

  ('✶', @dot_for(0, spark.x, -2200 - 4400 * wait / (spark.gone_at - spark.falls_at)))
}

table danger(sign: Char) -> Int {
  '✶'  => 2
  '▼'  => 1
  else => 0
}

test "every spark is on the screen at every tick, through all of its warning and its fall" {
  // At the smaller size, many sparks share cells.
  size = each((80, 22), (24, 8))
  var tour = Tour { run: Game.new(1) }, longest_warning = 0
  for tick in 0..3000 {
    tour.go_to(tick)
    screen = screen_of(tour.run, size)
    signs = tour.run.sparks.map(spark => screen.sign_for(spark, tick))
    for (own, place) in signs {
      // Two sparks may share a cell, but neither may look safer than it is.
      expect signs.any(((glyph, other)) => {
        danger(glyph) >= danger(own)
          and (other.x - place.x).abs() <= 3
          and (other.y - place.y).abs() <= 5
          and screen.has_glyph(place, "{glyph}")
      })
    }

    for spark in tour.run.sparks {
      longest_warning = max(longest_warning, spark.falls_at - tick)
    }
  }

  expect longest_warning == 7 * 20
}

test "every cross is on the screen, in the color of its copy" {
  var tour = Tour { run: Game.new(1) }, shown = List.filled(7, 0)
  for tick in 0..4000 {
    tour.go_to(tick)
    crosses = hints.crosses(tour.run.sparks, tour.figure(0), tick)

    // A deep copy's crosses pass quickly, so look at each depth's first one.
    if tick % 40 != 0 and crosses.all(cross => shown[cross.depth] > 0) { continue }
    screen = screen_of(tour.run, (160, 46))
    for cross in crosses {
      (x, y) = (cross.point.x.clamp(-4000, 4000), cross.point.y.clamp(-2200, 2200))
      place = screen.dot_for(0, x, y)
      expect screen.has_cross_for(place)
      if around(place).any(dot => screen.cell(dot) == ('✕', palette.bright(cross.depth))) {
        shown[cross.depth] += 1
      }
    }
  }

  expect shown[1..].all(count => count > 0)
}

const spark_signs = "▾▼✶"

fn columns_with(glyphs: Str, row: [(Char, Color)]) -> List<Int> {
  List
    .filled_by(row.size, column => Int(column))
    .filter(column => glyphs.contains("{row[column].0}"))
}

type Columns = Int where 1 <= it <= 80
type Rows = Int where 1 <= it <= 22

// In a narrow terminal, rows are crowded enough to run out of cells.
test "every spark keeps its cell, and every cross has its own or the nearest that's free" (
  player: Spot,
  falling: [(i8, FallTime, u8); 12],
  columns: Columns,
  rows: Rows,
) {
  sparks = falling.map(((x, fall_time, age)) => Spark.new(8 * Int(x), fall_time, 3000 - age))
  run = game.standing_on(player, 3000, sparks)
  screen = screen_of(run, (columns, rows))
  crosses = crosses_of(run, (columns, rows))
  signs = picture_of((columns, rows), (edit scene) => {
    for spark in reverse sparks { scene.spark(spark, run.now) }
  })

  for row, cells in screen.cells {
    (own, taken) =
      (columns_with("✕", crosses.cells[row]), columns_with(spark_signs, signs.cells[row]))
    var wanted = Map<Int, (Char, Color)>()
    for column in own { wanted[column] = crosses.cells[row][column] }
    for column in taken { wanted[column] = signs.cells[row][column] }
    for column in own.filter(column => taken.has(column)) {
      free = List.filled_by(columns, other => Int(other)).filter(other => not wanted.has(other))
      nearest = free.min_by(other => ((other - column).abs(), other)) else continue
      wanted[nearest] = crosses.cells[row][column]
    }

    expect Map.of(columns_with("✕{spark_signs}", cells), column => (column, cells[column]))
      == wanted
  }
}

test "a spark that begins to fall isn't hidden by a newer one that hangs in its cell" {
  var tour = Tour { run: Game.new(1) }
  tour.go_to(987)
  expect tour.run.sparks.last_items(2).map(spark => (Int(spark.x), Int(spark.falls_at)))
    == [(594, 987), (595, 1030)]

  screen = screen_of(tour.run, (80, 22))
  expect screen.has_glyph(screen.dot_for(0, 594, -2200), "✶")
}

// The row of each cross that has this color.
fn Screen.rows_with_cross(self, color: Color) -> List<Int> {
  var rows = List<Int>()
  for row, cells in @cells {
    for cell in cells {
      if cell == ('✕', color) { rows.push(row) }
    }
  }

  rows
}

// The field of an 80 by 24 terminal, at each of the 20 ticks before the first step on which this
// copy would be burned, for a player who stands still with every frame open.
fn second_before_burn(spot: Spot, spark: Spark, depth: Depth) -> List<Screen> {
  var step = spark.appeared_at
  while not spark.burns(depth, spot, step + 20 * depth) { step += 1 }
  List.filled_by(20, i => screen_of(game.standing_on(spot, step - 20 + i, [spark]), (80, 22)))
}

test "the sixth copy's cross is shown for a second before it counts, at its fastest" {
  for screen in second_before_burn(floor.middle, Spark.new(0, 130, 3000), 6) {
    expect screen.rows_with_cross(palette.bright(6)).size == 1
  }
}

test "against the top wall, a cross waits dimmed on the border, and then comes in bright" {
  screens = second_before_burn(Spot { x: 0, y: -18 }, Spark.new(200, 130, 3000), 1)
  for screen in screens[..17] {
    expect screen.rows_with_cross(palette.faint(1)) == [0]
    expect screen.rows_with_cross(palette.bright(1)).is_empty()
  }

  for screen in screens[17..] {
    expect screen.rows_with_cross(palette.faint(1)).is_empty()
    expect screen.rows_with_cross(palette.bright(1)).size == 1
  }
}

// Where this copy's cross belongs, and whether it's well inside the field or well outside. This
// uses none of the program's geometry.
fn Screen.cross_for(self, spark: Spark, depth: Int, now: Int) -> (Dot, List<Color>) {
  fallen = F64(max(now + 20 * depth - spark.falls_at, 0)) / F64(spark.gone_at - spark.falls_at)
  (across, down) = (F64(spark.x), 4400.0 * fallen - 2200.0)
  turn = F64(8 * depth).to_radians()
  x = (across * turn.cos() + down * turn.sin()) / 0.8.powi(depth)
  y = (down * turn.cos() - across * turn.sin()) / 0.8.powi(depth)
  place = @dot_for(0, x.to_int_clamped(-4000, 4000), y.to_int_clamped(-2200, 2200))

  // The game rounds to whole units, so a cross that's right on the border may have either shade.
  beyond = max(x.abs() - 4000.0, y.abs() - 2200.0)
  var colors = List<Color>()
  if beyond < 8.0 { colors.push(palette.bright(Depth(depth))) }
  if beyond > -8.0 { colors.push(palette.faint(Depth(depth))) }
  (place, colors)
}

type CopyDepth = Int where 1 <= it <= 6

test "however the player runs into a cross, it was on the screen for the second before" (
  goal: Spot,
  depth: CopyDepth,
  fall_time: FallTime,
  lead: u8,
  legs: [Heading; 2],
) {
  // Some of these burn a copy just as its frame opens.
  spark =
    Spark.new(tunnel.point_of(depth, goal).x, fall_time, max(700 * (depth - 2) - lead, 100) - 100)
  var step = spark.appeared_at
  while not spark.burns(depth, goal, step + 20 * depth) {
    // It may pass before the copy's frame opens.
    if step == spark.gone_at { return }
    step += 1
  }

  // Walk backward in time from the step that burns.
  var spot = goal
  for early in 1..=20 {
    spot = spot.step(legs[early / 11])
    screen = screen_of(game.standing_on(spot, step - early, [spark]), (80, 22))
    (place, colors) = screen.cross_for(spark, depth, step - early)
    is_shown =
      around(place).any(dot => screen.cell(dot).0 == '✕' and colors.has(screen.cell(dot).1))
    is_shared = screen.has_glyph(place, "▾▼✶") or [1, 2, 3, 4, 5, 6].any(other => {
      (theirs, _) = screen.cross_for(spark, other, step - early)
      other != depth and (theirs.x - place.x).abs() <= 3 and (theirs.y - place.y).abs() <= 5
    })

    expect is_shown or (is_shared and screen.has_cross_for(place))
  }
}

// The dots of this color, as offsets from `middle`.
fn Screen.dots_around(self, middle: Dot, color: Color) -> List<(Int, Int)> {
  var found = List<(Int, Int)>()
  for y in -30..=30 {
    for x in -30..=30 {
      if @is_dot(Dot { x: middle.x + x, y: middle.y + y }, color) { found.push((x, y)) }
    }
  }

  found
}

// Two diagonals that reach this many dots across and down, less the cell that holds the ✕.
fn diagonals(middle: Dot, length: Int) -> List<(Int, Int)> {
  var found = List<(Int, Int)>()
  for y in -length..=length {
    for x in [-y.abs(), y.abs()] {
      is_in_middle = (middle.x + x) / 2 == middle.x / 2 and (middle.y + y) / 4 == middle.y / 4
      if not is_in_middle { found.push((x, y)) }
    }
  }

  found
}

// The crosses alone, when this copy's is in the very middle of the field.
fn with_cross_in_middle(depth: Depth, player: Spot, size: (Int, Int)) -> Screen {
  spark = Spark.new(0, 200, 3000)
  run = game.standing_on(player, spark.falls_at + 100 - 20 * depth, [spark])
  crosses_of(run, size)
}

fn crosses_of(run: Game, size: (Int, Int)) -> Screen {
  picture_of(size, (edit scene) => scene.crosses(run))
}

// A screen with only some parts of a scene.
fn picture_of(size: (Int, Int), add_parts: fn(edit Scene)) -> Screen {
  var frame = Frame.new(size), scene = Scene.new(size.0, size.1)
  add_parts(edit scene)
  scene.picture.paint(edit frame)
  read_screen(frame)
}

test "a near cross has four arms as long as its reach, and a far one has none" {
  // A step is 1.95 dots at the smaller size and 8 at the larger. An arm goes across and down by
  // its length over the root of two.
  (size, depth, length) =
    each(((80, 22), 6, 5), ((80, 22), 1, 3), ((321, 90), 6, 20), ((321, 90), 1, 14))
  middle = Dot { x: size.0, y: 2 * size.1 }
  color = palette.bright(Depth(depth))
  near = with_cross_in_middle(Depth(depth), Spot { x: 8, y: 0 }, size)
  expect near.cell(middle) == ('✕', color)
  expect near.dots_around(middle, color) == diagonals(middle, length)

  far = with_cross_in_middle(Depth(depth), Spot { x: 15, y: 0 }, size)
  expect far.cell(middle) == ('✕', color) and far.dots_around(middle, color).is_empty()
}

test "no cross burns from farther off than its arms are drawn" (
  player: Spot,
  depth: CopyDepth,
  fall_time: FallTime,
  aside: i8,
) {
  spark = Spark.new(tunnel.point_of(depth, player).x + aside / 2, fall_time, 3000)
  for now in spark.appeared_at..spark.gone_at {
    if not spark.burns(depth, player, now + 20 * depth) { continue }
    screen = crosses_of(game.standing_on(player, now, [spark]), (161, 46))
    (cross, _) = screen.cross_for(spark, depth, now)
    me = screen.dot_for(0, 100 * player.x, 100 * player.y)
    arms = screen.dots_around(cross, palette.bright(depth))
    longest = arms.map(((x, y)) => x * x + y * y).max() else 0

    // Each of the three places is rounded to a dot, and a step is four.
    expect ((cross.x - me.x).pow(2) + (cross.y - me.y).pow(2)).isqrt() <= longest.isqrt() + 2
  }
}

test "every copy's cross has arms within ten steps of the player, and no farther" {
  middle = Dot { x: 80, y: 44 }
  depth = Depth(each(1..=6))
  (player, has_arms) = each((Spot { x: 6, y: -8 }, true), (Spot { x: 1, y: -10 }, false))
  screen = with_cross_in_middle(depth, player, (80, 22))
  expect screen.dots_around(middle, palette.bright(depth)).is_empty() != has_arms
}

test "a cross that's outside the field has no arms, however near it is" {
  run = game.standing_on(Spot { x: 0, y: -18 }, 3130, [Spark.new(200, 130, 3000)])
  outside = crosses_of(run, (80, 22))
  expect outside.rows_with_cross(palette.faint(1)) == [0]
  for color in [palette.bright(1), palette.faint(1)] {
    expect outside.dots_around(Dot { x: 80, y: 0 }, color).is_empty()
  }
}

test "arms never hide a figure, a spark or a ring's label" {
  // The third frame is about to open, so its copy is shown too. Off center, it stands by itself.
  spot = each(floor.middle, Spot { x: 16, y: 0 }, Game.new(0).group.targets[0].spot)
  for x in -400..=400 by 200 {
    sparks = List.filled_by(3, i => Spark.new(tunnel.point_of(i, spot).x + x, 130, 480 + 20 * i))
    for now in 560..700 by 3 {
      run = game.standing_on(spot, now, sparks)
      screen = screen_of(run, (80, 22))
      uncrossed = picture_of((80, 22), (edit scene) => {
        scene.frames(run)
        scene.coming_frame(run)
        scene.targets(run.group)
        scene.rings(run)
        scene.figures(run)
        for spark in reverse sparks { scene.spark(spark, now) }
      })

      bodies = picture_of((80, 22), (edit scene) => {
        for depth in 0..=3 { scene.shape(figure, depth, spot, :usual, :copies) }
        for spark in sparks { scene.spark(spark, now) }
      })

      for row, cells in screen.cells {
        for column, cell in cells {
          before = uncrossed.cells[row][column]
          if bodies.cells[row][column].0 != ' ' or before.0 is '✓' | '1'..='5' {
            expect cell == before or cell.0 == '✕'
          }
        }
      }
    }
  }
}

test "a spark that a swap puts out leaves a puff, for a moment" {
  run = game.standing_on(floor.middle, 3000, [])
  age = each(0, 11, 12)
  swapped = game.with_swap_at(Size(3000 - age), run, [Point { x: 3500, y: 0 }])
  expect (screen_of(swapped, (80, 22)) != screen_of(run, (80, 22))) == (age < 12)
}
