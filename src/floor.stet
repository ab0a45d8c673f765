// The floor of a frame, and how a figure walks on it. Every frame has the same floor, so a Spot
// means the same to the player and to each copy. (0, 0) is the middle, and y grows downward.

pub const max_x = 36
pub const max_y = 18

pub type X = Int where -max_x <= it <= max_x
pub type Y = Int where -max_y <= it <= max_y

pub data Spot { x: X, y: Y }

pub const middle = Spot { x: 0, y: 0 }

pub fn Spot.is_within(self, steps: Size, of: Spot) -> Bool {
  dx = @x - of.x
  dy = @y - of.y
  dx * dx + dy * dy <= steps * steps
}

// How many ticks it takes to walk there.
pub fn Spot.steps_to(self, goal: Spot) -> Int { (goal.x - @x).abs() + (goal.y - @y).abs() }

pub table Heading | dx: Int | dy: Int {
  still           | 0       | 0
  up              | 0       | -1
  down            | 0       | 1
  left            | -1      | 0
  right           | 1       | 0
}

// Where one tick of walking leads. A figure that walks into a wall stays where it is.
pub fn Spot.step(self, heading: Heading) -> Spot {
  claim (result.x - @x).abs() + (result.y - @y).abs() <= 1

  claim if -max_x <= @x + heading.dx <= max_x and -max_y <= @y + heading.dy <= max_y {
    result.x == @x + heading.dx and result.y == @y + heading.dy
  } else {
    result == self
  }

  x = X.of(@x + heading.dx) else return self
  y = Y.of(@y + heading.dy) else return self
  Spot { x, y }
}

expect middle.step(:up) == Spot { x: 0, y: -1 }
expect middle.step(:right).step(:down) == Spot { x: 1, y: 1 }
expect middle.step(:still) == middle
expect Spot { x: -36, y: 18 }.step(each(Heading.left, Heading.down)) == Spot { x: -36, y: 18 }
