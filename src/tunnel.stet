// Where things are on the display. The rules use these units whatever the terminal's size is.
import ./floor { Spot }

// A step on the outermost floor is this many units long.
pub const step_size = 100

// The outermost frame reaches this far from the middle.
pub const half_width = 4000
pub const half_height = 2200

// (0, 0) is the middle, and y grows downward.
pub data Point { x: Int, y: Int }

pub fn point_of(spot: Spot) -> Point { Point { x: spot.x * step_size, y: spot.y * step_size } }
