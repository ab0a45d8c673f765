// The game's colors. A frame's border, its figure and its targets share a hue.
import extra/tui { Color }
import ./tunnel { Depth }

pub const fire = Color.rgb(255, 150, 30)
pub const ember = Color.rgb(230, 60, 40)

// Red and orange are left for the sparks.
table hue(depth: Depth) -> (u8, u8, u8) {
  0    => (255, 255, 255)
  1    => (60, 230, 255)
  2    => (110, 255, 110)
  3    => (255, 120, 255)
  4    => (255, 245, 100)
  5    => (130, 150, 255)
  else => (255, 195, 195)
}

fn shade(depth: Depth, percent: Int) -> Color {
  (red, green, blue) = hue(depth)
  :rgb(u8(percent * red / 100), u8(percent * green / 100), u8(percent * blue / 100))
}

pub fn bright(depth: Depth) -> Color { shade(depth, 100) }

pub fn faint(depth: Depth) -> Color { shade(depth, 45) }
