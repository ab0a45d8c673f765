// A picture made of braille dots. A terminal's cell holds 2 by 4 of them, which makes a dot about
// square. Whatever is drawn outside the picture is left out.
import extra/tui { Color, Frame, Style }

pub data Dot { x: Int, y: Int }

// A cell has one color, so where two inks meet, the higher layer takes the whole cell.
pub data Ink { color: Color, layer: Int, is_reversed: Bool = false }

// A glyph is a character that's shown in place of the cell's dots.
type Cell { pattern: u8 = 0, glyph: Char? = none, ink: Ink = Ink { color: :usual, layer: 0 } }

pub type Picture { columns: Size, rows: Size, cells: List<Cell> }

// The background is always dark, since the inks wouldn't show on a light terminal.
pub const black = Color.rgb(0, 0, 0)

const first_braille: u32 = 0x2800

// The bit of a braille pattern for each row and column of a cell.
const dot_bits: [[u8; 2]; 4] = [[0x01, 0x08], [0x02, 0x10], [0x04, 0x20], [0x40, 0x80]]

pub fn Picture.new(columns: Size, rows: Size) -> Picture {
  Picture { columns, rows, cells: List.filled(columns * rows, Cell {}) }
}

pub fn Picture.width(self) -> Int { @columns * 2 }

pub fn Picture.height(self) -> Int { @rows * 4 }

fn Picture.cell_index(self, dot: Dot) -> Int? {
  if not (0 <= dot.x < @width() and 0 <= dot.y < @height()) { return none }
  dot.y / 4 * @columns + dot.x / 2
}

pub fn Picture.plot(edit self, dot: Dot, ink: Ink) {
  index = @cell_index(dot) else return
  edit cell = @cells[index]
  if ink.layer < cell.ink.layer { return }
  if ink.layer > cell.ink.layer { cell = Cell {} }
  cell.ink = ink
  cell.pattern |= dot_bits[dot.y % 4][dot.x % 2]
}

// Puts a character in the cell that has this dot.
pub fn Picture.stamp(edit self, dot: Dot, glyph: Char, ink: Ink) {
  index = @cell_index(dot) else return
  if ink.layer >= @cells[index].ink.layer { @cells[index] = Cell { glyph, ink } }
}

pub fn Picture.line(edit self, from: Dot, to: Dot, ink: Ink) {
  dx = to.x - from.x
  dy = to.y - from.y
  length = max(max(dx.abs(), dy.abs()), 1)
  for done in 0..=length {
    x = from.x + rounded_div(dx * done, length)
    y = from.y + rounded_div(dy * done, length)
    @plot(Dot { x, y }, ink)
  }
}

// What a cell showed at some time.
pub type Mark { index: Size, cell: Cell }

// The cells that this layer has now, from left to right in each row.
pub fn Picture.marks(self, layer: Int) -> List<Mark> {
  var found = List<Mark>()
  for index, cell in @cells {
    if cell.ink.layer == layer { found.push(Mark { index, cell }) }
  }

  found
}

// If a higher layer has since covered this mark, shows it in the nearest cell of its row that only
// a lower one has, if there is one. Of two that are as near, it takes the left.
pub fn Picture.uncover(edit self, mark: Mark) {
  layer = mark.cell.ink.layer
  if @cells[mark.index].ink.layer == layer { return }
  column = mark.index % @columns
  for distance in 1..@columns {
    for step in [-distance, distance] {
      if 0 <= column + step < @columns and @cells[mark.index + step].ink.layer < layer {
        @cells[mark.index + step] = mark.cell
        return
      }
    }
  }
}

// Halves round away from zero, so that a shape and its mirror image get the same dots.
pub fn rounded_div(amount: Int, divisor: Int) -> Int {
  require divisor > 0

  amount.sign() * ((2 * amount.abs() + divisor) / (2 * divisor))
}

fn Cell.char(self) -> Char {
  if @glyph is some(glyph) { return glyph }
  if @pattern == 0 { return ' ' }
  Char.of(first_braille + @pattern) else panic("every braille pattern is a character")
}

pub fn Picture.paint(self, edit frame: Frame) {
  for index, cell in @cells {
    style = Style { color: cell.ink.color, background: black, reverse: cell.ink.is_reversed }
    frame.put(index % @columns, index / @columns, "{cell.char()}", style)
  }
}
