const low = Ink { color: :red, layer: 1 }
const high = Ink { color: :green, layer: 2 }

fn Picture.text(self) -> Text {
  var frame = Frame.new((@columns, @rows))
  @paint(edit frame)
  frame.text().trim_end()
}

test "a line is drawn from end to end, and cut off at the edges" {
  var picture = Picture.new(3, 1)
  picture.line(Dot { x: -9, y: 0 }, Dot { x: 9, y: 0 }, low)
  picture.line(Dot { x: 0, y: 9 }, Dot { x: 0, y: -9 }, low)
  expect picture.text() == "⡏⠉⠉"
}

test "a slanted line has one dot in each row" {
  var picture = Picture.new(2, 1)
  picture.line(Dot { x: 0, y: 0 }, Dot { x: 3, y: 3 }, low)
  expect picture.text() == "⠑⢄"
}

test "the higher layer takes a cell, whichever is drawn first" {
  var picture = Picture.new(1, 1)
  picture.plot(Dot { x: 0, y: 0 }, low)
  picture.plot(Dot { x: 1, y: 3 }, high)
  picture.plot(Dot { x: 1, y: 0 }, low)
  expect picture.text() == "⢀"
}

test "a glyph covers the dots below it, and not those above" {
  var picture = Picture.new(2, 1)
  picture.plot(Dot { x: 0, y: 0 }, low)
  picture.stamp(Dot { x: 1, y: 2 }, '*', high)
  picture.stamp(Dot { x: 2, y: 0 }, '*', low)
  picture.plot(Dot { x: 2, y: 0 }, high)
  expect picture.text() == "*⠁"
}

test "a covered mark moves to the nearest free cell of its own row, or else stays hidden" {
  (first, last, shown) = each((1, 1, "x*"), (0, 1, "**x"), (0, 2, "***"))
  var picture = Picture.new(3, 3)
  picture.stamp(Dot { x: 2, y: 4 }, 'x', low)
  marks = picture.marks(low.layer)
  for column in first..=last { picture.stamp(Dot { x: 2 * column, y: 4 }, '*', high) }
  for mark in marks { picture.uncover(mark) }
  expect picture.text().trim() == shown
}

expect rounded_div(5, 2) == 3 and rounded_div(-5, 2) == -3 and rounded_div(4, 3) == 1
