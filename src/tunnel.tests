expect point_of(0, Spot { x: 36, y: -18 }) == Point { x: 3600, y: -1800 }

// These are 800 times the cosine and the sine of 8 degrees, and 640 times those of 16.
expect project(1, Point { x: 1000, y: 0 }) == Point { x: 792, y: 111 }
expect project(2, Point { x: 0, y: 1000 }) == Point { x: -176, y: 615 }
expect shrink(2, 1000) == 640

test "a frame is the first inner frame's picture of the one around it" (spot: Spot) {
  depth = each(0..6)
  expected = project(1, point_of(depth, spot))
  actual = point_of(depth + 1, spot)

  // Each projection rounds toward zero.
  expect (actual.x - expected.x).abs() <= 2 and (actual.y - expected.y).abs() <= 2
}

test "an inner frame lies inside the one around it" {
  corner = project(1, Point { x: each(-4000, 4000), y: each(-2200, 2200) })
  expect corner.x.abs() < half_width and corner.y.abs() < half_height
}

test "a frame opens every 35 seconds, from two to six" {
  ticks = [0, 699, 700, 1400, 2799, 2800, 1_000_000_000]
  expect ticks.map(tick => deepest_at(Size(tick))) == [2, 2, 3, 4, 5, 6, 6]
}

expect unproject(1, Point { x: 792, y: 111 }) == Point { x: 999, y: 0 }

test "the countdown ends as the next frame opens" {
  tick = Size(each(0, 699, 700, 2799))
  wait = next_frame_in(tick) else panic("a frame has yet to open")
  expect deepest_at(tick + wait - 1) == deepest_at(tick)
  expect deepest_at(tick + wait) == deepest_at(tick) + 1
  expect next_frame_in(2800) is none
}
