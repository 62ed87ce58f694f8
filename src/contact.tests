import ./spans { Span }

fn line(x1: Int, y1: Int, x2: Int, y2: Int) -> Segment {
  Segment { from: Point { x: x1, y: y1 }, to: Point { x: x2, y: y2 } }
}

fn dot(x: Int, y: Int) -> Segment { line(x, y, x, y) }

// The minutes in which `edge` touches `fixed`, if it moves by (x, y) in 100 minutes.
fn minutes(edge: Segment, x: Int, y: Int, fixed: Segment) -> (Int, Int)? {
  window = try touching(edge, Slide { from: no_offset, to: Offset { x, y } }, fixed)
  span = window.rounded_out(Span { first: 0, last: 100 })
  (span.first, span.last)
}

test "an edge passes over a point" {
  expect minutes(line(0, -1, 0, 1), 10, 0, dot(5, 0)) == (50, 50)
  expect minutes(line(0, -1, 0, 1), 3, 0, dot(1, 1)) == (33, 34)
  expect minutes(line(0, -1, 0, 1), 10, 0, dot(5, 2)) is none
}

test "an edge slides along its own line" {
  expect minutes(line(0, 0, 2, 2), 10, 10, dot(5, 5)) == (30, 50)
  expect minutes(line(0, 0, 2, 2), 10, 10, line(5, 5, 7, 7)) == (30, 70)
  expect minutes(line(0, 0, 2, 2), 10, 10, line(5, 6, 7, 8)) is none
}

test "an edge crosses the middle of a long line, far from its ends" {
  expect minutes(line(0, 0, 2, 0), 10, 0, line(-5, -100, 15, 100)) == (30, 50)
}

test "an edge that stands still touches always or never" {
  expect minutes(line(0, 0, 4, 4), 0, 0, line(0, 4, 4, 0)) == (0, 100)
  expect minutes(line(0, 0, 4, 4), 0, 0, line(0, 4, 1, 3)) is none
}

test "the largest coordinates are exact" {
  (low, high) = (Int.min_value(), Int.max_value())
  diagonal = line(low, low, high, high)
  expect minutes(diagonal, 0, 0, dot(high - 1, high - 1)) == (0, 100)
  expect minutes(diagonal, 0, 0, dot(high - 1, high)) is none
  expect minutes(diagonal, 0, 3, dot(high - 1, high)) == (33, 34)
}

test "a long, slanting line is quickly ruled out, unless it's at least grazed" {
  (slope, slide) = (line(0, 0, 100, 100), Slide { from: no_offset, to: Offset { x: 10, y: 0 } })
  expect may_touch(slope, slide, dot(60, 50)) and not may_touch(slope, slide, dot(61, 50))
  expect may_touch(dot(40, 50), slide, slope) and not may_touch(dot(39, 50), slide, slope)
}

test "what lies beside a diagonal slide is quickly ruled out, unless it's at least grazed" {
  (x, y) = (each(1, -1), each(1, -1))
  (moving, slide) = (
    line(0, 0, 10 * x, 10 * y).bounds(),
    Slide { from: no_offset, to: Offset { x: 90 * x, y: 90 * y } },
  )
  for across in -12..=12 {
    expect may_meet(moving, slide, dot(50 * x + across, 50 * y).bounds()) == (across.abs() <= 10)
  }
}
