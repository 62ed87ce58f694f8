import ./rejections { may_touch }
import ./spans { Span }

pub fn line(x1: Int, y1: Int, x2: Int, y2: Int) -> Segment {
  Segment { from: Point { x: x1, y: y1 }, to: Point { x: x2, y: y2 } }
}

pub fn dot(x: Int, y: Int) -> Segment { line(x, y, x, y) }

// The minutes in which `edge` touches `fixed`, if it moves by (x, y) in 100 minutes.
fn minutes(edge: Segment, x: Int, y: Int, fixed: Segment) -> (Int, Int)? {
  slide = Slide { from: no_offset, to: Offset { x, y } }
  is_kept = may_touch(edge, slide, fixed)
  window = try touching(edge, slide, fixed)
  expect is_kept  // The quick test never rules out a touch.
  span = window.rounded_out(Span { first: 0, last: 100 })
  (span.first, span.last)
}

test "an edge passes over a point" {
  expect minutes(line(0, -1, 0, 1), 10, 0, dot(5, 0)) == (50, 50)
  expect minutes(line(0, -1, 0, 1), 3, 0, dot(1, 1)) == (33, 34)
  expect minutes(line(0, -1, 0, 1), 10, 0, dot(5, 2)) is none
}

test "an edge slides along its own line" {
  expect minutes(line(0, 0, 2, 2), 10, 10, dot(5, 5)) == (30, 50)
  expect minutes(line(0, 0, 2, 2), 10, 10, line(5, 5, 7, 7)) == (30, 70)
  expect minutes(line(0, 0, 2, 2), 10, 10, line(5, 6, 7, 8)) is none
}

test "an edge crosses the middle of a long line, far from its ends" {
  expect minutes(line(0, 0, 2, 0), 10, 0, line(-5, -100, 15, 100)) == (30, 50)
}

test "an edge that stands still touches always or never" {
  expect minutes(line(0, 0, 4, 4), 0, 0, line(0, 4, 4, 0)) == (0, 100)
  expect minutes(line(0, 0, 4, 4), 0, 0, line(0, 4, 1, 3)) is none
}

test "the largest coordinates are exact" {
  (low, high) = (Int.min_value(), Int.max_value())
  diagonal = line(low, low, high, high)
  expect minutes(diagonal, 0, 0, dot(high - 1, high - 1)) == (0, 100)
  expect minutes(diagonal, 0, 0, dot(high - 1, high)) is none
  expect minutes(diagonal, 0, 3, dot(high - 1, high)) == (33, 34)
}
