import random
import ./model { is_simple }
import ./scenes { random_point }
import ./plane { Offset }

fn outline_of(corners: [(Int, Int)]) -> Outline { Outline(corners.map(((x, y)) => Point { x, y })) }

test "repeated corners are skipped, and corners on a straight side are kept" {
  expect outline_of([(0, 0), (4, 0), (4, 0), (0, 4), (0, 0)]).edges.size == 3
  expect outline_of([(0, 0), (2, 0), (4, 0), (0, 4)]).edges.size == 4
}

test "an outline needs three corners" {
  expect outline_of([]) fails :too_few_corners
  expect outline_of([(0, 0), (1, 1), (1, 1), (0, 0)]) fails :too_few_corners
}

test "an outline can't cross itself, pinch shut, double back or be flat" {
  expect outline_of([(0, 0), (4, 4), (4, 0), (0, 4)]) fails :touches_itself(_, _)
  expect outline_of([(0, 0), (4, 0), (4, 4), (2, 0), (0, 4)]) fails :touches_itself(_, _)
  expect outline_of([(0, 0), (6, 0), (4, 0), (0, 4)]) fails :touches_itself(_, _)
  expect outline_of([(0, 0), (1, 1), (2, 2)]) fails :touches_itself(_, _)
}

test "a point in a notch is outside, even level with a corner" {
  notched = outline_of([(0, 0), (8, 0), (8, 6), (4, 2), (0, 6)])
  still = Slide { from: no_offset, to: no_offset }
  inside = [
    (1, 2),
    (7, 2),
    (4, 1),
    (1, 4),
    (7, 4),
    (4, 3),
    (-1, 2),
    (-1, 6),
    (4, 6),
    (9, 0),
  ].filter(((x, y)) => notched.surrounds(Point { x, y }, still, Fraction(0, 1)))
  expect inside == [(1, 2), (7, 2), (4, 1), (1, 4), (7, 4)]
}

test "a point is placed exactly between whole-number positions" {
  wedge = outline_of([(0, 0), (1, 0), (0, 2)])
  slide = Slide { from: no_offset, to: Offset { x: 1, y: 0 } }
  expect not wedge.surrounds(Point { x: 1, y: 1 }, slide, Fraction(499, 1000))
  expect wedge.surrounds(Point { x: 1, y: 1 }, slide, Fraction(501, 1000))
}

test "an outline is refused just when the model says that it isn't simple" (seed: u64) {
  var rng = random.new(seed)
  for _ in 0..20 {
    var corners = List.filled_by(3 + rng.below(4), _ => random_point(edit rng, 2))
    corners.dedup()
    if corners.first() == corners.last() { _ = corners.pop() }
    is_accepted = (outline_of(corners).edges.size == corners.size) catch _ { false }
    expect (corners, is_accepted) == (corners, is_simple(corners))
  }
}
