// When one sliding segment touches one that's fixed.
//
// Two segments touch unless a gap shows between their shadows on one of four axes: east, north and
// the normal of each. The shadows move steadily, so each axis allows one window of time, and the
// segments touch where all four windows agree. Points, parallel lines and a storm that stands still
// need no cases of their own.
import big { Integer }
import ./plane { Offset, Point, Segment }
import ./window { Ratio, Window, is_within }

// A steady move in a straight line, from one offset to another.
pub data Slide { from: Offset, to: Offset }

pub const no_offset = Offset { x: 0, y: 0 }
const east = Offset { x: 1, y: 0 }
const north = Offset { x: 0, y: 1 }

// Returns the part of the slide in which `edge` touches `fixed`, or none if it never does.
pub fn touching(edge: Segment, slide: Slide, fixed: Segment) -> Window? {
  if not edge.bounds().swept(slide.from, slide.to).overlaps(fixed.bounds()) { return none }

  var window = try overlap_on(edge.normal(), Window.whole_leg(), edge, slide, fixed)
  window = try overlap_on(fixed.normal(), window, edge, slide, fixed)
  window = try overlap_on(east, window, edge, slide, fixed)
  overlap_on(north, window, edge, slide, fixed)
}

pub fn touches_at_rest(a: Segment, b: Segment) -> Bool {
  touching(a, Slide { from: no_offset, to: no_offset }, b) is not none
}

// Returns the part of `window` in which the two segments' shadows on `axis` overlap.
fn overlap_on(
  axis: Offset,
  take window: Window,
  edge: Segment,
  slide: Slide,
  fixed: Segment,
) -> Window? {
  (edge_low, edge_high) = shadow(axis, edge)
  (fixed_low, fixed_high) = shadow(axis, fixed)

  // The shadows overlap while the edge's has moved by at least `least` and at most `most`.
  least = fixed_low.sub(edge_high)
  most = fixed_high.sub(edge_low)
  start = project(axis, slide.from.x, slide.from.y)
  end = project(axis, slide.to.x, slide.to.y)

  arrived = try window.while_not_negative(start.sub(least), end.sub(least))
  arrived.while_not_negative(most.sub(start), most.sub(end))
}

// Returns the low and high ends of a segment's shadow on an axis.
fn shadow(axis: Offset, segment: Segment) -> (Integer, Integer) {
  from = project(axis, segment.from.x, segment.from.y)
  to = project(axis, segment.to.x, segment.to.y)
  if from.compare(to) <= 0 { (from, to) } else { (to, from) }
}

fn project(axis: Offset, x: i128, y: i128) -> Integer { product(axis.x, x).add(product(axis.y, y)) }

fn product(a: i128, b: i128) -> Integer { Integer.from_i128(a).mul(Integer.from_i128(b)) }
