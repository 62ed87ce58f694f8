// When one sliding segment touches one that's fixed.
//
// Two segments touch unless a gap shows between their shadows on one of four axes: east, north and
// the normal of each. The shadows move steadily, so each axis allows one window of time, and the
// segments touch where all four windows agree. Points, parallel lines and a storm that stands still
// need no cases of their own.
part proofs/contact, proofs/shared_point

import big { Integer }
import ./plane { Offset, Point, Segment }
import ./window { Ratio, Window, is_within }

// A steady move in a straight line, from one offset to another.
pub data Slide { from: Offset, to: Offset }

pub const no_offset = Offset { x: 0, y: 0 }
const east = Offset { x: 1, y: 0 }
const north = Offset { x: 0, y: 1 }

// An instant of a slide, a point on the sliding edge and a point on the fixed segment. Each is a
// fraction of the way along, and they have `scale` as their common denominator.
pub spec data Meeting { scale: Int, time: Int, along_edge: Int, along_fixed: Int }

pub spec fn Meeting.fraction(self, numerator: Int) -> Ratio {
  Ratio { numerator, denominator: @scale }
}

pub spec fn Meeting.instant(self) -> Ratio { @fraction(@time) }

// What it means to touch: at that instant, the two points are the same point.
pub spec fn Meeting.happens(self, edge: Segment, slide: Slide, fixed: Segment) -> Bool {
  (on_edge, on_fixed) = (@fraction(@along_edge), @fraction(@along_fixed))
  @instant().is_from_0_to_1()
    and on_edge.is_from_0_to_1()
    and on_fixed.is_from_0_to_1()
    and on_edge.between(edge.from.x, edge.to.x) + @instant().between(slide.from.x, slide.to.x)
      == on_fixed.between(fixed.from.x, fixed.to.x)
    and on_edge.between(edge.from.y, edge.to.y) + @instant().between(slide.from.y, slide.to.y)
      == on_fixed.between(fixed.from.y, fixed.to.y)
}

pub spec fn touch_at(instant: Ratio, edge: Segment, slide: Slide, fixed: Segment) -> Bool {
  any meeting: Meeting {
    meeting.happens(edge, slide, fixed)
      and meeting.time * instant.denominator == instant.numerator * meeting.scale
  }
}

// Returns the part of the slide in which `edge` touches `fixed`, or none if it never does.
pub fn touching(edge: Segment, slide: Slide, fixed: Segment) -> Window? {
  // No touch is missed.
  claim every meeting: Meeting {
    if meeting.happens(edge, slide, fixed) { is_within(meeting.instant(), result) }
  } by {
    meeting_leaves_no_gap(meeting, edge, slide, fixed)
  }

  // No touch is made up.
  claim every instant: Ratio {
    if instant.is_from_0_to_1() and is_within(instant, result) {
      touch_at(instant, edge, slide, fixed)
    }
  } by {
    no_gap_means_touch(instant, edge, slide, fixed)
  }

  overlap_on_every_axis(edge, slide, fixed)
}

fn overlap_on_every_axis(edge: Segment, slide: Slide, fixed: Segment) -> Window? {
  claim every instant: Ratio {
    if instant.is_from_0_to_1() {
      is_within(instant, result) == shows_no_gap(instant, edge, slide, fixed)
    }
  }

  var window = try overlap_on(edge.normal(), Window.whole_leg(), edge, slide, fixed)
  window = try overlap_on(fixed.normal(), window, edge, slide, fixed)
  window = try overlap_on(east, window, edge, slide, fixed)
  overlap_on(north, window, edge, slide, fixed)
}

// Returns the part of `window` in which the two segments' shadows on `axis` overlap.
fn overlap_on(
  axis: Offset,
  take window: Window,
  edge: Segment,
  slide: Slide,
  fixed: Segment,
) -> Window? {
  claim every instant: Ratio {
    if instant.is_from_0_to_1() {
      is_within(instant, result)
        == ((old window).holds(instant) and shadows_overlap(axis, instant, edge, slide, fixed))
    }
  }

  (edge_low, edge_high) = shadow(axis, edge)
  (fixed_low, fixed_high) = shadow(axis, fixed)

  // The shadows overlap while the edge's has moved by at least `least` and at most `most`.
  least = fixed_low.sub(edge_high)
  most = fixed_high.sub(edge_low)
  start = project(axis, slide.from.x, slide.from.y)
  end = project(axis, slide.to.x, slide.to.y)

  window.while_between(start, end, least, most)
}

// Returns the low and high ends of a segment's shadow on an axis.
fn shadow(axis: Offset, segment: Segment) -> (Integer, Integer) {
  claim result.0.value() == lowest(axis, segment) and result.1.value() == highest(axis, segment)

  from = project(axis, segment.from.x, segment.from.y)
  to = project(axis, segment.to.x, segment.to.y)
  if from.compare(to) <= 0 { (from, to) } else { (to, from) }
}

fn project(axis: Offset, x: i128, y: i128) -> Integer {
  claim result.value() == along(axis, x, y)

  product(axis.x, x).add(product(axis.y, y))
}

fn product(a: i128, b: i128) -> Integer { Integer.from_i128(a).mul(Integer.from_i128(b)) }
