// Quick tests that rule out a touch, so that few pairs are left for exact arithmetic.
part proofs/rejections

import ./contact { Meeting, Slide, stays_between }
import ./plane { Bounds, Offset, Segment }
import ./window { Ratio }

// Whether the edge never touches a segment that's within `bounds`.
pub spec fn stays_clear(edge: Segment, slide: Slide, bounds: Bounds) -> Bool {
  every fixed: Segment {
    every meeting: Meeting {
      not (bounds.holds(fixed.bounds()) and meeting.happens(edge, slide, fixed))
    }
  }
}

// Whether nothing within `moving` can slide onto anything within `fixed`.
pub inline fn slides_clear(moving: Bounds, slide: Slide, fixed: Bounds) -> Bool {
  claim every edge: Segment {
    if moving.holds(edge.bounds()) and result { stays_clear(edge, slide, fixed) }
  } by {
    prove every instant: Ratio {
      if instant.is_from_0_to_1() { not bounds_meet_at(instant, moving, slide, fixed) }
    } by {
      // At any instant, the slide is between its two ends, both east and north.
      stays_between(instant, slide.from.x, slide.to.x)
      stays_between(instant, slide.from.y, slide.to.y)
    }

    far_edges_stay_clear(edge, moving, slide, fixed)
  }

  if not moving.swept(slide.from, slide.to).overlaps(fixed) { return true }

  // The bounds of a diagonal sweep take in much ground on each side that it never passes over.
  surely_misses_line(moving.offsets_onto(fixed), slide.from, slide.to)
}

// The quick test for two segments. A long, slanting one has wide bounds, so its line is tried too.
pub inline fn may_touch(edge: Segment, slide: Slide, fixed: Segment) -> Bool {
  claim every meeting: Meeting {
    if meeting.happens(edge, slide, fixed) { result }
  } by {
    meeting_is_on_both_lines(meeting, edge, slide, fixed)
  }

  if slides_clear(edge.bounds(), slide, fixed.bounds()) { return false }

  // Seen from the storm, it's the fixed segment that moves, the opposite way.
  edge_sweep = edge.bounds().swept(slide.from, slide.to)
  fixed_sweep = fixed.bounds().swept(slide.from.reversed(), slide.to.reversed())
  not surely_misses_line(edge_sweep, fixed.from.offset(), fixed.to.offset())
    and not surely_misses_line(fixed_sweep, edge.from.offset(), edge.to.offset())
}

// Whether `bounds` lie wholly to one side of the line through `from` and `to`. If the numbers are
// too large to tell quickly, it says no, which leaves the question to exact arithmetic.
fn surely_misses_line(bounds: Bounds, from: Offset, to: Offset) -> Bool {
  claim every along: Ratio {
    if result { not holds_point(bounds, along, from, to) }
  } by {
    a_point_is_on_its_line(bounds, along, from, to)
  }

  // Measured from `from`, a point is on the line if its x times the rise is its y times the run.
  (low_x, high_x) =
    scaled(bounds.left - from.x, bounds.right - from.x, to.y - from.y) else return false
  (low_y, high_y) =
    scaled(bounds.bottom - from.y, bounds.top - from.y, to.x - from.x) else return false
  high_x < low_y or high_y < low_x
}

// Returns both ends of a range times `factor`, lowest first, or none if they don't fit.
fn scaled(low: i128, high: i128, factor: i128) -> (i128, i128)? {
  (a, b) = (try low.checked_mul(factor), try high.checked_mul(factor))
  (min(a, b), max(a, b))
}
