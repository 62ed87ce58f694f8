// Quick tests that rule out a touch, so that few pairs are left for exact arithmetic. They only
// affect speed. For each place and leg, src/visits.stet applies them in this order:
//
// 1. `is_in_reach` skips the leg if the storm comes nowhere near the place.
// 2. `segments_in_reach` drops the place's far segments. Otherwise a stretch's bounds could take in
//    a storm that none of its segments is near, as for the long roads in test/diagonal.sh.
// 3. `stretches` groups the segments that are left, as it has the outline's edges.
// 4. `edges_near` finds the edges for each of those stretches. It tries `slides_clear` on each
//    stretch of the outline, and then on each edge that's left. The round storm in
//    test/slow_storm.sh needs the stretches, on every map.
// 5. `may_touch` takes one of those edges and one segment. It tries `slides_clear` on the pair, and
//    then `surely_misses_line` with the line of each. The highways and the diamond in
//    test/slow_storm.sh need those lines.
//
// `slides_clear` itself tries `is_in_reach`, and then `surely_misses_line` with the slide's line,
// which the long legs in test/diagonal.sh need. No script depends on step 1, or on trying
// `slides_clear` for single edges in both 4 and 5.
part proofs/rejections

import ./contact { Meeting, Slide, stays_between }
import ./plane { Bounds, Segment, bounds_around }
import ./window { Ratio }

// Whether a storm that's drawn within `drawn` comes near `bounds` during the slide.
pub inline fn is_in_reach(drawn: Bounds, slide: Slide, bounds: Bounds) -> Bool {
  drawn.swept(slide.from, slide.to).overlaps(bounds)
}

// Returns those of a place's segments that the storm comes near.
pub fn segments_in_reach(drawn: Bounds, slide: Slide, segments: [Segment]) -> List<Segment> {
  segments.filter(segment => is_in_reach(drawn, slide, segment.bounds()))
}

// A run of a road's or an outline's segments, which one look at its bounds can rule out.
pub type Stretch { pub readonly segments: List<Segment>, pub readonly bounds: Bounds }
  claim every segment in @segments { @bounds.holds(segment.bounds()) }

const segments_per_stretch = 32  // This only affects speed.

// Whether the stretches have all of the segments, and no others.
pub spec fn are_cut_from(cut: [Stretch], segments: [Segment]) -> Bool {
  (every segment in segments {
    any stretch in cut { stretch.segments.has(segment) }
  })
    and every stretch in cut {
      stretch.segments.size > 0 and every segment in stretch.segments { segments.has(segment) }
    }
}

pub inline fn stretches(segments: [Segment]) -> List<Stretch> {
  claim are_cut_from(result, segments)

  var found = List<Stretch>(), start = 0
  while start < segments.size {
    end = min(start + segments_per_stretch, segments.size)
    found.push(Stretch {
      segments: segments[start..end],
      bounds: bounds_around(segments[start..end]),
    })

    start = end
  }

  found
}

// Whether the edge never touches a segment that's within `bounds`.
pub spec fn stays_clear(edge: Segment, slide: Slide, bounds: Bounds) -> Bool {
  every fixed: Segment {
    every meeting: Meeting {
      not (bounds.holds(fixed.bounds()) and meeting.happens(edge, slide, fixed))
    }
  }
}

// Returns the edges of an outline's stretches that may touch anything within `bounds`.
pub fn edges_near(outline: [Stretch], slide: Slide, bounds: Bounds) -> List<Segment> {
  claim every edge in result {
    any stretch in outline { stretch.segments.has(edge) }
  }

  claim every stretch in outline {
    every edge in stretch.segments { result.has(edge) or stays_clear(edge, slide, bounds) }
  }

  var near = List<Segment>()
  for stretch in outline {
    if slides_clear(stretch.bounds, slide, bounds) { continue }
    for edge in stretch.segments {
      if not slides_clear(edge.bounds(), slide, bounds) { near.push(edge) }
    }
  }

  near
}

// Whether nothing within `moving` can slide onto anything within `fixed`.
inline fn slides_clear(moving: Bounds, slide: Slide, fixed: Bounds) -> Bool {
  claim every edge: Segment {
    if moving.holds(edge.bounds()) and result { stays_clear(edge, slide, fixed) }
  } by {
    prove every instant: Ratio {
      if instant.is_from_0_to_1() { not bounds_meet_at(instant, moving, slide, fixed) }
    } by {
      // At any instant, the slide is between its two ends, both east and north.
      stays_between(instant, slide.from.x, slide.to.x)
      stays_between(instant, slide.from.y, slide.to.y)
    }

    far_edges_stay_clear(edge, moving, slide, fixed)
  }

  if not is_in_reach(moving, slide, fixed) { return true }

  // The bounds of a diagonal sweep take in much ground on each side that it never passes over.
  surely_misses_line(moving.offsets_onto(fixed), Line.of_slide(slide))
}

// Whether two segments may touch. A long, slanting one has wide bounds, so its line is tried too.
pub inline fn may_touch(edge: Segment, slide: Slide, fixed: Segment) -> Bool {
  claim every meeting: Meeting {
    if meeting.happens(edge, slide, fixed) { result }
  } by {
    meeting_is_on_both_lines(meeting, edge, slide, fixed)
  }

  if slides_clear(edge.bounds(), slide, fixed.bounds()) { return false }

  // Seen from the storm, it's the fixed segment that moves, the opposite way.
  edge_sweep = edge.bounds().swept(slide.from, slide.to)
  fixed_sweep = fixed.bounds().swept(slide.from.reversed(), slide.to.reversed())
  not surely_misses_line(edge_sweep, Line.of_segment(fixed))
    and not surely_misses_line(fixed_sweep, Line.of_segment(edge))
}

// An endless line through `x, y`, which goes `rise` to the north for each `run` to the east.
data Line { x: i128, y: i128, run: i128, rise: i128 }

fn Line.of_segment(segment: Segment) -> Line {
  step = segment.from.offset_to(segment.to)
  Line { x: segment.from.x, y: segment.from.y, run: step.x, rise: step.y }
}

fn Line.of_slide(slide: Slide) -> Line {
  (from, to) = (slide.from, slide.to)
  Line { x: from.x, y: from.y, run: to.x - from.x, rise: to.y - from.y }
}

// Whether `bounds` lie wholly to one side of the line. If the numbers are too large to tell
// quickly, it says no, which leaves the question to exact arithmetic.
fn surely_misses_line(bounds: Bounds, line: Line) -> Bool {
  claim every along: Ratio {
    if result { not holds_point(bounds, along, line) }
  } by {
    a_point_is_on_its_line(bounds, along, line)
  }

  // Measured from `x, y`, a point is on the line if its x times the rise is its y times the run.
  (low_x, high_x) = scaled(bounds.left - line.x, bounds.right - line.x, line.rise) else return false
  (low_y, high_y) = scaled(bounds.bottom - line.y, bounds.top - line.y, line.run) else return false
  high_x < low_y or high_y < low_x
}

// Returns both ends of a range times `factor`, lowest first, or none if they don't fit.
fn scaled(low: i128, high: i128, factor: i128) -> (i128, i128)? {
  (a, b) = (try low.checked_mul(factor), try high.checked_mul(factor))
  (min(a, b), max(a, b))
}
