// Why what the quick tests rule out never touches.
part of rejections

// Whether `bounds` hold the point of a line that's `along` of its run and rise from its `x, y`.
spec fn holds_point(bounds: Bounds, along: Ratio, line: Line) -> Bool {
  scale = along.denominator
  scale > 0
    and bounds.left * scale <= along.between(line.x, line.x + line.run) <= bounds.right * scale
    and bounds.bottom * scale <= along.between(line.y, line.y + line.rise) <= bounds.top * scale
}

spec fn bounds_meet_at(instant: Ratio, moving: Bounds, slide: Slide, fixed: Bounds) -> Bool {
  (x, y) = (instant.between(slide.from.x, slide.to.x), instant.between(slide.from.y, slide.to.y))
  scale = instant.denominator
  (fixed.left - moving.right) * scale <= x <= (fixed.right - moving.left) * scale
    and (fixed.bottom - moving.top) * scale <= y <= (fixed.top - moving.bottom) * scale
}

proof fn far_edges_stay_clear(edge: Segment, moving: Bounds, slide: Slide, bounds: Bounds) {
  require moving.holds(edge.bounds())
  require every instant: Ratio {
    if instant.is_from_0_to_1() { not bounds_meet_at(instant, moving, slide, bounds) }
  }

  claim stays_clear(edge, slide, bounds)

  prove every fixed: Segment {
    every meeting: Meeting {
      if bounds.holds(fixed.bounds()) and meeting.happens(edge, slide, fixed) {
        bounds_meet_at(meeting.instant(), moving, slide, bounds)
      }
    }
  } by {
    bounds_hold_every_point(moving, edge, meeting.fraction(meeting.along_edge))
    bounds_hold_every_point(bounds, fixed, meeting.fraction(meeting.along_fixed))
  }
}

proof fn bounds_hold_every_point(bounds: Bounds, segment: Segment, fraction: Ratio) {
  require bounds.holds(segment.bounds()), fraction.is_from_0_to_1()
  claim holds_point(bounds, fraction, Line.of_segment(segment))
}

proof fn meeting_is_on_both_lines(meeting: Meeting, edge: Segment, slide: Slide, fixed: Segment) {
  require meeting.happens(edge, slide, fixed)

  spec on_edge = meeting.fraction(meeting.along_edge)
  spec on_fixed = meeting.fraction(meeting.along_fixed)
  spec edge_sweep = edge.bounds().swept(slide.from, slide.to)
  spec fixed_sweep = fixed.bounds().swept(slide.from.reversed(), slide.to.reversed())
  claim holds_point(edge_sweep, on_fixed, Line.of_segment(fixed))
  claim holds_point(fixed_sweep, on_edge, Line.of_segment(edge))

  bounds_hold_every_point(edge.bounds(), edge, on_edge)
  bounds_hold_every_point(fixed.bounds(), fixed, on_fixed)
  stays_between(meeting.instant(), slide.from.x, slide.to.x)
  stays_between(meeting.instant(), slide.from.y, slide.to.y)
}

proof fn a_point_is_on_its_line(bounds: Bounds, along: Ratio, line: Line) {
  spec left = (bounds.left - line.x) * line.rise
  spec right = (bounds.right - line.x) * line.rise
  spec bottom = (bounds.bottom - line.y) * line.run
  spec top = (bounds.top - line.y) * line.run
  claim if holds_point(bounds, along, line) {
    min(left, right) <= max(bottom, top) and min(bottom, top) <= max(left, right)
  }

  if holds_point(bounds, along, line) {
    scaling_keeps_it_between(
      bounds.left - line.x,
      line.run * along.numerator,
      bounds.right - line.x,
      along.denominator,
      line.rise,
    )
    scaling_keeps_it_between(
      bounds.bottom - line.y,
      line.rise * along.numerator,
      bounds.top - line.y,
      along.denominator,
      line.run,
    )
  }
}

proof fn scaling_keeps_it_between(low: Int, value: Int, high: Int, scale: Int, factor: Int) {
  require scale > 0, low * scale <= value <= high * scale
  claim min(low * factor, high * factor) * scale <= value * factor
  claim value * factor <= max(low * factor, high * factor) * scale
}
