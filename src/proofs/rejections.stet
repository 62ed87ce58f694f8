// Why what the quick tests rule out never touches.
part of rejections

// Whether `bounds` hold the point that's `along` the way from `from` to `to`.
spec fn holds_point(bounds: Bounds, along: Ratio, from: Offset, to: Offset) -> Bool {
  scale = along.denominator
  scale > 0
    and bounds.left * scale <= along.between(from.x, to.x) <= bounds.right * scale
    and bounds.bottom * scale <= along.between(from.y, to.y) <= bounds.top * scale
}

spec fn bounds_meet_at(instant: Ratio, moving: Bounds, slide: Slide, fixed: Bounds) -> Bool {
  (x, y) = (instant.between(slide.from.x, slide.to.x), instant.between(slide.from.y, slide.to.y))
  scale = instant.denominator
  (fixed.left - moving.right) * scale <= x <= (fixed.right - moving.left) * scale
    and (fixed.bottom - moving.top) * scale <= y <= (fixed.top - moving.bottom) * scale
}

proof fn far_edges_stay_clear(edge: Segment, moving: Bounds, slide: Slide, bounds: Bounds) {
  require moving.holds(edge.bounds())
  require every instant: Ratio {
    if instant.is_from_0_to_1() { not bounds_meet_at(instant, moving, slide, bounds) }
  }

  claim stays_clear(edge, slide, bounds)

  prove every fixed: Segment {
    every meeting: Meeting {
      if bounds.holds(fixed.bounds()) and meeting.happens(edge, slide, fixed) {
        bounds_meet_at(meeting.instant(), moving, slide, bounds)
      }
    }
  } by {
    bounds_hold_every_point(moving, edge, meeting.fraction(meeting.along_edge))
    bounds_hold_every_point(bounds, fixed, meeting.fraction(meeting.along_fixed))
  }
}

proof fn bounds_hold_every_point(bounds: Bounds, segment: Segment, fraction: Ratio) {
  require bounds.holds(segment.bounds()), fraction.is_from_0_to_1()
  claim holds_point(bounds, fraction, segment.from.offset(), segment.to.offset())
}

proof fn meeting_is_on_both_lines(meeting: Meeting, edge: Segment, slide: Slide, fixed: Segment) {
  require meeting.happens(edge, slide, fixed)

  spec on_edge = meeting.fraction(meeting.along_edge)
  spec on_fixed = meeting.fraction(meeting.along_fixed)
  spec edge_sweep = edge.bounds().swept(slide.from, slide.to)
  spec fixed_sweep = fixed.bounds().swept(slide.from.reversed(), slide.to.reversed())
  claim holds_point(edge_sweep, on_fixed, fixed.from.offset(), fixed.to.offset())
  claim holds_point(fixed_sweep, on_edge, edge.from.offset(), edge.to.offset())

  bounds_hold_every_point(edge.bounds(), edge, on_edge)
  bounds_hold_every_point(fixed.bounds(), fixed, on_fixed)
  stays_between(meeting.instant(), slide.from.x, slide.to.x)
  stays_between(meeting.instant(), slide.from.y, slide.to.y)
}

proof fn a_point_is_on_its_line(bounds: Bounds, along: Ratio, from: Offset, to: Offset) {
  spec run = to.x - from.x
  spec rise = to.y - from.y
  spec left = (bounds.left - from.x) * rise
  spec right = (bounds.right - from.x) * rise
  spec bottom = (bounds.bottom - from.y) * run
  spec top = (bounds.top - from.y) * run
  claim if holds_point(bounds, along, from, to) {
    min(left, right) <= max(bottom, top) and min(bottom, top) <= max(left, right)
  }

  if holds_point(bounds, along, from, to) {
    scaling_keeps_it_between(
      bounds.left - from.x,
      run * along.numerator,
      bounds.right - from.x,
      along.denominator,
      rise,
    )
    scaling_keeps_it_between(
      bounds.bottom - from.y,
      rise * along.numerator,
      bounds.top - from.y,
      along.denominator,
      run,
    )
  }
}

proof fn scaling_keeps_it_between(low: Int, value: Int, high: Int, scale: Int, factor: Int) {
  require scale > 0, low * scale <= value <= high * scale
  claim min(low * factor, high * factor) * scale <= value * factor
  claim value * factor <= max(low * factor, high * factor) * scale
}
