// Why a storm that stands still at one end of a leg covers what the moving one does there.
part of cover

spec fn has_moved_by(offset: Offset, slide: Slide, instant: Ratio) -> Bool {
  instant.is_from_0_to_1()
    and instant.between(slide.from.x, slide.to.x) == offset.x * instant.denominator
    and instant.between(slide.from.y, slide.to.y) == offset.y * instant.denominator
}

// A storm covers the same places wherever it has moved by `offset`, however it came there.
pub proof fn only_position_matters(
  place: Place,
  outline: Outline,
  offset: Offset,
  slide: Slide,
  instant: Ratio,
  other: Slide,
  then: Ratio,
) {
  require has_moved_by(offset, slide, instant), has_moved_by(offset, other, then)
  claim is_covered(place, outline, slide, instant) == is_covered(place, outline, other, then)

  one_point_tells(place, outline, slide, instant)
  one_point_tells(place, outline, other, then)
  prove every segment in place.segments {
    every edge in outline.edges {
      touch_at(instant, edge, slide, segment) == touch_at(then, edge, other, segment)
    }
  } by {
    a_touch_carries_over(edge, segment, offset, slide, instant, other, then)
    a_touch_carries_over(edge, segment, offset, other, then, slide, instant)
  }

  point = place.segments[0].from
  spot = Spot { x: point.x - offset.x, y: point.y - offset.y, scale: 1 }
  scale_is_ignored(outline.edges, spot, instant.denominator, Spot.under(point, slide, instant))
  scale_is_ignored(outline.edges, spot, then.denominator, Spot.under(point, other, then))
}

proof fn a_touch_carries_over(
  edge: Segment,
  segment: Segment,
  offset: Offset,
  slide: Slide,
  instant: Ratio,
  other: Slide,
  then: Ratio,
) {
  require has_moved_by(offset, slide, instant), has_moved_by(offset, other, then)
  claim if touch_at(instant, edge, slide, segment) { touch_at(then, edge, other, segment) }

  prove every meeting: Meeting {
    if meeting.happens(edge, slide, segment)
        and meeting.time * instant.denominator == instant.numerator * meeting.scale {
      touch_at(then, edge, other, segment)
    }
  } by {
    // The meeting is at the same instant, so the storm has moved just as far east and north.
    equal_ratios_agree(instant, meeting.instant(), slide.from.x, slide.to.x, offset.x)
    equal_ratios_agree(instant, meeting.instant(), slide.from.y, slide.to.y, offset.y)
    a_meeting_carries_over(meeting, edge, segment, offset, slide, other, then)
  }
}

proof fn equal_ratios_agree(a: Ratio, b: Ratio, start: Int, end: Int, value: Int) {
  require a.denominator > 0, b.numerator * a.denominator == a.numerator * b.denominator
  require a.between(start, end) == value * a.denominator
  claim b.between(start, end) == value * b.denominator

  prove (b.between(start, end) - value * b.denominator) * a.denominator == 0
}

proof fn a_meeting_carries_over(
  meeting: Meeting,
  edge: Segment,
  segment: Segment,
  offset: Offset,
  slide: Slide,
  other: Slide,
  then: Ratio,
) {
  require meeting.happens(edge, slide, segment)
  require has_moved_by(offset, slide, meeting.instant()), has_moved_by(offset, other, then)
  claim touch_at(then, edge, other, segment)

  carried = Meeting {
    scale: meeting.scale * then.denominator,
    time: meeting.scale * then.numerator,
    along_edge: meeting.along_edge * then.denominator,
    along_fixed: meeting.along_fixed * then.denominator,
  }

  prove carried.happens(edge, other, segment)
}
