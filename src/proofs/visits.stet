// Why skipping what's far away, and merging spans, loses no touch.
part of visits

proof fn far_things_never_touch(spans: [Span], edge: Segment, leg: Leg, segment: Segment) {
  about shows_touches(spans, edge, leg, segment)
  claim if not edge.bounds().swept(leg.slide.from, leg.slide.to).overlaps(segment.bounds()) {
    shows_touches(spans, edge, leg, segment)
  }

  prove every meeting: Meeting {
    if meeting.happens(edge, leg.slide, segment) {
      edge.bounds().swept(leg.slide.from, leg.slide.to).overlaps(segment.bounds())
    }
  } by {
    meeting_overlaps_bounds(meeting, edge, leg.slide, segment)
  }
}

proof fn wider_spans_show_no_less(
  spans: [Span],
  wider: [Span],
  edge: Segment,
  leg: Leg,
  segment: Segment,
) {
  about shows_touches(spans, edge, leg, segment), shows_touches(wider, edge, leg, segment)
  claim if shows_touches(spans, edge, leg, segment)
      and every span in spans { covers(wider, span) } {
    shows_touches(wider, edge, leg, segment)
  }
}

proof fn a_touch_is_shown(spans: [Span], outline: Outline, leg: Leg, place: Place, instant: Ratio) {
  require instant.is_from_0_to_1(), shows_every_touch(spans, outline, leg, place)
  claim if is_touched(place, outline, leg.slide, instant) { shows(spans, leg, instant) }

  prove every span in spans {
    every meeting: Meeting {
      if meeting.instant().is_from_0_to_1()
          and meeting.time * instant.denominator == instant.numerator * meeting.scale
          and meeting.instant().falls_in(leg.minutes, span) {
        instant.falls_in(leg.minutes, span)
      }
    }
  } by {
    time_moves_forward(meeting.instant(), instant, leg.minutes, span.first)
    time_moves_forward(instant, meeting.instant(), leg.minutes, span.last)
  }
}

proof fn far_places_are_never_covered(
  spans: [Span],
  outline: Outline,
  leg: Leg,
  place: Place,
  bounds: Bounds,
) {
  require every segment in place.segments { bounds.holds(segment.bounds()) }

  spec is_far = is_out_of_reach(bounds, outline.bounds, leg.slide)
  claim if is_far { shows_all_cover(spans, outline, leg, place) }
  claim if is_far { not is_covered(place, outline, leg.slide, Ratio.one()) }

  if is_far {
    prove every instant: Ratio {
      if instant.is_from_0_to_1() { not is_covered(place, outline, leg.slide, instant) }
    } by {
      a_touch_is_shown([], outline, leg, place, instant)
      far_places_are_outside(place, bounds, outline, leg.slide, instant)
      one_point_tells(place, outline, leg.slide, instant)
    }
  }
}

proof fn wider_spans_show_no_less_cover(
  spans: [Span],
  wider: [Span],
  outline: Outline,
  leg: Leg,
  place: Place,
) {
  about shows_all_cover(spans, outline, leg, place), shows_all_cover(wider, outline, leg, place)
  claim if shows_all_cover(spans, outline, leg, place)
      and every span in spans { covers(wider, span) } {
    shows_all_cover(wider, outline, leg, place)
  }
}
