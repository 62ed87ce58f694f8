// Why no visit is longer than rounding needs.
part of visits

// Whether there's a contact near each whole minute of the span, and one between each two of them.
spec fn is_needed(span: Span, outline: Outline, leg: Leg, place: Place) -> Bool {
  (every minute in span.first..=span.last {
    has_contact_on_leg(outline, leg, place, minute - 1, minute + 1)
  })
    and every minute in span.first..span.last {
      has_contact_on_leg(outline, leg, place, minute, minute + 1)
    }
}

// The same, where all of those contacts are between one edge and one segment.
spec fn is_a_touch(span: Span, edge: Segment, leg: Leg, segment: Segment) -> Bool {
  (every minute in span.first..=span.last { has_touch(edge, leg, segment, minute - 1, minute + 1) })
    and every minute in span.first..span.last { has_touch(edge, leg, segment, minute, minute + 1) }
}

spec fn has_touch(edge: Segment, leg: Leg, segment: Segment, after: Int, before: Int) -> Bool {
  any instant: Ratio {
    instant.is_from_0_to_1()
      and instant.falls_between(leg.minutes, after, before)
      and touch_at(instant, edge, leg.slide, segment)
  }
}

spec fn is_close_around(span: Span, window: Window, leg: Leg) -> Bool {
  (opens, closes) = (window.opens.ratio(), window.closes.ratio())
  leg.minutes.holds(span)
    and opens.between(leg.minutes.first, leg.minutes.last) < (span.first + 1) * opens.denominator
    and closes.between(leg.minutes.first, leg.minutes.last) > (span.last - 1) * closes.denominator
}

// An instant of the window that's between two minutes: one of its ends, or else a half minute.
spec fn instant_between(window: Window, span: Span, leg: Leg, after: Int, before: Int) -> Ratio {
  require is_close_around(span, window, leg), after < before, span.first < before, after < span.last
  claim result.is_from_0_to_1() and window.holds(result)
  claim result.falls_between(leg.minutes, after, before)

  (opens, closes) = (window.opens.ratio(), window.closes.ratio())
  prove opens.between(leg.minutes.first, leg.minutes.last) < before * opens.denominator
  prove closes.between(leg.minutes.first, leg.minutes.last) > after * closes.denominator
  if opens.falls_between(leg.minutes, after, before) { return opens }
  if closes.falls_between(leg.minutes, after, before) { return closes }

  prove leg.minutes.first <= after and before <= leg.minutes.last
  middle = half_past(after, leg.minutes)
  prove middle.falls_between(leg.minutes, after, before)
  proof earlier_time_comes_first(opens, middle, leg, after)
  proof earlier_time_comes_first(middle, closes, leg, before)
  middle
}

proof fn earlier_time_comes_first(early: Ratio, late: Ratio, leg: Leg, minute: Int) {
  spec until = minute * early.denominator - early.between(leg.minutes.first, leg.minutes.last)
  spec since = late.between(leg.minutes.first, leg.minutes.last) - minute * late.denominator

  require early.is_from_0_to_1(), late.is_from_0_to_1(), until >= 0, since >= 0, until + since > 0

  claim early.is_at_most(late)

  if late.is_at_most(early) { time_moves_forward(late, early, leg.minutes, minute) }
}

proof fn a_rounded_window_is_a_touch(
  span: Span,
  window: Window,
  edge: Segment,
  leg: Leg,
  segment: Segment,
) {
  require is_close_around(span, window, leg)
  require every instant: Ratio {
    if instant.is_from_0_to_1() and window.holds(instant) {
      touch_at(instant, edge, leg.slide, segment)
    }
  }

  claim is_a_touch(span, edge, leg, segment)

  prove every minute in span.first..=span.last {
    has_touch(edge, leg, segment, minute - 1, minute + 1)
  } by {
    prove touch_at(
      instant_between(window, span, leg, minute - 1, minute + 1),
      edge,
      leg.slide,
      segment,
    )
  }

  prove every minute in span.first..span.last {
    has_touch(edge, leg, segment, minute, minute + 1)
  } by {
    prove touch_at(instant_between(window, span, leg, minute, minute + 1), edge, leg.slide, segment)
  }
}

proof fn a_touch_is_a_contact(
  edge: Segment,
  segment: Segment,
  outline: Outline,
  leg: Leg,
  place: Place,
  after: Int,
  before: Int,
) {
  about has_touch(edge, leg, segment, after, before),
    has_contact_on_leg(outline, leg, place, after, before)
  claim if outline.edges.has(edge)
      and place.segments.has(segment)
      and has_touch(edge, leg, segment, after, before) {
    has_contact_on_leg(outline, leg, place, after, before)
  }
}

proof fn a_touch_is_needed(span: Span, outline: Outline, leg: Leg, place: Place) {
  require any segment in place.segments {
    any edge in outline.edges { is_a_touch(span, edge, leg, segment) }
  }

  claim is_needed(span, outline, leg, place)
}

proof fn a_gap_inside_is_needed(
  gap: Span,
  touches: [Span],
  outline: Outline,
  leg: Leg,
  place: Place,
) {
  require shows_every_touch(touches, outline, leg, place)
  require leg.minutes.holds(gap), gap.is_gap_in(touches), is_inside_during(gap, outline, leg, place)
  claim is_needed(gap, outline, leg, place)

  prove every minute in gap.first..gap.last {
    has_contact_on_leg(outline, leg, place, minute, minute + 1)
  } by {
    a_gap_is_all_on_one_side(half_past(minute, leg.minutes), gap, touches, outline, leg, place)
  }
}
