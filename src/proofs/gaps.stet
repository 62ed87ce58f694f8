// Why a look at one instant of a gap between touches settles all of that gap.
part of visits

// The instant of a leg that's half a minute after `minute`.
spec fn half_past(minute: Int, leg: Span) -> Ratio {
  Ratio { numerator: 2 * (minute - leg.first) + 1, denominator: 2 * (leg.last - leg.first) }
}

spec fn is_inside_during(gap: Span, outline: Outline, leg: Leg, place: Place) -> Bool {
  opaque
  starts_inside(place, outline, leg.slide, half_past(gap.first, leg.minutes))
}

// Whether an instant is in a gap between the spans, and not on an end that it shares with one.
spec fn is_in_gap(instant: Ratio, gap: Span, spans: [Span], leg: Leg) -> Bool {
  instant.is_from_0_to_1()
    and gap.is_gap_in(spans)
    and instant.falls_in(leg.minutes, gap)
    and not shows(spans, leg, instant)
}

proof fn half_past_is_in_gap(minute: Int, gap: Span, spans: [Span], leg: Leg) {
  require gap.is_gap_in(spans), leg.minutes.holds(gap), gap.first <= minute < gap.last
  claim is_in_gap(half_past(minute, leg.minutes), gap, spans, leg)
}

proof fn a_gap_is_unbroken(
  early: Ratio,
  instant: Ratio,
  late: Ratio,
  gap: Span,
  spans: [Span],
  leg: Leg,
) {
  require is_in_gap(early, gap, spans, leg), is_in_gap(late, gap, spans, leg)
  require instant.is_from_0_to_1(), early.is_at_most(instant), instant.is_at_most(late)
  claim not shows(spans, leg, instant)

  if spans.first_where(span => instant.falls_in(leg.minutes, span)) is some(shown) {
    time_moves_forward(early, instant, leg.minutes, shown.last)
    time_moves_forward(instant, late, leg.minutes, shown.first)
  }
}

proof fn a_gap_is_all_on_one_side(
  instant: Ratio,
  gap: Span,
  touches: [Span],
  outline: Outline,
  leg: Leg,
  place: Place,
) {
  require shows_every_touch(touches, outline, leg, place)
  require leg.minutes.holds(gap), is_in_gap(instant, gap, touches, leg)
  claim is_covered(place, outline, leg.slide, instant) == is_inside_during(gap, outline, leg, place)

  a_touch_is_shown(touches, outline, leg, place, instant)
  one_point_tells(place, outline, leg.slide, instant)
  if starts_inside(place, outline, leg.slide, instant)
      != is_inside_during(gap, outline, leg, place) {
    sample = half_past(gap.first, leg.minutes)
    half_past_is_in_gap(gap.first, gap, touches, leg)
    (early, late) = if instant.is_at_most(sample) { (instant, sample) } else { (sample, instant) }
    no_way_in_or_out_without_a_touch(place, outline, leg.slide, early, late)
    prove every touch: Ratio {
      if touch.is_from_0_to_1() and early.is_at_most(touch) and touch.is_at_most(late) {
        not is_touched(place, outline, leg.slide, touch)
      }
    } by {
      a_gap_is_unbroken(early, touch, late, gap, touches, leg)
    }
  }
}

proof fn an_untouched_leg_is_all_on_one_side(outline: Outline, leg: Leg, place: Place) {
  require shows_every_touch([], outline, leg, place)

  spec is_inside = is_inside_during(leg.minutes, outline, leg, place)
  claim is_covered(place, outline, leg.slide, Ratio.zero()) == is_inside
  claim is_covered(place, outline, leg.slide, Ratio.one()) == is_inside
  claim if is_inside {
    shows_all_cover([leg.minutes], outline, leg, place)
      and is_needed(leg.minutes, outline, leg, place)
  } else {
    shows_all_cover([], outline, leg, place)
  }

  prove every instant: Ratio {
    if instant.is_from_0_to_1() {
      instant.falls_in(leg.minutes, leg.minutes)
        and is_covered(place, outline, leg.slide, instant) == is_inside
    }
  } by {
    a_gap_is_all_on_one_side(instant, leg.minutes, [], outline, leg, place)
  }

  if is_inside { a_gap_inside_is_needed(leg.minutes, [], outline, leg, place) }
}

proof fn cover_carries_over(forecast: Forecast, at: Int, place: Place) {
  require 0 <= at < forecast.leg_count()
  claim if at > 0 {
    is_covered(place, forecast.outline, forecast.leg(at - 1).slide, Ratio.one())
      == is_covered(place, forecast.outline, forecast.leg(at).slide, Ratio.zero())
  }

  if at > 0 {
    (before, after) = (forecast.leg(at - 1).slide, forecast.leg(at).slide)
    only_position_matters(
      place,
      forecast.outline,
      after.from,
      before,
      Ratio.one(),
      after,
      Ratio.zero(),
    )
  }
}

// The minute of the leg that an instant is in.
spec fn minute_of(instant: Ratio, leg: Leg) -> Int {
  require instant.is_from_0_to_1()

  spec time = instant.between(leg.minutes.first, leg.minutes.last)
  claim leg.minutes.first <= result < leg.minutes.last
  claim result * instant.denominator <= time <= (result + 1) * instant.denominator

  min(
    instant.between(leg.minutes.first, leg.minutes.last).floor_div(instant.denominator),
    leg.minutes.last - 1,
  )
}

proof fn a_minute_shows_its_instants(spans: [Span], leg: Leg, instant: Ratio) {
  require instant.is_from_0_to_1()
  claim if covers_minute(spans, minute_of(instant, leg)) { shows(spans, leg, instant) }
}

proof fn touches_and_gaps_show_all_cover(
  touches: [Span],
  between: [Span],
  inside: [Span],
  outline: Outline,
  leg: Leg,
  place: Place,
) {
  require shows_every_touch(touches, outline, leg, place)
  require every minute in leg.minutes.first..leg.minutes.last {
    covers_minute(touches, minute) or covers_minute(between, minute)
  }

  require every gap in between { gap.is_gap_in(touches) and leg.minutes.holds(gap) }
  require every gap in between {
    if is_inside_during(gap, outline, leg, place) { inside.has(gap) }
  }

  claim shows_all_cover(touches + inside, outline, leg, place)

  prove every instant: Ratio {
    if instant.is_from_0_to_1()
        and is_covered(place, outline, leg.slide, instant)
        and not shows(touches, leg, instant) {
      shows(inside, leg, instant)
    }
  } by {
    a_minute_shows_its_instants(touches, leg, instant)
    if between.first_where(gap => instant.falls_in(leg.minutes, gap)) is some(found) {
      a_gap_is_all_on_one_side(instant, found, touches, outline, leg, place)
    }
  }
}
