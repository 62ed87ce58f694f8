// Why the marks on the first arrival and the last clearing are right.
part of visits

proof fn a_standing_storm_is_shown(spans: [Span], outline: Outline, leg: Leg, place: Place) {
  require leg.slide.from == leg.slide.to, shows_all_cover(spans, outline, leg, place)
  require every span in spans { is_needed(span, outline, leg, place) }
  claim is_covered(place, outline, leg.slide, Ratio.zero()) == (spans.size > 0)

  prove every instant: Ratio {
    if instant.is_from_0_to_1() {
      is_covered(place, outline, leg.slide, instant)
        == is_covered(place, outline, leg.slide, Ratio.zero())
    }
  } by {
    only_position_matters(
      place,
      outline,
      leg.slide.from,
      leg.slide,
      instant,
      leg.slide,
      Ratio.zero(),
    )
  }

  if spans.size > 0 {
    prove has_contact_on_leg(outline, leg, place, spans[0].first - 1, spans[0].first + 1)
  }
}

proof fn cover_at_an_end_is_shown(spans: [Span], forecast: Forecast, place: Place) {
  spec first = forecast.leg(0)
  spec last = forecast.leg(forecast.leg_count() - 1)
  spec at_start = Slide { from: first.slide.from, to: first.slide.from }
  spec at_end = Slide { from: last.slide.to, to: last.slide.to }

  require every at in 0..forecast.leg_count() {
    shows_all_cover(spans, forecast.outline, forecast.leg(at), place)
  }

  require are_apart(spans), every span in spans { forecast.minutes().holds(span) }

  claim is_covered_at_start(forecast, place)
    == is_covered(place, forecast.outline, at_start, Ratio.zero())
  claim is_covered_at_end(forecast, place)
    == is_covered(place, forecast.outline, at_end, Ratio.zero())
  claim if is_covered_at_start(forecast, place) {
    spans.size > 0 and spans[0].first == forecast.minutes().first
  }

  claim if is_covered_at_end(forecast, place) {
    spans.size > 0 and spans[spans.size - 1].last == forecast.minutes().last
  }

  outline = forecast.outline
  only_position_matters(
    place,
    outline,
    at_start.from,
    first.slide,
    Ratio.zero(),
    at_start,
    Ratio.zero(),
  )
  only_position_matters(place, outline, at_end.from, last.slide, Ratio.one(), at_end, Ratio.zero())
  prove if is_covered_at_start(forecast, place) { shows(spans, first, Ratio.zero()) }
  prove if is_covered_at_end(forecast, place) { shows(spans, last, Ratio.one()) }
}

// A contact just after the start would have rounded the clearing up, so it's at the start itself.
proof fn an_instant_at_the_start_is_cover(spans: [Span], forecast: Forecast, place: Place) {
  spec start = forecast.minutes().first

  require every at in 0..forecast.leg_count() {
    shows_all_cover(spans, forecast.outline, forecast.leg(at), place)
  }

  require are_apart(spans), every span in spans { forecast.minutes().holds(span) }
  require every span in spans { has_contact(forecast, place, span.last - 1, span.last + 1) }

  claim every span in spans { span.last > start or is_covered_at_start(forecast, place) }

  if any span in spans { span.last == start } {
    an_instant_at_a_leg_start_is_cover(spans, forecast.outline, forecast.leg(0), place)
  }
}

proof fn an_instant_at_a_leg_start_is_cover(
  spans: [Span],
  outline: Outline,
  leg: Leg,
  place: Place,
) {
  spec start = leg.minutes.first

  require shows_all_cover(spans, outline, leg, place)
  require every span in spans { span.last == start or span.first > start }
  require has_contact_on_leg(outline, leg, place, start - 1, start + 1)

  claim is_covered(place, outline, leg.slide, Ratio.zero())

  prove every instant: Ratio {
    if instant.is_from_0_to_1()
        and instant.falls_between(leg.minutes, start - 1, start + 1)
        and shows(spans, leg, instant) {
      is_covered(place, outline, leg.slide, instant)
        == is_covered(place, outline, leg.slide, Ratio.zero())
    }
  } by {
    only_position_matters(
      place,
      outline,
      leg.slide.from,
      leg.slide,
      instant,
      leg.slide,
      Ratio.zero(),
    )
  }
}
