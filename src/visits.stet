// When a storm is over a place.
//
// A *touch* is when an edge of the storm shares a point with the place. A *contact* is when any of
// the place is on the storm's edge or inside it, so every touch is also a contact.
//
// The touches are solved for exactly. Between them, the place is wholly inside the storm or wholly
// outside it, so one point at one instant tells which. Each piece can be rounded as it's found,
// since pieces of one visit still meet afterward.
part proofs/visits, proofs/gaps, proofs/needed, proofs/marks

import ./contact { Meeting, Slide, meeting_overlaps_bounds, touch_at, touching }
import ./cover {
  far_places_are_outside, is_covered, is_out_of_reach, is_touched, no_way_in_or_out_without_a_touch,
  one_point_tells, only_position_matters, starts_inside,
}
import ./forecast { Forecast, Leg }
import ./outline { Outline }
import ./places { Place }
import ./plane { Bounds, Offset, Segment, bounds_around }
import ./rejections { Stretch, edges_near, is_in_reach, may_touch, segments_in_reach, stretches }
import ./spans { Span, are_apart, covers, covers_minute, gaps, merge }
import ./window { Fraction, Ratio, Window, time_moves_forward }

// A time as it's printed. It's open if the storm is over the place at that end of the track, so
// that the real arrival may be earlier, or the real clearing later.
pub data Time { minute: Int, is_open: Bool = false }

pub data Visit { arrives: Time, clears: Time } where arrives.minute <= clears.minute

pub fn Visit.span(self) -> Span { Span { first: @arrives.minute, last: @clears.minute } }

// These two say whether the storm is over a place at each end of the track, given its visits.
pub fn is_there_at_start(listed: [Visit]) -> Bool {
  listed.first() is some(visit) and visit.arrives.is_open
}

pub fn is_there_at_end(listed: [Visit]) -> Bool {
  listed.last() is some(visit) and visit.clears.is_open
}

// Whether the spans hold every instant of the leg at which `edge` and `segment` share a point.
spec fn shows_touches(spans: [Span], edge: Segment, leg: Leg, segment: Segment) -> Bool {
  every meeting: Meeting {
    if meeting.happens(edge, leg.slide, segment) {
      any span in spans { meeting.instant().falls_in(leg.minutes, span) }
    }
  }
}

spec fn shows_every_touch(spans: [Span], outline: Outline, leg: Leg, place: Place) -> Bool {
  every segment in place.segments {
    every edge in outline.edges { shows_touches(spans, edge, leg, segment) }
  }
}

spec fn shows(spans: [Span], leg: Leg, instant: Ratio) -> Bool {
  any span in spans { instant.falls_in(leg.minutes, span) }
}

// Whether the spans hold every instant of the leg at which any of the place is under the storm.
spec fn shows_all_cover(spans: [Span], outline: Outline, leg: Leg, place: Place) -> Bool {
  every instant: Ratio {
    if instant.is_from_0_to_1() and is_covered(place, outline, leg.slide, instant) {
      shows(spans, leg, instant)
    }
  }
}

// Whether the storm is over the place at some instant that's strictly between two minutes.
spec fn has_contact(forecast: Forecast, place: Place, after: Int, before: Int) -> Bool {
  any at in 0..forecast.leg_count() {
    has_contact_on_leg(forecast.outline, forecast.leg(at), place, after, before)
  }
}

spec fn has_contact_on_leg(
  outline: Outline,
  leg: Leg,
  place: Place,
  after: Int,
  before: Int,
) -> Bool {
  any instant: Ratio {
    instant.is_from_0_to_1()
      and instant.falls_between(leg.minutes, after, before)
      and is_covered(place, outline, leg.slide, instant)
  }
}

spec fn is_covered_at_start(forecast: Forecast, place: Place) -> Bool {
  is_covered(place, forecast.outline, forecast.leg(0).slide, Ratio.zero())
}

spec fn is_covered_at_end(forecast: Forecast, place: Place) -> Bool {
  is_covered(place, forecast.outline, forecast.leg(forecast.leg_count() - 1).slide, Ratio.one())
}

// What `changes` relies on, of the visits from a track that lasts for `minutes`.
pub spec fn is_timetable(listed: [Visit], minutes: Span) -> Bool {
  every visit in listed {
    // Only an arrival at the track's start is open. A visit that ends by then is the storm being
    // there at that instant.
    fits_start = if visit.arrives.is_open {
      visit.arrives.minute == minutes.first
    } else {
      visit.clears.minute > minutes.first
    }

    // No clearing is after the track's end, and only one at its end is open.
    fits_end = if visit.clears.is_open {
      visit.clears.minute == minutes.last
    } else {
      visit.clears.minute <= minutes.last
    }

    fits_start and fits_end
  }
}

// Whether each visit is known to have cleared before the next arrives.
pub spec fn are_in_order(listed: [Visit]) -> Bool {
  every at in 1..listed.size {
    not listed[at - 1].clears.is_open and listed[at - 1].clears.minute < listed[at].arrives.minute
  }
}

// Returns the storm's visits to a place, in order.
pub fn visits(forecast: Forecast, place: Place) -> List<Visit> {
  // Whenever any of the place is on the storm's edge or inside it, that instant is within a visit.
  claim every at in 0..forecast.leg_count() {
    shows_all_cover(result.map(visit => visit.span()), forecast.outline, forecast.leg(at), place)
  }

  // Each printed time is less than a minute from a real contact.
  claim every visit in result {
    has_contact(forecast, place, visit.arrives.minute - 1, visit.arrives.minute + 1)
      and has_contact(forecast, place, visit.clears.minute - 1, visit.clears.minute + 1)
  }

  // Separate visits stay separate: no visit runs through a minute in which the place stays clear.
  claim every visit in result {
    every minute in visit.arrives.minute..visit.clears.minute {
      has_contact(forecast, place, minute, minute + 1)
    }
  }

  // Visits are in order, and their printed intervals don't touch.
  claim are_apart(result.map(visit => visit.span()))

  // The timetable starts with <= just when the storm is over the place as the track starts, and
  // ends with >= just when it's still there as the track ends.
  claim is_covered_at_start(forecast, place) == (result.size > 0 and result[0].arrives.is_open)
  claim is_covered_at_end(forecast, place)
    == (result.size > 0 and result[result.size - 1].clears.is_open)

  // No time is outside the track, and only one at an end of it is marked.
  claim every visit in result { forecast.minutes().holds(visit.span()) }
  claim is_timetable(result, forecast.minutes())
  claim are_in_order(result)

  whole = forecast.minutes()
  first_offset = forecast.leg(0).slide.from
  last_offset = forecast.leg(forecast.leg_count() - 1).slide.to

  spans = contacts_on_track(forecast, place)
  proof cover_at_an_end_is_shown(spans, forecast, place)
  proof an_instant_at_the_start_is_cover(spans, forecast, place)

  // Rounding can also put a time on the track's first or last minute, so that alone doesn't tell.
  spans.map(span => Visit {
    arrives: Time {
      minute: span.first,
      is_open: span.first == whole.first and is_overhead(forecast.outline, first_offset, place),
    },
    clears: Time {
      minute: span.last,
      is_open: span.last == whole.last and is_overhead(forecast.outline, last_offset, place),
    },
  })
}

// Returns the times at which the storm is over the place, rounded outward and joined.
fn contacts_on_track(forecast: Forecast, place: Place) -> List<Span> {
  claim every at in 0..forecast.leg_count() {
    shows_all_cover(result, forecast.outline, forecast.leg(at), place)
  }

  claim every span in result {
    every minute in span.first..=span.last { has_contact(forecast, place, minute - 1, minute + 1) }
  }

  claim every span in result {
    every minute in span.first..span.last { has_contact(forecast, place, minute, minute + 1) }
  }

  claim are_apart(result)
  claim every span in result { forecast.minutes().holds(span) }

  bounds = bounds_around(place.segments)
  var found = List<Span>(), starts_covered: Bool? = none
  for at in 0..forecast.leg_count() {
    invariant every done in 0..at {
      shows_all_cover(found, forecast.outline, forecast.leg(done), place)
    }

    invariant every span in found {
      any done in 0..at { is_needed(span, forecast.outline, forecast.leg(done), place) }
    }

    invariant every span in found { forecast.minutes().holds(span) }
    invariant if starts_covered is some(known) {
      at > 0
        and known == is_covered(place, forecast.outline, forecast.leg(at - 1).slide, Ratio.one())
    }

    leg = forecast.leg(at)
    proof cover_carries_over(forecast, at, place)
    proof far_places_are_never_covered(found, forecast.outline, leg, place, bounds)
    if is_in_reach(forecast.outline.bounds, leg.slide, bounds) {
      LegContacts { spans, ends_covered } =
        contacts_on_leg(forecast.outline, leg, place, starts_covered)
      found.append(spans)
      starts_covered = ends_covered
    } else {
      starts_covered = false
    }
  }

  merge(found)
}

// `ends_covered` says whether the storm is over the place as the leg ends, if that's known.
data LegContacts { spans: List<Span>, ends_covered: Bool? }

// A place can't go in or out of the storm without a touch. So if the leg before has settled
// `starts_covered`, a leg with no touch needn't try a ray with every edge (test/slow_storm.sh).
fn contacts_on_leg(
  outline: Outline,
  leg: Leg,
  place: Place,
  starts_covered: Bool? = none,
) -> LegContacts {
  proved require if starts_covered is some(known) {
    known == is_covered(place, outline, leg.slide, Ratio.zero())
  }

  claim if result.ends_covered is some(known) {
    known == is_covered(place, outline, leg.slide, Ratio.one())
  }

  claim shows_all_cover(result.spans, outline, leg, place)
  claim every span in result.spans { is_needed(span, outline, leg, place) }
  claim every span in result.spans { leg.minutes.holds(span) }

  touches = touches_of_place(outline, leg, place)
  if not touches.is_empty() {
    return LegContacts { spans: with_gaps_inside(touches, outline, leg, place), ends_covered: none }
  }

  proof an_untouched_leg_is_all_on_one_side(outline, leg, place)
  is_inside = starts_covered else lies_inside(leg.minutes, outline, leg, place)
  LegContacts { spans: if is_inside { [leg.minutes] } else { [] }, ends_covered: is_inside }
}

fn with_gaps_inside(touches: [Span], outline: Outline, leg: Leg, place: Place) -> List<Span> {
  proved require shows_every_touch(touches, outline, leg, place) and are_apart(touches)
  proved require every span in touches { is_needed(span, outline, leg, place) }
  proved require every span in touches { leg.minutes.holds(span) }
  claim shows_all_cover(result, outline, leg, place)
  claim every span in result { is_needed(span, outline, leg, place) }
  claim every span in result { leg.minutes.holds(span) }

  between = gaps(touches, leg.minutes)
  inside = gaps_inside(between, outline, leg, place)
  proof touches_and_gaps_show_all_cover(touches, between, inside, outline, leg, place)
  prove every gap in inside { is_needed(gap, outline, leg, place) } by {
    a_gap_inside_is_needed(gap, touches, outline, leg, place)
  }

  touches + inside
}

fn gaps_inside(between: [Span], outline: Outline, leg: Leg, place: Place) -> List<Span> {
  claim every gap in result {
    between.has(gap) and is_inside_during(gap, outline, leg, place)
  }

  claim every gap in between {
    if is_inside_during(gap, outline, leg, place) { result.has(gap) }
  }

  between.filter(gap => lies_inside(gap, outline, leg, place))
}

fn lies_inside(gap: Span, outline: Outline, leg: Leg, place: Place) -> Bool {
  claim result == is_inside_during(gap, outline, leg, place)

  outline.surrounds(place.segments[0].from, leg.slide, half_a_minute_into(gap, leg.minutes))
}

// Returns the times in the leg at which the storm's edge touches the place, rounded and joined.
fn touches_of_place(outline: Outline, leg: Leg, place: Place) -> List<Span> {
  claim shows_every_touch(result, outline, leg, place)
  claim are_apart(result)
  claim every span in result { leg.minutes.holds(span) }
  claim every span in result { is_needed(span, outline, leg, place) }

  in_reach = segments_in_reach(outline.bounds, leg.slide, place.segments)
  if in_reach.is_empty() { return [] }
  touches = stretches(in_reach).flat_map(stretch => touches_of_stretch(outline, leg, stretch))
  prove every segment in in_reach {
    every edge in outline.edges { shows_touches(touches, edge, leg, segment) }
  }

  prove every span in touches { is_needed(span, outline, leg, place) } by {
    a_touch_is_needed(span, outline, leg, place)
  }

  merge(touches)
}

// Returns a span for each edge and each of the segments that touch during the leg.
fn touches_of_stretch(outline: Outline, leg: Leg, stretch: Stretch) -> List<Span> {
  claim every segment in stretch.segments {
    every edge in outline.edges { shows_touches(result, edge, leg, segment) }
  }

  claim every span in result {
    any segment in stretch.segments {
      any edge in outline.edges { is_a_touch(span, edge, leg, segment) }
    }
  }

  claim every span in result { leg.minutes.holds(span) }

  near = edges_near(outline.stretches, leg.slide, stretch.bounds)
  if near.is_empty() { return [] }
  stretch.segments.flat_map(segment => touches_of_segment(near, leg, segment))
}

// Returns a span for each of the edges that touches the segment during the leg.
fn touches_of_segment(edges: [Segment], leg: Leg, segment: Segment) -> List<Span> {
  claim every edge in edges { shows_touches(result, edge, leg, segment) }
  claim every span in result {
    any edge in edges { is_a_touch(span, edge, leg, segment) }
  }

  claim every span in result { leg.minutes.holds(span) }

  var found = List<Span>()
  for edge in edges {
    if may_touch(edge, leg.slide, segment) and touching(edge, leg.slide, segment) is some(window) {
      span = window.rounded_out(leg.minutes)
      proof a_rounded_window_is_a_touch(span, window, edge, leg, segment)
      found.push(span)
    }
  }

  found
}

// An edge may touch the place at a gap's ends, but not half a minute in.
fn half_a_minute_into(gap: Span, leg: Span) -> Fraction {
  claim result.ratio() == half_past(gap.first, leg)

  Fraction(2 * (i128(gap.first) - leg.first) + 1, 2 * (i128(leg.last) - leg.first))
}

// Whether the storm covers any of a place when it has moved by `offset`.
fn is_overhead(outline: Outline, offset: Offset, place: Place) -> Bool {
  claim result == is_covered(place, outline, Slide { from: offset, to: offset }, Ratio.zero())

  // A storm that stands there meets just the places that it covers, so this needs no geometry of
  // its own. A leg has to last a while, and any minutes would do.
  standing = Leg { minutes: Span { first: 0, last: 1 }, slide: Slide { from: offset, to: offset } }
  spans = contacts_on_leg(outline, standing, place).spans
  proof a_standing_storm_is_shown(spans, outline, standing, place)
  not spans.is_empty()
}
