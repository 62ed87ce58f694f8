// Why one point at one instant tells whether a place is covered, until an edge next touches it.
part of cover

// A point that moves steadily along a segment, from `start` to `end` of the way, while the slide
// goes from `early` to `late`. Seen from the storm, its path is straight.
spec data Walk { start: Ratio, end: Ratio, early: Ratio, late: Ratio }

spec fn Walk.is_valid(self) -> Bool {
  @start.is_from_0_to_1()
    and @end.is_from_0_to_1()
    and @start.denominator == @end.denominator
    and @early.is_from_0_to_1()
    and @late.is_from_0_to_1()
    and @early.denominator == @late.denominator
    and @early.numerator <= @late.numerator
}

spec fn Walk.from(self, segment: Segment, slide: Slide) -> Spot {
  Spot.along(segment, @start, slide, @early)
}

spec fn Walk.to(self, segment: Segment, slide: Slide) -> Spot {
  Spot.along(segment, @end, slide, @late)
}

spec fn Walk.sees_a_touch(self, edge: Segment, slide: Slide, segment: Segment) -> Bool {
  any meeting: Meeting {
    meeting.happens(edge, slide, segment)
      and @early.is_at_most(meeting.instant())
      and meeting.instant().is_at_most(@late)
  }
}

proof fn walk_meets_edge(
  walk: Walk,
  solution: Solution,
  edge: Segment,
  slide: Slide,
  segment: Segment,
) {
  require walk.is_valid()
  require solution.solves(edge_and_path(edge, walk.from(segment, slide), walk.to(segment, slide)))
  claim walk.sees_a_touch(edge, slide, segment)

  walked = Ratio { numerator: solution.t, denominator: solution.k }
  (length, duration) = (walk.start.denominator, walk.early.denominator)
  meeting = Meeting {
    scale: solution.k * length * duration,
    time: walked.between(walk.early.numerator, walk.late.numerator) * length,
    along_edge: solution.s * length * duration,
    along_fixed: walked.between(walk.start.numerator, walk.end.numerator) * duration,
  }

  part_way(walk.early, walk.late, walked, length, meeting.instant())
  part_way(walk.start, walk.end, walked, duration, meeting.fraction(meeting.along_fixed))
  prove meeting.fraction(meeting.along_edge).is_from_0_to_1()
  prove meeting.happens(edge, slide, segment)
}

// The fraction that's `walked` of the way from `a` to `b`, with both terms multiplied by `factor`.
proof fn part_way(a: Ratio, b: Ratio, walked: Ratio, factor: Int, found: Ratio) {
  require a.is_from_0_to_1(), b.is_from_0_to_1(), walked.is_from_0_to_1()
  require a.denominator == b.denominator, factor > 0
  require found.numerator == walked.between(a.numerator, b.numerator) * factor
  require found.denominator == walked.denominator * a.denominator * factor
  claim found.is_from_0_to_1()
  claim if a.numerator <= b.numerator { a.is_at_most(found) and found.is_at_most(b) }

  between = walked.between(a.numerator, b.numerator)
  prove between <= max(a.numerator, b.numerator) * walked.denominator
}

proof fn walk_out_sees_a_touch(walk: Walk, outline: Outline, slide: Slide, segment: Segment) {
  spec from = walk.from(segment, slide)
  spec to = walk.to(segment, slide)

  require walk.is_valid(), from.is_inside(outline.edges) != to.is_inside(outline.edges)

  claim any edge in outline.edges { walk.sees_a_touch(edge, slide, segment) }

  way_out_meets_an_edge(outline.edges, from, to)
  if outline.edges.first_where(edge => edge_and_path(edge, from, to).has_no_gap()) is some(met) {
    walk_meets_edge(walk, edge_and_path(met, from, to).solution(), met, slide, segment)
  }
}

proof fn segment_is_all_on_one_side(
  segment: Segment,
  along: Ratio,
  outline: Outline,
  slide: Slide,
  instant: Ratio,
) {
  require along.is_from_0_to_1(), instant.is_from_0_to_1()
  require every edge in outline.edges { not touch_at(instant, edge, slide, segment) }
  claim Spot.along(segment, along, slide, instant).is_inside(outline.edges)
    == Spot.under(segment.from, slide, instant).is_inside(outline.edges)

  walk = Walk { start: Ratio { ..along, numerator: 0 }, end: along, early: instant, late: instant }
  (from, to) = (walk.from(segment, slide), walk.to(segment, slide))
  scale_is_ignored(outline.edges, Spot.under(segment.from, slide, instant), along.denominator, from)
  if from.is_inside(outline.edges) != to.is_inside(outline.edges) {
    walk_out_sees_a_touch(walk, outline, slide, segment)
  }
}

proof fn corners_are_all_on_one_side(
  place: Place,
  at: Int,
  outline: Outline,
  slide: Slide,
  instant: Ratio,
) {
  require 0 <= at < place.segments.size, instant.is_from_0_to_1()
  require not is_touched(place, outline, slide, instant)
  claim Spot.under(place.segments[at].from, slide, instant).is_inside(outline.edges)
    == starts_inside(place, outline, slide, instant)

  if at > 0 {
    (before, end) = (place.segments[at - 1], Ratio.one())
    corners_are_all_on_one_side(place, at - 1, outline, slide, instant)
    segment_is_all_on_one_side(before, end, outline, slide, instant)
  }
}

pub proof fn one_point_tells(place: Place, outline: Outline, slide: Slide, instant: Ratio) {
  require instant.is_from_0_to_1()
  claim is_covered(place, outline, slide, instant)
    == (is_touched(place, outline, slide, instant) or starts_inside(place, outline, slide, instant))

  if not is_touched(place, outline, slide, instant) {
    prove every at in 0..place.segments.size {
      every along: Ratio {
        if along.is_from_0_to_1() {
          Spot.along(place.segments[at], along, slide, instant).is_inside(outline.edges)
            == starts_inside(place, outline, slide, instant)
        }
      }
    } by {
      corners_are_all_on_one_side(place, at, outline, slide, instant)
      segment_is_all_on_one_side(place.segments[at], along, outline, slide, instant)
    }

    prove Spot.along(place.segments[0], Ratio.zero(), slide, instant)
      == Spot.under(place.segments[0].from, slide, instant)
  }
}

pub proof fn no_way_in_or_out_without_a_touch(
  place: Place,
  outline: Outline,
  slide: Slide,
  early: Ratio,
  late: Ratio,
) {
  require early.is_from_0_to_1(), late.is_from_0_to_1(), early.is_at_most(late)
  require starts_inside(place, outline, slide, early) != starts_inside(place, outline, slide, late)
  claim any instant: Ratio {
    instant.is_from_0_to_1()
      and early.is_at_most(instant)
      and instant.is_at_most(late)
      and is_touched(place, outline, slide, instant)
  }

  (segment, start) = (place.segments[0], Ratio.zero())
  walk = Walk {
    start,
    end: start,
    early: rescaled(early, late.denominator),
    late: rescaled(late, early.denominator),
  }

  scale_is_ignored(
    outline.edges,
    Spot.under(segment.from, slide, early),
    late.denominator,
    walk.from(segment, slide),
  )
  scale_is_ignored(
    outline.edges,
    Spot.under(segment.from, slide, late),
    early.denominator,
    walk.to(segment, slide),
  )
  walk_out_sees_a_touch(walk, outline, slide, segment)
  prove every edge in outline.edges {
    every meeting: Meeting {
      if meeting.happens(edge, slide, segment) {
        is_touched(place, outline, slide, meeting.instant())
          and walk.early.is_at_most(meeting.instant()) == early.is_at_most(meeting.instant())
          and meeting.instant().is_at_most(walk.late) == meeting.instant().is_at_most(late)
      }
    }
  } by {
    prove touch_at(meeting.instant(), edge, slide, segment)
    rescaling_keeps_order(early, late.denominator, meeting.instant())
  }
}

spec fn rescaled(ratio: Ratio, factor: Int) -> Ratio {
  Ratio { numerator: ratio.numerator * factor, denominator: ratio.denominator * factor }
}

proof fn rescaling_keeps_order(ratio: Ratio, factor: Int, other: Ratio) {
  require factor > 0
  claim rescaled(ratio, factor).is_at_most(other) == ratio.is_at_most(other)
  claim other.is_at_most(rescaled(ratio, factor)) == other.is_at_most(ratio)
}

pub spec fn is_out_of_reach(bounds: Bounds, drawn: Bounds, slide: Slide) -> Bool {
  bounds.right < drawn.left + min(slide.from.x, slide.to.x)
    or bounds.left > drawn.right + max(slide.from.x, slide.to.x)
    or bounds.top < drawn.bottom + min(slide.from.y, slide.to.y)
    or bounds.bottom > drawn.top + max(slide.from.y, slide.to.y)
}

pub proof fn far_places_are_outside(
  place: Place,
  bounds: Bounds,
  outline: Outline,
  slide: Slide,
  instant: Ratio,
) {
  require instant.is_from_0_to_1(), bounds.holds(place.segments[0].bounds())
  require is_out_of_reach(bounds, outline.bounds, slide)
  claim not starts_inside(place, outline, slide, instant)

  if starts_inside(place, outline, slide, instant) {
    inside_is_within_bounds(
      outline.edges,
      outline.bounds,
      Spot.under(place.segments[0].from, slide, instant),
    )
    (point, drawn) = (place.segments[0].from, outline.bounds)
    is_swept_over(point.x, drawn.left, drawn.right, slide.from.x, slide.to.x, instant)
    is_swept_over(point.y, drawn.bottom, drawn.top, slide.from.y, slide.to.y, instant)
  }
}

proof fn is_swept_over(point: Int, low: Int, high: Int, from: Int, to: Int, instant: Ratio) {
  require instant.is_from_0_to_1()
  require low * instant.denominator <= point * instant.denominator - instant.between(from, to)
  require point * instant.denominator - instant.between(from, to) <= high * instant.denominator
  claim low + min(from, to) <= point <= high + max(from, to)
}
