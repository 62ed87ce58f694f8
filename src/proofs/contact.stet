// Why comparing shadows on four axes is the same as looking for a shared point.
part of contact

spec fn along(axis: Offset, x: Int, y: Int) -> Int { axis.x * x + axis.y * y }

spec fn lowest(axis: Offset, segment: Segment) -> Int {
  min(along(axis, segment.from.x, segment.from.y), along(axis, segment.to.x, segment.to.y))
}

spec fn highest(axis: Offset, segment: Segment) -> Int {
  max(along(axis, segment.from.x, segment.from.y), along(axis, segment.to.x, segment.to.y))
}

spec fn shadows_overlap(
  axis: Offset,
  instant: Ratio,
  edge: Segment,
  slide: Slide,
  fixed: Segment,
) -> Bool {
  moved =
    instant.between(along(axis, slide.from.x, slide.from.y), along(axis, slide.to.x, slide.to.y))
  (lowest(axis, fixed) - highest(axis, edge)) * instant.denominator <= moved
    and moved <= (highest(axis, fixed) - lowest(axis, edge)) * instant.denominator
}

spec fn shows_no_gap(instant: Ratio, edge: Segment, slide: Slide, fixed: Segment) -> Bool {
  shadows_overlap(edge.normal(), instant, edge, slide, fixed)
    and shadows_overlap(fixed.normal(), instant, edge, slide, fixed)
    and shadows_overlap(east, instant, edge, slide, fixed)
    and shadows_overlap(north, instant, edge, slide, fixed)
}

pub proof fn stays_between(fraction: Ratio, start: Int, end: Int) {
  require fraction.is_from_0_to_1()
  claim min(start, end) * fraction.denominator <= fraction.between(start, end)
  claim fraction.between(start, end) <= max(start, end) * fraction.denominator
}

proof fn meeting_overlaps_shadows(
  axis: Offset,
  meeting: Meeting,
  edge: Segment,
  slide: Slide,
  fixed: Segment,
) {
  require meeting.happens(edge, slide, fixed)
  claim shadows_overlap(axis, meeting.instant(), edge, slide, fixed)

  (on_edge, on_fixed) =
    (meeting.fraction(meeting.along_edge), meeting.fraction(meeting.along_fixed))
  (edge_from, edge_to) = (along(axis, edge.from.x, edge.from.y), along(axis, edge.to.x, edge.to.y))
  (fixed_from, fixed_to) =
    (along(axis, fixed.from.x, fixed.from.y), along(axis, fixed.to.x, fixed.to.y))
  (start, end) = (along(axis, slide.from.x, slide.from.y), along(axis, slide.to.x, slide.to.y))
  prove on_edge.between(edge_from, edge_to) + meeting.instant().between(start, end)
    == on_fixed.between(fixed_from, fixed_to)
  stays_between(on_edge, edge_from, edge_to)
  stays_between(on_fixed, fixed_from, fixed_to)
}

pub proof fn meeting_overlaps_bounds(
  meeting: Meeting,
  edge: Segment,
  slide: Slide,
  fixed: Segment,
) {
  require meeting.happens(edge, slide, fixed)
  claim edge.bounds().swept(slide.from, slide.to).overlaps(fixed.bounds())

  meeting_overlaps_shadows(east, meeting, edge, slide, fixed)
  meeting_overlaps_shadows(north, meeting, edge, slide, fixed)
  stays_between(meeting.instant(), slide.from.x, slide.to.x)
  stays_between(meeting.instant(), slide.from.y, slide.to.y)
}

proof fn meeting_leaves_no_gap(meeting: Meeting, edge: Segment, slide: Slide, fixed: Segment) {
  require meeting.happens(edge, slide, fixed)
  claim shows_no_gap(meeting.instant(), edge, slide, fixed)

  // A shared point is in both shadows on any axis, so that goes for each of the four.
  meeting_overlaps_shadows(edge.normal(), meeting, edge, slide, fixed)
  meeting_overlaps_shadows(fixed.normal(), meeting, edge, slide, fixed)
  meeting_overlaps_shadows(east, meeting, edge, slide, fixed)   // the overlap from west to east
  meeting_overlaps_shadows(north, meeting, edge, slide, fixed)  // and from south to north
}
