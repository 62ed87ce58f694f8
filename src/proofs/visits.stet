// Why skipping what's far away, and merging spans, loses no touch.
part of visits

proof fn far_things_never_touch(spans: [Span], edge: Segment, leg: Leg, segment: Segment) {
  about shows_touches(spans, edge, leg, segment)
  claim if not edge.bounds().swept(leg.slide.from, leg.slide.to).overlaps(segment.bounds()) {
    shows_touches(spans, edge, leg, segment)
  }

  prove every meeting: Meeting {
    if meeting.happens(edge, leg.slide, segment) {
      edge.bounds().swept(leg.slide.from, leg.slide.to).overlaps(segment.bounds())
    }
  } by {
    meeting_overlaps_bounds(meeting, edge, leg.slide, segment)
  }
}

proof fn wider_spans_show_no_less(
  spans: [Span],
  wider: [Span],
  edge: Segment,
  leg: Leg,
  segment: Segment,
) {
  about shows_touches(spans, edge, leg, segment), shows_touches(wider, edge, leg, segment)
  claim if shows_touches(spans, edge, leg, segment)
      and every span in spans { covers(wider, span) } {
    shows_touches(wider, edge, leg, segment)
  }
}
