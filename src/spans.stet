// Stretches of whole minutes, as the timetable prints them.

// Both ends belong to the span, so it may be a single instant.
pub data Span { first: Int, last: Int } where first <= last

pub spec fn Span.holds(self, inner: Span) -> Bool { @first <= inner.first and inner.last <= @last }

// Whether each span ends before every later one begins.
pub spec fn are_apart(spans: [Span]) -> Bool {
  every j in 0..spans.size {
    every i in 0..j { spans[i].last < spans[j].first }
  }
}

// Whether one of the spans holds the whole of `inner`.
pub spec fn covers(spans: [Span], inner: Span) -> Bool {
  any span in spans { span.holds(inner) }
}

// Whether one of the spans holds the time that's `halves` half minutes after zero. Spans end on
// whole minutes, so these times are enough to tell any two timetables apart.
pub spec fn covers_half(spans: [Span], halves: i128) -> Bool {
  any span in spans { 2 * span.first <= halves <= 2 * span.last }
}

// Whether one of the spans holds all of the minute that starts at `minute`.
pub spec fn covers_minute(spans: [Span], minute: Int) -> Bool {
  any span in spans { span.first <= minute < span.last }
}

pub spec fn covers_instant(spans: [Span], minute: Int) -> Bool {
  any span in spans { span.first <= minute <= span.last }
}

// Whether all of this span's time is in one of the pieces or another.
pub spec fn Span.is_made_of(self, pieces: [Span]) -> Bool {
  (every minute in @first..=@last { covers_instant(pieces, minute) })
    and every minute in @first..@last { covers_minute(pieces, minute) }
}

// Whether this lasts a while, and shares no more than its ends with any of the spans.
pub spec fn Span.is_gap_in(self, spans: [Span]) -> Bool {
  @first < @last and every span in spans { span.last <= @first or @last <= span.first }
}

// Puts spans in order, and joins those that overlap or share an end.
pub fn merge(spans: [Span]) -> List<Span> {
  claim are_apart(result)

  // No time is lost.
  claim every span in spans { covers(result, span) }

  // No time is added, so a gap between two visits is never closed.
  claim every halves: i128 {
    if covers_half(result, halves) { covers_half(spans, halves) }
  }

  claim every span in result { span.is_made_of(spans) }
  claim every span in result {
    covers_instant(spans, span.first) and covers_instant(spans, span.last)
  }

  ordered = spans.sorted_by(span => span.first)
  var merged = List<Span>()
  for at, span in ordered {
    invariant every kept in merged {
      every i in at..ordered.size { kept.first <= ordered[i].first }
    }

    if merged.last() is some(latest) and span.first <= latest.last {
      merged[merged.size - 1] = Span { ..latest, last: max(latest.last, span.last) }
    } else {
      merged.push(span)
    }
  }

  prove every span in merged { span.is_made_of(spans) } by {
    halves_are_enough(span, merged, spans)
  }

  merged
}

proof fn halves_are_enough(span: Span, merged: [Span], spans: [Span]) {
  require merged.has(span)
  require every halves: i128 {
    if covers_half(merged, halves) { covers_half(spans, halves) }
  }

  claim span.is_made_of(spans)

  prove every minute in span.first..=span.last { covers_instant(spans, minute) } by {
    prove covers_half(merged, 2 * minute)
  }

  prove every minute in span.first..span.last { covers_minute(spans, minute) } by {
    prove covers_half(merged, 2 * minute + 1)
  }
}

// Returns the stretches of `whole` that lie between the spans, which must be merged and inside it.
pub fn gaps(spans: [Span], whole: Span) -> List<Span> {
  proved require are_apart(spans) and every span in spans { whole.holds(span) }
  claim every gap in result { gap.is_gap_in(spans) and whole.holds(gap) }

  // Every minute is in a span or in a gap.
  claim every minute in whole.first..whole.last {
    covers_minute(spans, minute) or covers_minute(result, minute)
  }

  var found = List<Span>(), reached = whole.first
  for at, span in spans {
    invariant reached == if at == 0 { whole.first } else { spans[at - 1].last }

    if reached < span.first { found.push(Span { first: reached, last: span.first }) }
    reached = span.last
  }

  if reached < whole.last { found.push(Span { first: reached, last: whole.last }) }
  found
}
