// Which of a place's old visits are past when the new track starts, and so aren't compared.
import ./spans { Span }
import ./visits { Visit, are_in_order, is_there_at_start }

pub data Past {
  count: Int,                   // The past visits are this many of the first.
  has_early_end: Bool = false,  // The last of them wasn't yet due to clear, so it's "now clear".
}

// `minutes` is the new track's.
pub fn Past.of(previous: [Visit], current: [Visit], minutes: Span) -> Past {
  // A visit that was due after the new track starts is never written off as past.
  claim every visit in previous[..result.count] { visit.arrives.minute <= minutes.first }

  // One that cleared before then is past, unless all were due to clear and the storm is late.
  claim if are_in_order(previous) {
    every at in result.count..previous.size {
      previous[at].clears.is_open
        or previous[at].clears.minute >= minutes.first
        or (previous[previous.size - 1].clears.minute <= minutes.first
          and previous.size - at <= current.size)
    }
  }

  cleared = cleared_count(previous, current, minutes)

  // If they were all due to have cleared, any new visits are the last of them, running late.
  if cleared == previous.size { return Past { count: cleared - min(current.size, cleared) } }

  if has_ended_early(previous[cleared..], current, minutes) {
    Past { count: cleared + 1, has_early_end: true }
  } else {
    Past { count: cleared }
  }
}

// Returns how many of the previous visits were due to have cleared when the new track starts.
fn cleared_count(previous: [Visit], current: [Visit], minutes: Span) -> Int {
  previous.find_where(visit => {
    visit.clears.is_open
      or visit.clears.minute > minutes.first
      or (visit.clears.minute == minutes.first and is_there_at_start(current))
  }) else previous.size
}

// Whether the first of the old visits that weren't due to have cleared has come and gone. If the
// new track has a visit for each of those that it could show, that one is taken to be late instead.
fn has_ended_early(remaining: [Visit], current: [Visit], minutes: Span) -> Bool {
  due = remaining.first()?.arrives else return false
  had_arrived = due.minute < minutes.first or (due.is_open and due.minute == minutes.first)
  had_arrived
    and not is_there_at_start(current)
    and remaining.count(visit => visit.arrives.minute < minutes.last) > current.size
}
