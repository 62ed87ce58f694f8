// How a place's timetable differs from the previous forecast's.
//
// The old visits fall into three runs: those that are past (past.stet), those that are compared
// with the new ones (differences.stet), and any that are beyond the end of the new track.
import ./clock { Zone }
import ./differences { Change, differences, tells_of_breaks, tells_of_shifts }
import ./forecast { Forecast }
import ./past { Past }
import ./places { Place }
import ./spans { Span }
import ./visits { Time, Visit, are_in_order, is_there_at_end, is_timetable, visits }

spec fn is_stormy(listed: [Visit], halves: i128) -> Bool {
  any visit in listed {
    2 * visit.arrives.minute <= halves <= 2 * visit.clears.minute
  }
}

// Returns what has changed, or nothing if the timetables agree. `minutes` is the new track's.
pub fn changes(previous: [Visit], current: [Visit], minutes: Span) -> List<Change> {
  proved require are_in_order(previous) and is_timetable(current, minutes)

  // If nothing is reported, the two timetables agree at every time after the new track starts.
  claim if result.is_empty() {
    every halves: i128 {
      if halves > 2 * minutes.first { is_stormy(previous, halves) == is_stormy(current, halves) }
    }
  }

  // A timetable has no changes from itself.
  claim if previous == current { result.is_empty() }

  // A place is newly in the path just when it has a visit now, and had none at all.
  claim result.has(:added) == (previous.is_empty() and not current.is_empty())

  // A warning is only called off for a visit that was still to come, within the new track.
  claim if result.has(:dropped) {
    current.is_empty() and any visit in previous {
      minutes.first <= visit.arrives.minute < minutes.last
        and visit.arrives != Time { minute: minutes.first, is_open: true }
    }
  }

  // Nobody is told that they're clear while the storm is over them.
  claim if result.has(:now_clear) { current.is_empty() or not current[0].arrives.is_open }

  // Nobody is stood down for minutes that the new track doesn't reach.
  claim if any visit in previous { visit.clears.minute > minutes.last } {
    any change in result {
      change is :beyond_track(_) | :not_ruled_out | :dropped | :clearing(:unknown)
    }
  }

  // A visit isn't ruled out just when the last old one outlasts the track, unless the place has
  // another warning. That's the last change.
  claim result.has(:not_ruled_out)
    == ((previous.last() is some(before) and before.clears.minute > minutes.last)
      and not (current.last() is some(after) and after.clears.is_open)
      and not any change in result { change is :beyond_track(_) | :dropped })

  claim every at, change in result { change != :not_ruled_out or at == result.size - 1 }

  // The visits that are compared are all those after the past ones, up to any beyond the track.
  spec past_count = Past.of(previous, current, minutes).count
  spec end = past_count + compared_count(previous[past_count..], current, minutes)
  claim every change in result {
    change is :now_clear | :beyond_track(_) | :not_ruled_out
      or change.is_true_of(previous[past_count..end], current)
  }

  claim tells_of_shifts(result, previous[past_count..end], current)

  // Anyone whose breaks have moved is told by how much each one starts later or ends earlier.
  claim if result.has(:breaks_moved) { tells_of_breaks(result, previous[past_count..end], current) }

  // A visit that wasn't yet due to clear is never left out without a word.
  claim every visit in previous[..past_count] {
    (visit.clears.minute <= minutes.first and not visit.clears.is_open) or result.has(:now_clear)
  }

  claim every minute: Int {
    result.has(:beyond_track(minute))
      == (end < previous.size and previous[end].arrives.minute == minute)
  }

  past = Past.of(previous, current, minutes)
  ahead = previous[past.count..]
  compared = compared_count(ahead, current, minutes)
  var found = differences(ahead[..compared], current)

  // This is why a storm that's still there at the end needs no further warning.
  prove if compared == ahead.size and outlasts(previous, minutes) and is_there_at_end(current) {
    found.has(:clearing(:unknown))
  }

  if past.has_early_end { found.insert(0, :now_clear) }
  if ahead.get(compared) is some(visit) {
    found.push(:beyond_track(visit.arrives.minute))
  } else if outlasts(previous, minutes)
      and not found.has(:dropped)
      and not is_there_at_end(current) {
    found.push(:not_ruled_out)
  }

  found
}

// Returns how many of the old visits that aren't past are compared with the new ones.
fn compared_count(ahead: [Visit], current: [Visit], minutes: Span) -> Int {
  // A visit is only left out if it's beyond the track, and no new visit is left to stand for it.
  claim min(ahead.size, current.size) <= result <= ahead.size
  claim every visit in ahead[result..] { visit.arrives.minute >= minutes.last }
  claim result <= current.size or ahead[result - 1].arrives.minute < minutes.last

  var compared = ahead.size
  while compared > current.size and ahead[compared - 1].arrives.minute >= minutes.last {
    compared -= 1
  }

  compared
}

fn outlasts(listed: [Visit], minutes: Span) -> Bool {
  listed.last() is some(visit) and visit.clears.minute > minutes.last
}

// A forecast compared with itself has no changes.
pub proof fn same_forecast_has_no_changes(forecast: Forecast, place: Place) {
  claim changes(visits(forecast, place), visits(forecast, place), forecast.minutes()).is_empty()
}

// The zone that a forecast is reported in has no effect on a place's visits, and so on its changes.
pub proof fn zone_changes_no_visit(forecast: Forecast, zone: Zone?, place: Place) {
  claim visits(Forecast { ..forecast, zone }, place) == visits(forecast, place)
}

// A track that ends no sooner than the previous one is never too short to rule out a visit.
pub proof fn only_a_shorter_track_leaves_doubt(earlier: Forecast, latest: Forecast, place: Place) {
  claim if latest.minutes().last >= earlier.minutes().last {
    not changes(visits(earlier, place), visits(latest, place), latest.minutes()).has(:not_ruled_out)
  }
}
