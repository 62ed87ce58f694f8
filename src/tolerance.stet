// Which places have moved so little that --tolerance leaves them out of the changes.
import ./changes { changes }
import ./differences { Shift, arrival_shift, clearing_shift, stays_near }
import ./past { Past }
import ./spans { Span }
import ./visits { Visit, are_in_order, is_timetable }

// How many minutes a place's times may move, either way, for it to be left out of the changes.
pub type Tolerance = Int where 0 <= it <= 60, "has to be a whole number from 0 to 60"

// Whether a place has changes, but such small ones that it isn't listed.
pub fn is_left_out(
  previous: [Visit],
  current: [Visit],
  minutes: Span,
  tolerance: Tolerance,
) -> Bool {
  proved require are_in_order(previous) and is_timetable(current, minutes)

  // The old visits that aren't past are paired with the new ones, in order.
  spec past_count = Past.of(previous, current, minutes).count
  spec told = changes(previous, current, minutes)
  claim result
    == (not told.is_empty()
      and not told.has(:now_clear)
      and not told.has(:not_ruled_out)
      and past_count + current.size == previous.size
      and every at, visit in current { stays_near(previous[past_count + at], visit, tolerance) })

  // All that's hidden is a small, exact shift or a break that has moved, and never a warning.
  claim if result {
    every change in told {
      match change {
        :arrival(:by(moved)) | :clearing(:by(moved)) => -tolerance <= moved <= tolerance
        :clears_later(_, moved) | :returns_earlier(_, moved) => -tolerance <= moved <= tolerance
        else => change is :breaks_moved
      }
    }
  }

  // Anyone who's left to rely on the old timetable is safe if they allow for the tolerance.
  claim if result {
    every now in current {
      any was in previous {
        was.arrives.minute - tolerance <= now.arrives.minute
          and now.clears.minute <= was.clears.minute + tolerance
      }
    }
  }

  // Nobody is left out who had the storm over them after the new track ends.
  claim if any visit in previous { visit.clears.minute > minutes.last } { not result }

  found = changes(previous, current, minutes)

  // However little a place has moved, it's still warned that the track ends too soon.
  if found.is_empty() or found.has(:now_clear) or found.has(:not_ruled_out) { return false }

  ahead = previous[Past.of(previous, current, minutes).count..]
  ahead.size == current.size
    and every at, visit in ahead { has_barely_moved(visit, current[at], tolerance) }
}

// A pair of times that gives no change is always within the tolerance, even if one is open.
fn has_barely_moved(was: Visit, now: Visit, tolerance: Tolerance) -> Bool {
  is_small(arrival_shift(was.arrives, now.arrives), tolerance)
    and is_small(clearing_shift(was.clears, now.clears), tolerance)
}

fn is_small(shift: Shift?, tolerance: Tolerance) -> Bool {
  shift is none or (shift is some(:by(moved)) and -tolerance <= moved <= tolerance)
}
