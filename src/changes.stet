// How a place's timetable differs from the previous forecast's.
//
// Visits can split, join and vanish, so they aren't matched one by one. What's compared is when the
// storm first arrives, when it last clears, and the breaks in between, all as they're printed.
// They're only paired if there are as many as before, to measure the breaks or for a tolerance.
import ./clock { Zone }
import ./forecast { Forecast }
import ./past { Past }
import ./places { Place }
import ./spans { Span }
import ./visits { Time, Visit, are_in_order, is_there_at_end, is_timetable, visits }

// How a time has moved, in minutes. Later is positive.
pub type Shift =
  | by(i128)
  | at_least(i128)  // One of the two times is open, so it may have moved further.
  | now_known       // It was open, and the new time agrees with that.
  | unknown         // It's open now, and may or may not have moved.

pub type Change =
  | added
  | dropped
  | now_clear  // A visit has ended early, before the new track starts.
  | arrival(Shift)
  | clearing(Shift)
  | visit_count(was: Int, now: Int)
  | breaks_moved
  | clears_later(number: Int, moved: i128)  // The new timetable numbers its visits from 1.
  | returns_earlier(number: Int, moved: i128)  // As in a Shift, earlier is negative.
  | beyond_track(arrived: Int)  // The new track ends too soon to confirm or rule out a visit.
  | not_ruled_out  // The storm was due after the new track ends, and may still come then.

// How many minutes a place's times may move, either way, for it to be left out of the changes.
pub type Tolerance = Int where 0 <= it <= 60, "has to be a whole number from 0 to 60"

spec fn is_stormy(listed: [Visit], halves: i128) -> Bool {
  any visit in listed {
    2 * visit.arrives.minute <= halves <= 2 * visit.clears.minute
  }
}

// Whether a shift that gives a number goes from `was` to `now`, and is only exact if they both are.
spec fn Shift.is_from(self, was: Time, now: Time) -> Bool {
  match self {
    :by(moved) =>
      moved != 0 and was.minute + moved == now.minute and not was.is_open and not now.is_open
    :at_least(moved) => moved != 0 and was.minute + moved == now.minute
    :now_known => was.is_open and not now.is_open
    :unknown => now.is_open
  }
}

spec fn Shift.gives_minutes(self) -> Bool { self is :by(_) | :at_least(_) }

// An open arrival may really be earlier, so an arrival has surely moved if the later time is exact.
spec fn arrival_has_moved(was: Time, now: Time) -> Bool {
  (now.minute > was.minute and not now.is_open) or (was.minute > now.minute and not was.is_open)
}

// An open clearing may really be later, so a clearing has surely moved if the earlier time is
// exact.
spec fn clearing_has_moved(was: Time, now: Time) -> Bool {
  (now.minute < was.minute and not now.is_open) or (was.minute < now.minute and not was.is_open)
}

// Whether a change is true of the old and new visits that were compared.
spec fn Change.is_true_of(self, was: [Visit], now: [Visit]) -> Bool {
  match self {
    :added => was.size == 0 and now.size > 0
    :dropped => was.size > 0 and now.size == 0
    :arrival(shift) => was.first() is some(before)
      and now.first() is some(after)
      and shift.is_from(before.arrives, after.arrives)
      and shift.gives_minutes() == arrival_has_moved(before.arrives, after.arrives)
    :clearing(shift) => was.last() is some(before)
      and now.last() is some(after)
      and shift.is_from(before.clears, after.clears)
      and shift.gives_minutes() == clearing_has_moved(before.clears, after.clears)
    :visit_count(before, after) => before == was.size and after == now.size and before != after
    :breaks_moved => was.size == now.size and any at in 1..was.size {
      was[at - 1].clears != now[at - 1].clears or was[at].arrives != now[at].arrives
    }
    :clears_later(number, moved) => was.size == now.size
      and 1 <= number < now.size
      and moved > 0
      and was[number - 1].clears.minute + moved == now[number - 1].clears.minute
    :returns_earlier(number, moved) => was.size == now.size
      and 1 < number <= now.size
      and moved < 0
      and was[number - 1].arrives.minute + moved == now[number - 1].arrives.minute
    // These don't come from comparing visits.
    :now_clear | :beyond_track(_) | :not_ruled_out => false
  }
}

// Whether the changes tell of a first arrival, a last clearing or a number of visits that differs.
spec fn tells_of_shifts(found: [Change], was: [Visit], now: [Visit]) -> Bool {
  if was.size == 0 or now.size == 0 { return true }
  (not arrival_has_moved(was[0].arrives, now[0].arrives)
      or any change in found { change is :arrival(_) })
    and (not clearing_has_moved(was[was.size - 1].clears, now[now.size - 1].clears)
      or any change in found { change is :clearing(_) })
    and (was.size == now.size or any change in found { change is :visit_count(_, _) })
}

// Whether the changes give the minutes that any break has lost, at either of its ends.
spec fn tells_of_breaks(found: [Change], was: [Visit], now: [Visit]) -> Bool {
  was.size == now.size and every at in 1..now.size {
    start_moved = now[at - 1].clears.minute - was[at - 1].clears.minute
    end_moved = now[at].arrives.minute - was[at].arrives.minute
    (start_moved <= 0 or found.has(:clears_later(at, start_moved)))
      and (end_moved >= 0 or found.has(:returns_earlier(at + 1, end_moved)))
  }
}

// Returns what has changed, or nothing if the timetables agree. `minutes` is the new track's.
pub fn changes(previous: [Visit], current: [Visit], minutes: Span) -> List<Change> {
  proved require are_in_order(previous) and is_timetable(current, minutes)

  // If nothing is reported, the two timetables agree at every time after the new track starts.
  claim if result.is_empty() {
    every halves: i128 {
      if halves > 2 * minutes.first { is_stormy(previous, halves) == is_stormy(current, halves) }
    }
  }

  // A timetable has no changes from itself.
  claim if previous == current { result.is_empty() }

  // A place is newly in the path just when it has a visit now, and had none at all.
  claim result.has(:added) == (previous.is_empty() and not current.is_empty())

  // A warning is only called off for a visit that was still to come, within the new track.
  claim if result.has(:dropped) {
    current.is_empty() and any visit in previous {
      minutes.first <= visit.arrives.minute < minutes.last
        and visit.arrives != Time { minute: minutes.first, is_open: true }
    }
  }

  // Nobody is told that they're clear while the storm is over them.
  claim if result.has(:now_clear) { current.is_empty() or not current[0].arrives.is_open }

  // Nobody is stood down for minutes that the new track doesn't reach.
  claim if any visit in previous { visit.clears.minute > minutes.last } {
    any change in result {
      change is :beyond_track(_) | :not_ruled_out | :dropped | :clearing(:unknown)
    }
  }

  // A visit isn't ruled out just when the last old one outlasts the track, unless the place has
  // another warning. That's the last change.
  claim result.has(:not_ruled_out)
    == ((previous.last() is some(before) and before.clears.minute > minutes.last)
      and not (current.last() is some(after) and after.clears.is_open)
      and not any change in result { change is :beyond_track(_) | :dropped })

  claim every at, change in result { change != :not_ruled_out or at == result.size - 1 }

  // The visits that are compared are all those after the past ones, up to any beyond the track.
  spec past_count = Past.of(previous, current, minutes).count
  spec end = past_count + compared_count(previous[past_count..], current, minutes)
  claim every change in result {
    change is :now_clear | :beyond_track(_) | :not_ruled_out
      or change.is_true_of(previous[past_count..end], current)
  }

  claim tells_of_shifts(result, previous[past_count..end], current)

  // Anyone whose breaks have moved is told by how much each one starts later or ends earlier.
  claim if result.has(:breaks_moved) { tells_of_breaks(result, previous[past_count..end], current) }

  // A visit that wasn't yet due to clear is never left out without a word.
  claim every visit in previous[..past_count] {
    (visit.clears.minute <= minutes.first and not visit.clears.is_open) or result.has(:now_clear)
  }

  claim every minute: Int {
    result.has(:beyond_track(minute))
      == (end < previous.size and previous[end].arrives.minute == minute)
  }

  past = Past.of(previous, current, minutes)
  ahead = previous[past.count..]
  compared = compared_count(ahead, current, minutes)
  var found = differences(ahead[..compared], current)

  // This is why a storm that's still there at the end needs no further warning.
  prove if compared == ahead.size and outlasts(previous, minutes) and is_there_at_end(current) {
    found.has(:clearing(:unknown))
  }

  if past.has_early_end { found.insert(0, :now_clear) }
  if ahead.get(compared) is some(visit) {
    found.push(:beyond_track(visit.arrives.minute))
  } else if outlasts(previous, minutes)
      and not found.has(:dropped)
      and not is_there_at_end(current) {
    found.push(:not_ruled_out)
  }

  found
}

// A forecast compared with itself has no changes.
pub proof fn same_forecast_has_no_changes(forecast: Forecast, place: Place) {
  claim changes(visits(forecast, place), visits(forecast, place), forecast.minutes()).is_empty()
}

// The zone that a forecast is reported in has no effect on a place's visits, and so on its changes.
pub proof fn zone_changes_no_visit(forecast: Forecast, zone: Zone?, place: Place) {
  claim visits(Forecast { ..forecast, zone }, place) == visits(forecast, place)
}

// A track that ends no sooner than the previous one is never too short to rule out a visit.
pub proof fn only_a_shorter_track_leaves_doubt(earlier: Forecast, latest: Forecast, place: Place) {
  claim if latest.minutes().last >= earlier.minutes().last {
    not changes(visits(earlier, place), visits(latest, place), latest.minutes()).has(:not_ruled_out)
  }
}

// Whether both times have moved by `limit` or less. An open one only counts if the storm was due
// and is here, or if it's still there at the same minute as before.
spec fn stays_near(was: Visit, now: Visit, limit: Int) -> Bool {
  arrives_near = if was.arrives.is_open or now.arrives.is_open {
    now.arrives.is_open and was.arrives.minute <= now.arrives.minute
  } else {
    -limit <= now.arrives.minute - was.arrives.minute <= limit
  }

  clears_near = if was.clears.is_open or now.clears.is_open {
    was.clears == now.clears
  } else {
    -limit <= now.clears.minute - was.clears.minute <= limit
  }

  arrives_near and clears_near
}

// Whether a place has changes, but such small ones that it isn't listed.
pub fn is_left_out(
  previous: [Visit],
  current: [Visit],
  minutes: Span,
  tolerance: Tolerance,
) -> Bool {
  proved require are_in_order(previous) and is_timetable(current, minutes)

  // The old visits that aren't past are paired with the new ones, in order.
  spec past_count = Past.of(previous, current, minutes).count
  spec told = changes(previous, current, minutes)
  claim result
    == (not told.is_empty()
      and not told.has(:now_clear)
      and not told.has(:not_ruled_out)
      and past_count + current.size == previous.size
      and every at, visit in current { stays_near(previous[past_count + at], visit, tolerance) })

  // All that's hidden is a small, exact shift or a break that has moved, and never a warning.
  claim if result {
    every change in told {
      match change {
        :arrival(:by(moved)) | :clearing(:by(moved)) => -tolerance <= moved <= tolerance
        :clears_later(_, moved) | :returns_earlier(_, moved) => -tolerance <= moved <= tolerance
        else => change is :breaks_moved
      }
    }
  }

  // Anyone who's left to rely on the old timetable is safe if they allow for the tolerance.
  claim if result {
    every now in current {
      any was in previous {
        was.arrives.minute - tolerance <= now.arrives.minute
          and now.clears.minute <= was.clears.minute + tolerance
      }
    }
  }

  // Nobody is left out who had the storm over them after the new track ends.
  claim if any visit in previous { visit.clears.minute > minutes.last } { not result }

  found = changes(previous, current, minutes)

  // However little a place has moved, it's still warned that the track ends too soon.
  if found.is_empty() or found.has(:now_clear) or found.has(:not_ruled_out) { return false }

  ahead = previous[Past.of(previous, current, minutes).count..]
  ahead.size == current.size
    and every at, visit in ahead { is_within(visit, current[at], tolerance) }
}

// A pair of times that gives no change is always within the tolerance, even if one is open.
fn is_within(was: Visit, now: Visit, tolerance: Tolerance) -> Bool {
  is_small(arrival_shift(was.arrives, now.arrives), tolerance)
    and is_small(clearing_shift(was.clears, now.clears), tolerance)
}

fn is_small(shift: Shift?, tolerance: Tolerance) -> Bool {
  shift is none or (shift is some(:by(moved)) and -tolerance <= moved <= tolerance)
}

// Returns how many of the old visits that aren't past are compared with the new ones.
fn compared_count(ahead: [Visit], current: [Visit], minutes: Span) -> Int {
  // A visit is only left out if it's beyond the track, and no new visit is left to stand for it.
  claim min(ahead.size, current.size) <= result <= ahead.size
  claim every visit in ahead[result..] { visit.arrives.minute >= minutes.last }
  claim result <= current.size or ahead[result - 1].arrives.minute < minutes.last

  var compared = ahead.size
  while compared > current.size and ahead[compared - 1].arrives.minute >= minutes.last {
    compared -= 1
  }

  compared
}

fn outlasts(listed: [Visit], minutes: Span) -> Bool {
  listed.last() is some(visit) and visit.clears.minute > minutes.last
}

fn differences(was: [Visit], now: [Visit]) -> List<Change> {
  claim every change in result { change.is_true_of(was, now) }
  claim tells_of_shifts(result, was, now)
  claim if result.has(:breaks_moved) { tells_of_breaks(result, was, now) }
  claim if result.is_empty() {
    was.size == now.size and every at, visit in now { stays_near(was[at], visit, 0) }
  }

  if was.is_empty() {
    return if now.is_empty() { [] } else { [:added] }
  }

  if now.is_empty() { return [:dropped] }

  var found = List<Change>()
  if arrival_shift(was[0].arrives, now[0].arrives) is some(shift) { found.push(:arrival(shift)) }
  if clearing_shift(was[was.size - 1].clears, now[now.size - 1].clears) is some(shift) {
    found.push(:clearing(shift))
  }

  if was.size != now.size {
    found.push(:visit_count(was.size, now.size))
  } else if not has_same_breaks(was, now) {
    found.push(:breaks_moved)
    found.append(lost_from_breaks(was, now))
  }

  found
}

fn has_same_breaks(was: [Visit], now: [Visit]) -> Bool {
  require was.size == now.size

  every at in 1..was.size {
    was[at - 1].clears == now[at - 1].clears and was[at].arrives == now[at].arrives
  }
}

// Returns a change for each break that starts later, and each that ends earlier, in order of time.
fn lost_from_breaks(was: [Visit], now: [Visit]) -> List<Change> {
  require was.size == now.size
  claim tells_of_breaks(result, was, now)
  claim every change in result {
    (change is :clears_later(_, _) | :returns_earlier(_, _)) and change.is_true_of(was, now)
  }

  var found = List<Change>()
  for at in 1..now.size {
    start_moved = i128(now[at - 1].clears.minute) - was[at - 1].clears.minute
    end_moved = i128(now[at].arrives.minute) - was[at].arrives.minute
    if start_moved > 0 { found.push(:clears_later(at, start_moved)) }
    if end_moved < 0 { found.push(:returns_earlier(at + 1, end_moved)) }
  }

  found
}

// A storm that was due by now, and is here, has no change to report.
fn arrival_shift(was: Time, now: Time) -> Shift? {
  claim if result is some(shift) { shift.is_from(was, now) }

  // An open arrival may really be earlier, which can only widen a shift that's called "at least".
  claim if result is some(:at_least(shift)) {
    not (if shift > 0 { now } else { was }).is_open
  }

  moved = i128(now.minute) - was.minute
  match (was.is_open, now.is_open) {
    (false, false) => if moved == 0 { none } else { :by(moved) }
    (false, true) => if moved < 0 { :at_least(moved) } else { none }
    (true, false) => if moved > 0 { :at_least(moved) } else { :now_known }
    (true, true) => if moved < 0 { :unknown } else { none }
  }
}

fn clearing_shift(was: Time, now: Time) -> Shift? {
  claim if result is some(shift) { shift.is_from(was, now) }

  // Nobody is told that the storm clears earlier while it's still there at the end of the track.
  claim if result is some(:at_least(shift)) {
    not (if shift < 0 { now } else { was }).is_open
  }

  moved = i128(now.minute) - was.minute
  match (was.is_open, now.is_open) {
    (false, false) => if moved == 0 { none } else { :by(moved) }
    (false, true) => if moved > 0 { :at_least(moved) } else { :unknown }
    (true, false) => if moved < 0 { :at_least(moved) } else { :now_known }
    (true, true) => if moved == 0 { none } else { :unknown }
  }
}
