// The kinds of change, and how two lists of visits differ.
//
// Visits can split, join and vanish, so they aren't matched one by one. What's compared is when the
// storm first arrives, when it last clears, and the breaks in between, all as they're printed.
// They're only paired if there are as many as before, to measure the breaks.
import ./visits { Time, Visit }

// How a time has moved, in minutes. Later is positive.
pub type Shift =
  | by(i128)
  | at_least(i128)  // One of the two times is open, so it may have moved further.
  | now_known       // It was open, and the new time agrees with that.
  | unknown         // It's open now, and may or may not have moved.

pub type Change =
  | added
  | dropped
  | now_clear  // A visit has ended early, before the new track starts.
  | arrival(Shift)
  | clearing(Shift)
  | visit_count(was: Int, now: Int)
  | breaks_moved
  | clears_later(number: Int, moved: i128)  // The new timetable numbers its visits from 1.
  | returns_earlier(number: Int, moved: i128)  // As in a Shift, earlier is negative.
  | beyond_track(arrived: Int)  // The new track ends too soon to confirm or rule out a visit.
  | not_ruled_out  // The storm was due after the new track ends, and may still come then.

// Whether a shift that gives a number goes from `was` to `now`, and is only exact if they both are.
spec fn Shift.is_from(self, was: Time, now: Time) -> Bool {
  match self {
    :by(moved) =>
      moved != 0 and was.minute + moved == now.minute and not was.is_open and not now.is_open
    :at_least(moved) => moved != 0 and was.minute + moved == now.minute
    :now_known => was.is_open and not now.is_open
    :unknown => now.is_open
  }
}

spec fn Shift.gives_minutes(self) -> Bool { self is :by(_) | :at_least(_) }

// An open arrival may really be earlier, so an arrival has surely moved if the later time is exact.
spec fn arrival_has_moved(was: Time, now: Time) -> Bool {
  (now.minute > was.minute and not now.is_open) or (was.minute > now.minute and not was.is_open)
}

// An open clearing may really be later, so a clearing has surely moved if the earlier time is
// exact.
spec fn clearing_has_moved(was: Time, now: Time) -> Bool {
  (now.minute < was.minute and not now.is_open) or (was.minute < now.minute and not was.is_open)
}

// Whether a change is true of the old and new visits that were compared.
pub spec fn Change.is_true_of(self, was: [Visit], now: [Visit]) -> Bool {
  match self {
    :added => was.size == 0 and now.size > 0
    :dropped => was.size > 0 and now.size == 0
    :arrival(shift) => was.first() is some(before)
      and now.first() is some(after)
      and shift.is_from(before.arrives, after.arrives)
      and shift.gives_minutes() == arrival_has_moved(before.arrives, after.arrives)
    :clearing(shift) => was.last() is some(before)
      and now.last() is some(after)
      and shift.is_from(before.clears, after.clears)
      and shift.gives_minutes() == clearing_has_moved(before.clears, after.clears)
    :visit_count(before, after) => before == was.size and after == now.size and before != after
    :breaks_moved => was.size == now.size and any at in 1..was.size {
      was[at - 1].clears != now[at - 1].clears or was[at].arrives != now[at].arrives
    }
    :clears_later(number, moved) => was.size == now.size
      and 1 <= number < now.size
      and moved > 0
      and was[number - 1].clears.minute + moved == now[number - 1].clears.minute
    :returns_earlier(number, moved) => was.size == now.size
      and 1 < number <= now.size
      and moved < 0
      and was[number - 1].arrives.minute + moved == now[number - 1].arrives.minute
    // These don't come from comparing visits.
    :now_clear | :beyond_track(_) | :not_ruled_out => false
  }
}

// Whether the changes tell of a first arrival, a last clearing or a number of visits that differs.
pub spec fn tells_of_shifts(found: [Change], was: [Visit], now: [Visit]) -> Bool {
  if was.size == 0 or now.size == 0 { return true }
  (not arrival_has_moved(was[0].arrives, now[0].arrives)
      or any change in found { change is :arrival(_) })
    and (not clearing_has_moved(was[was.size - 1].clears, now[now.size - 1].clears)
      or any change in found { change is :clearing(_) })
    and (was.size == now.size or any change in found { change is :visit_count(_, _) })
}

// Whether the changes give the minutes that any break has lost, at either of its ends.
pub spec fn tells_of_breaks(found: [Change], was: [Visit], now: [Visit]) -> Bool {
  was.size == now.size and every at in 1..now.size {
    start_moved = now[at - 1].clears.minute - was[at - 1].clears.minute
    end_moved = now[at].arrives.minute - was[at].arrives.minute
    (start_moved <= 0 or found.has(:clears_later(at, start_moved)))
      and (end_moved >= 0 or found.has(:returns_earlier(at + 1, end_moved)))
  }
}

// Whether both times have moved by `limit` or less. An open one only counts if the storm was due
// and is here, or if it's still there at the same minute as before.
pub spec fn stays_near(was: Visit, now: Visit, limit: Int) -> Bool {
  arrives_near = if was.arrives.is_open or now.arrives.is_open {
    now.arrives.is_open and was.arrives.minute <= now.arrives.minute
  } else {
    -limit <= now.arrives.minute - was.arrives.minute <= limit
  }

  clears_near = if was.clears.is_open or now.clears.is_open {
    was.clears == now.clears
  } else {
    -limit <= now.clears.minute - was.clears.minute <= limit
  }

  arrives_near and clears_near
}

pub fn differences(was: [Visit], now: [Visit]) -> List<Change> {
  claim every change in result { change.is_true_of(was, now) }
  claim tells_of_shifts(result, was, now)
  claim if result.has(:breaks_moved) { tells_of_breaks(result, was, now) }
  claim if result.is_empty() {
    was.size == now.size and every at, visit in now { stays_near(was[at], visit, 0) }
  }

  if was.is_empty() {
    return if now.is_empty() { [] } else { [:added] }
  }

  if now.is_empty() { return [:dropped] }

  var found = List<Change>()
  if arrival_shift(was[0].arrives, now[0].arrives) is some(shift) { found.push(:arrival(shift)) }
  if clearing_shift(was[was.size - 1].clears, now[now.size - 1].clears) is some(shift) {
    found.push(:clearing(shift))
  }

  if was.size != now.size {
    found.push(:visit_count(was.size, now.size))
  } else if not has_same_breaks(was, now) {
    found.push(:breaks_moved)
    found.append(lost_from_breaks(was, now))
  }

  found
}

fn has_same_breaks(was: [Visit], now: [Visit]) -> Bool {
  require was.size == now.size

  every at in 1..was.size {
    was[at - 1].clears == now[at - 1].clears and was[at].arrives == now[at].arrives
  }
}

// Returns a change for each break that starts later, and each that ends earlier, in order of time.
fn lost_from_breaks(was: [Visit], now: [Visit]) -> List<Change> {
  require was.size == now.size
  claim tells_of_breaks(result, was, now)
  claim every change in result {
    (change is :clears_later(_, _) | :returns_earlier(_, _)) and change.is_true_of(was, now)
  }

  var found = List<Change>()
  for at in 1..now.size {
    start_moved = i128(now[at - 1].clears.minute) - was[at - 1].clears.minute
    end_moved = i128(now[at].arrives.minute) - was[at].arrives.minute
    if start_moved > 0 { found.push(:clears_later(at, start_moved)) }
    if end_moved < 0 { found.push(:returns_earlier(at + 1, end_moved)) }
  }

  found
}

// A storm that was due by now, and is here, has no change to report.
pub fn arrival_shift(was: Time, now: Time) -> Shift? {
  claim if result is some(shift) { shift.is_from(was, now) }

  // An open arrival may really be earlier, which can only widen a shift that's called "at least".
  claim if result is some(:at_least(shift)) {
    not (if shift > 0 { now } else { was }).is_open
  }

  moved = i128(now.minute) - was.minute
  match (was.is_open, now.is_open) {
    (false, false) => if moved == 0 { none } else { :by(moved) }
    (false, true) => if moved < 0 { :at_least(moved) } else { none }
    (true, false) => if moved > 0 { :at_least(moved) } else { :now_known }
    (true, true) => if moved < 0 { :unknown } else { none }
  }
}

pub fn clearing_shift(was: Time, now: Time) -> Shift? {
  claim if result is some(shift) { shift.is_from(was, now) }

  // Nobody is told that the storm clears earlier while it's still there at the end of the track.
  claim if result is some(:at_least(shift)) {
    not (if shift < 0 { now } else { was }).is_open
  }

  moved = i128(now.minute) - was.minute
  match (was.is_open, now.is_open) {
    (false, false) => if moved == 0 { none } else { :by(moved) }
    (false, true) => if moved > 0 { :at_least(moved) } else { :unknown }
    (true, false) => if moved < 0 { :at_least(moved) } else { :now_known }
    (true, true) => if moved == 0 { none } else { :unknown }
  }
}
