// Which places the changes list, and how many they only count.
import ./changes { changes }
import ./forecast { Forecast }
import ./places { Place }
import ./spans { Span }
import ./tolerance { Tolerance, is_left_out }
import ./visits { Visit, are_in_order, is_timetable, visits }

// A place with its old and new visits. `minutes` is the new track's.
pub type ChangedPlace {
  pub readonly place: read Place,
  pub readonly was: List<Visit>,
  pub readonly now: [Visit],
  pub readonly minutes: Span,
}
  claim are_in_order(@was) and is_timetable(@now, @minutes)

pub data Comparison { listed: List<ChangedPlace>, left_out: Int }

pub fn Comparison.of(
  places: [Place],
  visits_by_place: [List<Visit>],
  minutes: Span,
  previous: Forecast,
  tolerance: Tolerance?,
) -> Comparison {
  proved require every now in visits_by_place { is_timetable(now, minutes) }

  var listed = changed_places(places, visits_by_place, minutes, previous)
  changed_count = listed.size
  if tolerance is some(limit) {
    listed.retain(changed => not is_left_out(changed.was, changed.now, changed.minutes, limit))
  }

  Comparison { left_out: changed_count - listed.size, listed }
}

// Works out the previous forecast's visits, and returns the places that have changes, in order.
fn changed_places(
  places: [Place],
  visits_by_place: [List<Visit>],
  minutes: Span,
  previous: Forecast,
) -> List<ChangedPlace> {
  proved require every now in visits_by_place { is_timetable(now, minutes) }

  // No place with a change is missed.
  claim every at, place in places {
    (was, now) = (visits(previous, place), visits_by_place[at])
    changes(was, now, minutes).is_empty() or any changed in result {
      changed.place == place and changed.was == was and changed.now == now
    }
  }

  var changed = List<ChangedPlace>()
  for at, place in places {
    (was, now) = (visits(previous, place), visits_by_place[at][..])
    if not changes(was, now, minutes).is_empty() {
      changed.push(ChangedPlace { place, was, now, minutes })
    }
  }

  changed
}
