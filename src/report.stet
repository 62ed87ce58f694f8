// What the command prints.
import unicode
import ./changes { changes }
import ./clock { ClockTime, Zone }
import ./comparison { ChangedPlace, Comparison }
import ./differences { Change, Shift }
import ./forecast { Forecast }
import ./past { Past }
import ./places { Place }
import ./spans { Span }
import ./tolerance { Tolerance }
import ./visits { Visit, are_in_order, is_there_at_end, is_there_at_start, is_timetable, visits }

// A line of the timetable: the `number`th of a place's `count` visits.
data Row { place: read Place, visit: Visit, number: Int, count: Int }

// How a report writes its times. `first_day` is the heading's first date.
type Notation = bare | clock(zone: Zone, first_day: Int)

fn Notation.of(forecast: Forecast) -> Notation {
  zone = forecast.zone else return :bare
  :clock(zone, ClockTime { minute: forecast.minutes().first, zone }.day())
}

fn Notation.time(self, minute: Int) -> Text {
  match self {
    :bare => "{minute}"
    :clock(zone, first_day) => ClockTime { minute, zone }.text_from(first_day)
  }
}

// These two put "minute" or "minutes" before bare numbers.
fn Notation.named_time(self, minute: Int) -> Text {
  if self is :bare { "minute {minute}" } else { @time(minute) }
}

fn Notation.named_span(self, minutes: Span) -> Text {
  times = "{@time(minutes.first)} to {@time(minutes.last)}"
  if self is :bare { "minutes {times}" } else { times }
}

// The whole report is in `forecast`'s zone, or in bare minutes if it has none.
pub fn report(
  places: [Place],
  forecast: Forecast,
  previous: Forecast?,
  tolerance: Tolerance? = none,
) -> Text {
  // What's above the changes doesn't depend on the previous forecast or the tolerance.
  claim result.starts_with(
    above_changes(
      places,
      places.map(place => visits(forecast, place)),
      forecast.minutes(),
      Notation.of(forecast),
    )
  )

  (minutes, notation) = (forecast.minutes(), Notation.of(forecast))
  visits_by_place = places.map(place => visits(forecast, place))
  above = above_changes(places, visits_by_place, minutes, notation)
  earlier = previous else return above

  comparison = Comparison.of(places, visits_by_place, minutes, earlier, tolerance)
  spaced(above, [
    changes_section(comparison, earlier, minutes, tolerance, notation),
    legend("the previous track", comparison.listed.map(changed => changed.was), visits_by_place),
  ])
}

// Puts a blank line between sections, each of which is whole lines. Empty ones are left out.
fn spaced(take first: Text, rest: [Text]) -> Text {
  claim result.starts_with(old first)

  for section in rest {
    if not section.is_empty() {
      first.add("\n")
      first.add(section)
    }
  }

  first
}

fn above_changes(
  places: [Place],
  visits_by_place: [List<Visit>],
  minutes: Span,
  notation: Notation,
) -> Text {
  spaced(heading(minutes, notation), [
    timetable(places, visits_by_place, notation),
    legend("the track", visits_by_place, []),
    not_reached(places, visits_by_place, minutes.last, notation),
  ])
}

fn heading(minutes: Span, notation: Notation) -> Text {
  :clock(zone, _) = notation else return "Forecast for {notation.named_span(minutes)}\n"
  first = ClockTime { minute: minutes.first, zone }
  last = ClockTime { minute: minutes.last, zone }
  "Forecast for {first.dated_text()} to {last.dated_text()} {zone.text()}\n"
}

spec fn Row.is_for(self, place: Place, listed: [Visit], index: Int) -> Bool {
  @place == place and listed.get(index) == @visit and @number == index + 1 and @count == listed.size
}

fn rows_by_arrival(places: [Place], visits_by_place: [List<Visit>]) -> List<Row> {
  require visits_by_place.size == places.size

  // Each visit has its own row, and there are no others.
  claim every at, place in places {
    every index in 0..visits_by_place[at].size {
      any row in result { row.is_for(place, visits_by_place[at], index) }
    }
  }

  claim result.size == visits_by_place.sum(listed => listed.size)
  claim every at in 1..result.size {
    result[at - 1].visit.arrives.minute <= result[at].visit.arrives.minute
  }

  var rows = List<Row>()
  for at, place in places {
    listed = visits_by_place[at]
    rows.append(List.filled_by(listed.size, index => Row {
      place,
      visit: listed[index],
      number: index + 1,
      count: listed.size,
    }))
  }

  rows.sort_by(row => (row.visit.arrives.minute, not row.visit.arrives.is_open))
  rows
}

fn timetable(places: [Place], visits_by_place: [List<Visit>], notation: Notation) -> Text {
  rows = rows_by_arrival(places, visits_by_place)
  if rows.is_empty() { return "" }

  var cells: List<List<Text>> = [["Arrives", "Clears", "Kind", "Place", "Visit"]]
  for row in rows {
    cells.push([
      arrival_text(row.visit, notation),
      clearing_text(row.visit, notation),
      row.place.kind.name,
      row.place.name,
      "{row.number} of {row.count}",
    ])
  }

  unicode.format_table(cells, [:right, :right])
}

fn not_reached(
  places: [Place],
  visits_by_place: [List<Visit>],
  last_minute: Int,
  notation: Notation,
) -> Text {
  var cells = List<List<Text>>()
  for at, place in places {
    if visits_by_place[at].is_empty() { cells.push([place.kind.name, place.name]) }
  }

  if cells.is_empty() { return "" }
  "Not reached by {notation.named_time(last_minute)}\n{unicode.format_table(cells, [])}"
}

// Returns the changes under their heading, or the line that says that there are none.
fn changes_section(
  comparison: Comparison,
  previous: Forecast,
  minutes: Span,
  tolerance: Tolerance?,
  notation: Notation,
) -> Text {
  // The reader is told to check the files just when the previous track misses the new one's start.
  claim result.starts_with("Check the files: ")
    != (previous.minutes().first <= minutes.first <= previous.minutes().last)

  warning = wrong_file_line(previous.minutes(), minutes.first)
  since = "from the previous forecast ({notation.named_span(previous.minutes())})"
  if comparison.listed.is_empty() and comparison.left_out == 0 {
    return "{warning}No changes {since}\n"
  }

  table_text = changes_table(comparison.listed, notation)
  "{warning}Changes {since}\n{table_text}{left_out_line(comparison.left_out, tolerance)}"
}

fn changes_table(listed: [ChangedPlace], notation: Notation) -> Text {
  if listed.is_empty() { return "" }

  var cells: List<List<Text>> = [["Kind", "Place", "Was", "Now", "Change"]]
  for changed in listed {
    cells.append(change_rows(changed.place, changed.was, changed.now, changed.minutes, notation))
  }

  unicode.format_table(cells, [])
}

fn wrong_file_line(previous: Span, start: Int) -> Text {
  claim result.is_empty() == (previous.first <= start <= previous.last)
  claim result.is_empty() or result.starts_with("Check the files: ")

  if previous.first > start {
    "Check the files: the previous track starts after this one starts.\n"
  } else if previous.last < start {
    "Check the files: the previous track ends before this one starts.\n"
  } else {
    ""
  }
}

fn left_out_line(count: Int, tolerance: Tolerance?) -> Text {
  limit = tolerance else return ""
  if count == 0 { return "" }
  noun = if count == 1 { "place" } else { "places" }
  "Left out: {count} {noun} that moved by {limit} min or less\n"
}

// Lists a place's old visits, new visits and changes side by side, if it has any changes.
fn change_rows(
  place: Place,
  was: [Visit],
  now: [Visit],
  minutes: Span,
  notation: Notation,
) -> List<List<Text>> {
  proved require are_in_order(was) and is_timetable(now, minutes)

  // A place is listed just when it has a change.
  claim result.is_empty() == changes(was, now, minutes).is_empty()

  // Each old visit is shown under Was, and marked just when `changes` left it out as past.
  claim result.is_empty() or every at, visit in was {
    at < result.size
      and result[at].size == 5
      and result[at][2] == visit_text(visit, at < Past.of(was, now, minutes).count, notation)
  }

  // Each change is shown too, in order, even if there are more changes than visits.
  claim every at, change in changes(was, now, minutes) {
    at < result.size
      and result[at].size == 5
      and result[at][4] == change_text(change, minutes, notation)
  }

  notes = changes(was, now, minutes).map(change => change_text(change, minutes, notation))
  if notes.is_empty() { return [] }

  columns: List<List<Text>> = [
    [place.kind.name],
    [place.name],
    visit_texts(was, Past.of(was, now, minutes).count, notation),
    visit_texts(now, 0, notation),
    notes,
  ]
  height = max(notes.size, max(was.size, now.size))
  List.filled_by(height, row => columns.map(column => if row < column.size {
    column[row]
  } else {
    ""
  }))
}

fn visit_texts(shown: [Visit], past: Int, notation: Notation) -> List<Text> {
  if shown.is_empty() { return ["none"] }
  List.filled_by(shown.size, at => visit_text(shown[at], at < past, notation))
}

fn visit_text(visit: Visit, is_past: Bool, notation: Notation) -> Text {
  claim result.ends_with(" (past)") == is_past

  times = "{arrival_text(visit, notation)} to {clearing_text(visit, notation)}"
  if is_past { "{times} (past)" } else { times }
}

fn change_text(change: Change, minutes: Span, notation: Notation) -> Text {
  match change {
    :added => "newly in the path"
    :dropped => "now not reached by {notation.named_time(minutes.last)}"
    :now_clear => "now clear at {notation.named_time(minutes.first)}"
    :arrival(shift) => shift_text(shift, "arrives", "arrival")
    :clearing(shift) => shift_text(shift, "clears", "clearing")
    :visit_count(was, now) => "{now.with_noun("visit", "visits")} instead of {was}"
    :breaks_moved => "the breaks between visits have moved"
    :clears_later(number, moved) => "visit {number} clears {moved_text(moved)}"
    :returns_earlier(number, moved) => "visit {number} arrives {moved_text(moved)}"
    :beyond_track(minute) => "the track ends too soon to show the visit at {notation.time(minute)}"
    :not_ruled_out =>
      "the track ends too soon to rule out a visit after {notation.time(minutes.last)}"
  }
}

fn shift_text(shift: Shift, verb: Str, noun: Str) -> Text {
  match shift {
    :by(moved) => "{verb} {moved_text(moved)}"
    :at_least(moved) => "{verb} at least {moved_text(moved)}"
    :now_known => "{noun} time is now known"
    :unknown => "{noun} time isn't known"
  }
}

fn moved_text(moved: i128) -> Text {
  if moved < 0 { "{-moved} min earlier" } else { "{moved} min later" }
}

fn arrival_text(visit: Visit, notation: Notation) -> Text {
  time = notation.time(visit.arrives.minute)
  if visit.arrives.is_open { "<={time}" } else { time }
}

fn clearing_text(visit: Visit, notation: Notation) -> Text {
  time = notation.time(visit.clears.minute)
  if visit.clears.is_open { ">={time}" } else { time }
}

// Explains the marks in the visits that are `shown`, apart from any that those `above` have too.
fn legend(track: Str, shown: [List<Visit>], above: [List<Visit>]) -> Text {
  var lines = ""
  if shown.any(listed => is_there_at_start(listed))
      and not above.any(listed => is_there_at_start(listed)) {
    lines.add("<= The storm is already there when {track} starts.\n")
  }

  if shown.any(listed => is_there_at_end(listed))
      and not above.any(listed => is_there_at_end(listed)) {
    lines.add(">= The storm is still there when {track} ends.\n")
  }

  lines
}
