// What the command prints.
import unicode
import ./forecast { Forecast }
import ./places { Place }
import ./visits { Visit, visits }

// A line of the timetable: the `number`th of a place's `count` visits.
data Row { place: read Place, visit: Visit, number: Int, count: Int }

pub fn report(places: [Place], forecast: Forecast) -> Text {
  minutes = forecast.minutes()
  found = places.map(place => visits(forecast, place))
  sections = [
    "Forecast for minutes {minutes.first} to {minutes.last}\n",
    timetable(places, found),
    not_reached(places, found, minutes.last),
  ]

  sections.filter(section => not section.is_empty()).join("\n")
}

// `found` has the visits to each of `places`.
fn timetable(places: [Place], found: [List<Visit>]) -> Text {
  var rows = List<Row>()
  for at, place in places {
    for index, visit in found[at] {
      rows.push(Row { place, visit, number: index + 1, count: found[at].size })
    }
  }

  if rows.is_empty() { return "" }
  rows.sort_by(row => (row.visit.arrives.minute, not row.visit.arrives.is_open))

  var cells: List<List<Text>> = [["Arrives", "Clears", "Kind", "Place", "Visit"]]
  for row in rows {
    cells.push([
      arrival_text(row.visit),
      clearing_text(row.visit),
      row.place.kind.name,
      row.place.name,
      "{row.number} of {row.count}",
    ])
  }

  unicode.format_table(cells, [:right, :right]) + legend(rows.map(row => row.visit))
}

fn not_reached(places: [Place], found: [List<Visit>], last_minute: Int) -> Text {
  var cells = List<List<Text>>()
  for at, place in places {
    if found[at].is_empty() { cells.push([place.kind.name, place.name]) }
  }

  if cells.is_empty() { return "" }
  "Not reached by minute {last_minute}\n{unicode.format_table(cells, [])}"
}

fn arrival_text(visit: Visit) -> Text {
  if visit.arrives.is_open { "<={visit.arrives.minute}" } else { "{visit.arrives.minute}" }
}

fn clearing_text(visit: Visit) -> Text {
  if visit.clears.is_open { ">={visit.clears.minute}" } else { "{visit.clears.minute}" }
}

fn legend(shown: [Visit]) -> Text {
  var lines = ""
  if shown.any(visit => visit.arrives.is_open) {
    lines.add("<= The storm is already there when the track starts.\n")
  }

  if shown.any(visit => visit.clears.is_open) {
    lines.add(">= The storm is still there when the track ends.\n")
  }

  if lines.is_empty() { "" } else { "\n{lines}" }
}
