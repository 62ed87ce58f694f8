// The report as README.md and NOTES.md describe it. It uses none of the program's code.
import ./model { Printed, Scene }

pub data Site { kind: Text, name: Text, points: List<(Int, Int)> }

fn visits_to(site: Site, storm: Scene) -> List<Printed> {
  Scene { ..storm, place: site.points }.timetable()
}

fn minutes_of(storm: Scene) -> (Int, Int) {
  (storm.track[0].0, storm.track[storm.track.size - 1].0)
}

fn arrives(visit: Printed) -> Text {
  if visit.is_there_at_start { "<={visit.arrives}" } else { "{visit.arrives}" }
}

fn clears(visit: Printed) -> Text {
  if visit.is_there_at_end { ">={visit.clears}" } else { "{visit.clears}" }
}

// Lines up rows of equal size. The first `numbers` columns are aligned right.
fn lined_up(rows: [List<Text>], numbers: Int) -> Text {
  widths = List.filled_by(rows[0].size, at => rows.map(row => row[at].size).max() else 0)
  rows
    .map(row => {
      cells = List.filled_by(row.size, at => if at < numbers {
        row[at].pad_start(widths[at])
      } else {
        row[at].pad_end(widths[at])
      })

      "{cells.join("  ").trim_end()}\n"
    })
    .join("")
}

pub fn expected_timetable(sites: [Site], storm: Scene) -> Text {
  (first, last) = minutes_of(storm)
  var keyed = List<((Int, Bool, Int), List<Text>)>(), missed = List<List<Text>>()
  for position, site in sites {
    listed = visits_to(site, storm)
    if listed.is_empty() { missed.push([site.kind, site.name]) }
    for at, visit in listed {
      row: List<Text> = [
        arrives(visit),
        clears(visit),
        site.kind,
        site.name,
        "{at + 1} of {listed.size}",
      ]
      keyed.push(((visit.arrives, not visit.is_there_at_start, position), row))
    }
  }

  var text = "Forecast for minutes {first} to {last}\n", rows = keyed.sorted().map(pair => pair.1)
  rows.insert(0, ["Arrives", "Clears", "Kind", "Place", "Visit"])
  if rows.size > 1 { text.add("\n{lined_up(rows, 2)}") }

  (has_start, has_end) = (text.contains("<="), text.contains(">="))
  if has_start or has_end { text.add("\n") }
  if has_start {
    text.add("<= The storm is already there when the track starts.\n")
  }

  if has_end {
    text.add(">= The storm is still there when the track ends.\n")
  }

  if not missed.is_empty() {
    text.add("\nNot reached by minute {last}\n{lined_up(missed, 0)}")
  }

  text
}
