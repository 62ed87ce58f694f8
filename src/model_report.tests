// The report as README.md and NOTES.md describe it. It uses none of the program's code.
import ./model { Printed, Scene }
import ./model_clock { WallClock }

pub data Site { kind: Text, name: Text, points: List<(Int, Int)> }

fn visits_to(site: Site, storm: Scene) -> List<Printed> {
  Scene { ..storm, place: site.points }.timetable()
}

fn minutes_of(storm: Scene) -> (Int, Int) {
  (storm.track[0].0, storm.track[storm.track.size - 1].0)
}

// What a report tells the time by, and the minute at which its heading starts.
data Dial { clock: WallClock?, first: Int }

fn Dial.time(self, minute: Int) -> Text {
  clock = @clock else return "{minute}"
  days = clock.day(minute) - clock.day(@first)
  sign = if days < 0 { "-" } else { "+" }
  if days == 0 { clock.short(minute) } else { "{clock.short(minute)}{sign}{days.abs()}d" }
}

fn Dial.after(self, word: Str, minute: Int) -> Text {
  if @clock is none { "{word} {minute}" } else { @time(minute) }
}

fn arrives(visit: Printed, dial: Dial) -> Text {
  if visit.is_there_at_start {
    "<={dial.time(visit.arrives)}"
  } else {
    "{dial.time(visit.arrives)}"
  }
}

fn clears(visit: Printed, dial: Dial) -> Text {
  if visit.is_there_at_end { ">={dial.time(visit.clears)}" } else { "{dial.time(visit.clears)}" }
}

// Lines up rows of equal size. The first `numbers` columns are aligned right.
fn lined_up(rows: [List<Text>], numbers: Int) -> Text {
  widths = List.filled_by(rows[0].size, at => rows.map(row => row[at].size).max() else 0)
  rows
    .map(row => {
      cells = List.filled_by(row.size, at => if at < numbers {
        row[at].pad_start(widths[at])
      } else {
        row[at].pad_end(widths[at])
      })

      "{cells.join("  ").trim_end()}\n"
    })
    .join("")
}

pub fn expected_timetable(sites: [Site], storm: Scene, clock: WallClock? = none) -> Text {
  (first, last) = minutes_of(storm)
  dial = Dial { clock, first }
  var keyed = List<((Int, Bool, Int), List<Text>)>(), missed = List<List<Text>>()
  for position, site in sites {
    listed = visits_to(site, storm)
    if listed.is_empty() { missed.push([site.kind, site.name]) }
    for at, visit in listed {
      row: List<Text> = [
        arrives(visit, dial),
        clears(visit, dial),
        site.kind,
        site.name,
        "{at + 1} of {listed.size}",
      ]
      keyed.push(((visit.arrives, not visit.is_there_at_start, position), row))
    }
  }

  span = if clock is some(wall) {
    "{wall.dated(first)} to {wall.dated(last)} {wall.zone()}"
  } else {
    "minutes {first} to {last}"
  }

  var text = "Forecast for {span}\n", rows = keyed.sorted().map(pair => pair.1)
  rows.insert(0, ["Arrives", "Clears", "Kind", "Place", "Visit"])
  if rows.size > 1 { text.add("\n{lined_up(rows, 2)}") }

  (has_start, has_end) = (text.contains("<="), text.contains(">="))
  if has_start or has_end { text.add("\n") }
  if has_start {
    text.add("<= The storm is already there when the track starts.\n")
  }

  if has_end {
    text.add(">= The storm is still there when the track ends.\n")
  }

  if not missed.is_empty() {
    text.add("\nNot reached by {dial.after("minute", last)}\n{lined_up(missed, 0)}")
  }

  text
}

// How many of the old visits are past, and whether the last of those has ended early.
fn past_of(was: [Printed], now: [Printed], first: Int, last: Int) -> (Int, Bool) {
  is_there = now.any(visit => visit.is_there_at_start)
  over = was.count(visit => {
    not visit.is_there_at_end and (visit.clears < first or (visit.clears == first and not is_there))
  })

  next = was.get(over) else return (max(0, over - now.size), false)
  has_ended_early = (next.arrives < first or (next.arrives == first and next.is_there_at_start))
    and not is_there
    and was[over..].count(visit => visit.arrives < last) > now.size
  if has_ended_early { (over + 1, true) } else { (over, false) }
}

const far = 1_000_000  // This is longer than any random track.

// The earliest and the latest that a printed time could really be.
fn arrival_range(visit: Printed) -> (Int, Int) {
  (if visit.is_there_at_start { -far } else { visit.arrives }, visit.arrives)
}

fn clearing_range(visit: Printed) -> (Int, Int) {
  (visit.clears, if visit.is_there_at_end { far } else { visit.clears })
}

fn shift_notes(was: (Int, Int), now: (Int, Int), verb: Str, noun: Str) -> List<Text> {
  if was == now { return [] }
  bound = if was.0 == was.1 and now.0 == now.1 { "" } else { "at least " }
  if now.0 > was.1 { return ["{verb} {bound}{now.0 - was.1} min later"] }
  if now.1 < was.0 { return ["{verb} {bound}{was.0 - now.1} min earlier"] }
  if now.0 == now.1 { ["{noun} time is now known"] } else { ["{noun} time isn't known"] }
}

fn breaks(listed: [Printed]) -> List<(Int, Int)> {
  List.filled_by(listed.size - 1, at => (listed[at].clears, listed[at + 1].arrives))
}

fn compared_notes(was: [Printed], now: [Printed], last: Int, dial: Dial) -> List<Text> {
  if was == now { return [] }
  if was.is_empty() { return ["newly in the path"] }
  if now.is_empty() { return ["now not reached by {dial.after("minute", last)}"] }

  var notes = List<Text>()
  was_due_and_is_here = now[0].is_there_at_start and was[0].arrives <= now[0].arrives
  if not was_due_and_is_here {
    notes += shift_notes(arrival_range(was[0]), arrival_range(now[0]), "arrives", "arrival")
  }

  (was_clear, now_clear) = (clearing_range(was[was.size - 1]), clearing_range(now[now.size - 1]))
  notes += shift_notes(was_clear, now_clear, "clears", "clearing")
  if was.size != now.size {
    noun = if now.size == 1 { "visit" } else { "visits" }
    notes.push("{now.size} {noun} instead of {was.size}")
  } else if breaks(was) != breaks(now) {
    notes.push("the breaks between visits have moved")
    for at, (starts, ends) in breaks(now) {
      (started, ended) = breaks(was)[at]
      if starts > started {
        notes.push("visit {at + 1} clears {starts - started} min later")
      }

      if ends < ended {
        notes.push("visit {at + 2} arrives {ended - ends} min earlier")
      }
    }
  }

  notes
}

fn listing(listed: [Printed], dial: Dial) -> List<Text> {
  if listed.is_empty() {
    ["none"]
  } else {
    listed.map(visit => "{arrives(visit, dial)} to {clears(visit, dial)}")
  }
}

fn change_rows(site: Site, earlier: Scene, storm: Scene, dial: Dial) -> List<List<Text>> {
  (first, last) = minutes_of(storm)
  (was, now) = (visits_to(site, earlier), visits_to(site, storm))
  (past, has_ended_early) = past_of(was, now, first, last)
  end = min(was.size, max(past + now.size, was.count(visit => visit.arrives < last)))

  var notes = List<Text>()
  if has_ended_early { notes.push("now clear at {dial.after("minute", first)}") }
  notes += compared_notes(was[past..end], now, last, dial)
  if end < was.size {
    notes.push("the track ends too soon to show the visit at {dial.time(was[end].arrives)}")
  }

  is_warned = now.any(visit => visit.is_there_at_end)
    or notes.any(note => note.contains("too soon to show") or note.contains("now not reached"))
  if was.last() is some(visit) and visit.clears > last and not is_warned {
    notes.push("the track ends too soon to rule out a visit after {dial.time(last)}")
  }

  if notes.is_empty() { return [] }

  blank: List<Text> = ["", "", "", "", ""]
  var rows = List.filled(max(notes.size, max(was.size, now.size)), blank)
  rows[0][0] = site.kind
  rows[0][1] = site.name
  for at, times in listing(was, dial) {
    rows[at][2] = if at < past { "{times} (past)" } else { times }
  }

  for at, times in listing(now, dial) { rows[at][3] = times }
  for at, note in notes { rows[at][4] = note }
  rows
}

fn is_near(was: Printed, now: Printed, tolerance: Int) -> Bool {
  arrives_near = if was.is_there_at_start or now.is_there_at_start {
    now.is_there_at_start and was.arrives <= now.arrives
  } else {
    (now.arrives - was.arrives).abs() <= tolerance
  }

  clears_near = if was.is_there_at_end or now.is_there_at_end {
    clearing_range(was) == clearing_range(now)
  } else {
    (now.clears - was.clears).abs() <= tolerance
  }

  arrives_near and clears_near
}

fn may_be_left_out(site: Site, earlier: Scene, storm: Scene, tolerance: Int) -> Bool {
  (first, last) = minutes_of(storm)
  (was, now) = (visits_to(site, earlier), visits_to(site, storm))
  (past, has_ended_early) = past_of(was, now, first, last)
  was.size - past == now.size
    and not has_ended_early
    and was.all(visit => visit.clears <= last)
    and every at, visit in now { is_near(was[past + at], visit, tolerance) }
}

pub fn expected_changes(
  sites: [Site],
  earlier: Scene,
  storm: Scene,
  clock: WallClock? = none,
  tolerance: Int? = none,
) -> Text {
  (first, last) = minutes_of(earlier)
  dial = Dial { clock, first: minutes_of(storm).0 }
  since = "from the previous forecast ({dial.after("minutes", first)} to {dial.time(last)})\n"
  var rows = List<List<Text>>(), left_out = 0, footer = ""
  for site in sites {
    own = change_rows(site, earlier, storm, dial)
    if own.is_empty() { continue }
    if tolerance is some(minutes) and may_be_left_out(site, earlier, storm, minutes) {
      left_out += 1
      noun = if left_out == 1 { "place" } else { "places" }
      footer = "Left out: {left_out} {noun} that moved by {minutes} min or less\n"
    } else {
      rows += own
    }
  }

  var check = ""
  if first > dial.first {
    check.add("Check the files: the previous track starts after this one starts.\n")
  }

  if last < dial.first {
    check.add("Check the files: the previous track ends before this one starts.\n")
  }

  if rows.is_empty() {
    return check + if left_out == 0 { "No changes {since}" } else { "Changes {since}{footer}" }
  }

  rows.insert(0, ["Kind", "Place", "Was", "Now", "Change"])
  "{check}Changes {since}{lined_up(rows, 0)}{footer}"
    + marks_under_was(rows, expected_timetable(sites, storm, clock))
}

fn marks_under_was(rows: [List<Text>], timetable: Str) -> Text {
  meanings: List<Text> = [
    "<= The storm is already there when the previous track starts.\n",
    ">= The storm is still there when the previous track ends.\n",
  ]
  needed = meanings.filter(line => {
    mark = line.first_bytes(2)
    rows.any(row => row[2].contains(mark)) and not timetable.contains("\n{mark} The storm")
  })

  if needed.is_empty() { "" } else { "\n{needed.join("")}" }
}
