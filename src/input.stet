// Reads the files of places and forecasts. Each line has the form `keyword label: x,y x,y ...`.
import unicode
import ./clock { ClockTime, Fault, Zone, means_instant, means_time_of_day, parse_time_of_day }
import ./forecast { Forecast, TrackPoint }
import ./outline { Flaw, Outline }
import ./places { Kind, Place }
import ./plane { Point, Segment }

// `line` counts from 1, and is none if something is missing from the whole file.
pub data Mistake { line: Int?, message: Text }

data Entry { line: Int, keyword: Text, label: Text, points: List<Point> }

fn Entry.mistake(self, message: Str) -> Mistake { Mistake { line: @line, message } }

fn Entry.expected(self, what: Str) -> Mistake {
  @mistake("expected {what}, but found \"{@label}\"")
}

// A track point's time, of either kind.
type TrackTime = bare(Int) | clock(ClockTime)

fn TrackTime.minute(self) -> Int {
  match self {
    :bare(minute) => minute
    :clock(time) => time.minute
  }
}

fn TrackTime.zone(self) -> Zone? {
  if self is :clock(time) { time.zone } else { none }
}

// An "at" line, and the time that its label gives.
data AtLine { entry: read Entry, time: TrackTime }

// A track as it's read. Its first line sets its kind and zone, and the next has to follow its last.
data TrackSoFar { points: List<TrackPoint>, first: AtLine, last: AtLine }

spec fn says_something(line: Str) -> Bool { line.trim().size > 0 and line.trim()[0] != '#' }

// How many lines of a file aren't blank or comments. A byte-order mark isn't part of the first.
spec fn entry_count(text: Str) -> Int {
  text.trim_prefix("\u{feff}").lines().count(line => says_something(line))
}

// Returns a file's text, or fails with the first line that isn't UTF-8.
pub fn decode(contents: [u8]) -> Str {
  // Only a file that isn't UTF-8 is refused, and no byte of any other is changed.
  claim if is_utf8(contents) { succeeds and result.bytes == contents } else { fails }

  if contents.utf8() is some(text) { return text }
  offset = contents.find_invalid_utf8() else panic("what isn't UTF-8 has an invalid byte")
  line = 1 + contents[..offset].count(byte => byte == '\n')
  fail Mistake { line, message: "it isn't UTF-8 text" }
}

pub fn read_places(text: Str) -> List<Place> {
  // There's a place for each line that isn't blank or a comment.
  claim if succeeds { result.size == entry_count(text) }

  var places = List<Place>(), first_lines = Map<(Text, Text), Int>()
  for entry in read_entries(text) {
    places.push(read_place(entry))
    first_line = first_lines.get_or_insert((entry.keyword, as_seen(entry.label)), entry.line)
    if first_line != entry.line {
      fail entry.mistake("the {entry.keyword} on line {first_line} has the same name")
    }
  }

  // An empty timetable would look like an all-clear.
  if places.is_empty() {
    fail Mistake { line: none, message: "there are no towns or roads" }
  }

  places
}

// What a reader sees of a name in the report's tables, however its accents and spaces were typed.
fn as_seen(name: Str) -> Text {
  printed = unicode.format_table([[name]], [])
  visible = unicode.split_where(printed, unicode.is_default_ignorable).join("")
  unicode.nfc(unicode.words(visible).join(" "))
}

fn read_place(entry: Entry) -> Place {
  kind =
    Kind.from_name(entry.keyword) else fail entry.mistake(`expected "town NAME:" or "road NAME:"`)
  if as_seen(entry.label).is_empty() { fail entry.mistake("a {kind.name} needs a name") }

  match kind {
    :town => {
      [point] = entry.points else fail entry.mistake("a town needs exactly one point")
      Place.town(entry.label, point)
    }
    :road => {
      if entry.points.size < 2 { fail entry.mistake("a road needs at least two points") }
      Place.road(entry.label, entry.points)
    }
  }
}

pub fn read_forecast(text: Str) -> Forecast {
  // Each line that isn't blank or a comment is a track point, apart from one for the outline.
  claim if succeeds { result.track.size + 1 == entry_count(text) }

  forecast_from(read_entries(text)).0
}

// Reads a forecast that's to be compared with `latest`.
pub fn read_previous(text: Str, latest: Forecast) -> Forecast {
  // It has a track point for each line too, apart from the outline's.
  claim if succeeds { result.track.size + 1 == entry_count(text) }

  // Clock times are never compared with bare minutes.
  claim if succeeds { (result.zone is none) == (latest.zone is none) }

  entries = read_entries(text)
  (previous, first) = forecast_from(entries)
  if (previous.zone is none) == (latest.zone is none) { return previous }
  kind = if latest.zone is none { "bare minutes" } else { "a clock time" }
  fail first.expected("{kind}, as the new forecast has")
}

// Returns the forecast, and the entry of its first track point.
fn forecast_from(entries: [Entry]) -> (Forecast, read Entry) {
  claim if succeeds { result.0.track.size + 1 == entries.size }

  var drawn: Outline? = none, so_far: TrackSoFar? = none
  for done, entry in entries {
    invariant (so_far?.points.size else 0) == if drawn is none { done } else { done - 1 }

    if entry.keyword == "outline" and entry.label.is_empty() {
      if drawn is not none { fail entry.mistake("a forecast has only one outline") }
      drawn = Outline(entry.points) catch flaw { fail entry.mistake(describe_flaw(flaw)) }
    } else if entry.keyword == "at" {
      if edit so_far is some(track) { track.add(entry) } else { so_far = TrackSoFar(entry) }
    } else {
      fail entry.mistake(`expected "outline:" or "at MINUTE:"`)
    }
  }

  outline = drawn else fail Mistake { line: none, message: "there's no outline" }
  too_short = Mistake { line: none, message: `a track needs at least two "at" lines` }
  TrackSoFar { points, first, .. } = so_far else fail too_short
  if points.size < 2 { fail too_short }
  (Forecast { outline, track: points, zone: first.time.zone() }, first.entry)
}

fn TrackSoFar.new(entry: Entry) -> TrackSoFar {
  at = AtLine { entry, time: read_time(entry, none) }
  TrackSoFar { points: [read_track_point(at)], first: at, last: at }
}

fn TrackSoFar.add(edit self, entry: Entry) {
  from entry

  @last = AtLine { entry, time: read_time(entry, @last) }
  @points.push(read_track_point(@last))
}

fn read_track_point(at: AtLine) -> TrackPoint {
  noun = if at.time is :bare(_) { "minute" } else { "time" }
  [position] = at.entry.points else fail at.entry.mistake("a {noun} needs exactly one position")
  TrackPoint { minute: at.time.minute(), position }
}

fn read_time(entry: Entry, before: AtLine?) -> TrackTime {
  // A time that's out of order, of the other kind or doesn't exist is refused, with its line.
  claim if succeeds and before is some(last) {
    result.minute() > last.time.minute() and (result is :bare(_)) == (last.time is :bare(_))
  }

  claim if succeeds and result is :clock(time) {
    means_instant(entry.label) == time.minute
      or (before?.time is some(:clock(last))
        and last.zone == time.zone
        and time.minute < last.minute + 720
        and means_time_of_day(entry.label) == (time.minute + time.zone.ahead).floor_mod(1440))
  }

  claim if fails Mistake { line, .. } { line == entry.line }

  is_clock_time = entry.label.has(':')
  last = before else {
    if is_clock_time { return :clock(read_full_time(entry)) }
    return :bare(read_number(entry.label, entry.line))
  }

  match last.time {
    :bare(minute) if not is_clock_time => :bare(read_later_minute(entry, minute))
    :clock(time) if is_clock_time => :clock(read_later_clock_time(entry, time, last.entry.label))
    :bare(_) => fail entry.expected("bare minutes, as the track's first point has")
    :clock(_) => fail entry.expected("a clock time, as the track's first point has")
  }
}

fn read_later_minute(entry: Entry, last: Int) -> Int {
  minute = read_number(entry.label, entry.line)
  if minute <= last {
    fail entry.mistake("minute {minute} isn't later than minute {last}")
  }

  minute
}

fn read_later_clock_time(entry: Entry, last: ClockTime, last_written: Str) -> ClockTime {
  if entry.label.words().count() > 1 {
    time = read_full_time(entry)
    if time.minute <= last.minute {
      fail entry.mistake("{entry.label} isn't later than {last_written}")
    }

    return time
  }

  time_of_day = parse_time_of_day(entry.label) else fail entry.expected(Fault.time.expected)
  last.next(time_of_day) else fail entry.mistake(
    "{entry.label} has to be later than {last_written} by less than 12 hours, or have a date and a zone"
  )
}

fn read_full_time(entry: Entry) -> ClockTime {
  ClockTime.parse(entry.label) catch fault { fail entry.expected(fault.expected) }
}

fn describe_flaw(flaw: Flaw) -> Text {
  match flaw {
    :too_few_corners => "an outline needs at least three different corners"
    :touches_itself(a, b) =>
      "the outline runs into itself: {describe_edge(a)} meets {describe_edge(b)}"
  }
}

fn describe_edge(edge: Segment) -> Text {
  "the edge from {edge.from.x},{edge.from.y} to {edge.to.x},{edge.to.y}"
}

// Skips blank lines and comments. A # later in a line may be part of a name.
fn read_entries(text: Str) -> List<Entry> {
  claim if succeeds { result.size == entry_count(text) }

  var entries = List<Entry>()
  for index, raw in text.trim_prefix("\u{feff}").lines() {
    (line, content) = (index + 1, raw.trim())

    // An editor may show what follows as a line of its own, which would be lost without a word.
    if has_inner_break(content) {
      fail Mistake { line, message: "there's a line break here that isn't LF or CR LF" }
    }

    if content.is_empty() or content.starts_with("#") { continue }

    (heading, some(body)) = cut_heading(content)
      else fail Mistake { line, message: "expected a colon before the points" }
    keyword = heading.words().first() else ""
    entries.push(Entry {
      line,
      keyword,
      label: unicode.trim(heading.trim_prefix(keyword)),
      points: body.words().map(word => read_point(word, line)),
    })
  }

  entries
}

// Splits a line at the colon before its points. A clock time has colons of its own, so a track
// point's is its last, unless that's still in the time, as in `at 14:30 5,5`.
fn cut_heading(line: Str) -> (Str, Str?) {
  if line.words().first() != "at" { return line.cut(':') }
  (heading, some(body)) = line.cut_last(':') else return (line, none)
  around = "{heading.last_bytes(2)}:{body.first_bytes(3).trim_end()}"
  if parse_time_of_day(around) is none { (heading, body) } else { (line, none) }
}

// These are the characters, besides LF, at which Unicode ends a line.
fn has_inner_break(line: Str) -> Bool {
  unicode.trim(line).chars
    .any(c => c is '\r' | '\u{b}' | '\u{c}' | '\u{85}' | '\u{2028}' | '\u{2029}')
}

fn read_point(word: Str, line: Int) -> Point {
  if word.split(',').list() is [x, y] and not x.is_empty() and not y.is_empty() {
    return Point { x: read_number(x, line), y: read_number(y, line) }
  }

  fail Mistake { line, message: "expected a point such as 12,-5, but found \"{word}\"" }
}

fn read_number(word: Str, line: Int) -> Int {
  word.to_int() else fail Mistake {
    line,
    message: "expected a whole number that fits in 64 bits, but found \"{word}\"",
  }
}
