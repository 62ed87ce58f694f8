// The files as README.md and NOTES.md describe them. It uses none of the program's code.
//
// It reads a line at a time, and goes on past a wrong one, so that it finds every mistake.
import ./model { is_simple }
import ./model_clock { full_time, short_time }
import ./model_report { Site }

pub data Reading {
  sites: List<Site> = [],
  corners: List<(Int, Int)> = [],
  track: List<(Int, Int, Int)> = [],
  ahead: Int? = none,  // the first track point's zone, if it has one
  wrong_lines: List<Int> = [],
}

data Line { keyword: Text, label: Text, points: List<(Int, Int)> }

fn split_line(text: Str) -> Line? {
  var parts = text.split(':').list()
  body = try parts.pop()
  heading = parts.join(":")
  keyword = try heading.words().first()
  if parts.size > 1 and keyword != "at" { return none }
  var points = List<(Int, Int)>()
  for word in body.words() {
    (x, y) = word.cut(',')
    points.push((try x.to_int(), try (try y).to_int()))
  }

  Line { keyword, label: heading[keyword.size..].trim(), points }
}

// Unicode says that a line has to end at each of these, as it does at a line feed.
pub const other_breaks: List<Text> = ["\r", "\u{b}", "\u{c}", "\u{85}", "\u{2028}", "\u{2029}"]

// Whether an editor may show words from this line on more than one.
fn looks_like_several(line: Str) -> Bool {
  var shown: Text = line
  for mark in other_breaks { shown = shown.replace(mark, "\n") }
  shown.lines().count(part => not part.is_blank()) > 1
}

fn read_lines(text: Str, add: fn(edit Reading, Line) -> Bool) -> Reading {
  var reading = Reading {}
  for at, raw in text.split('\n').list() {
    content = raw.trim()
    is_skipped = content == "" or content[0] == '#'
    is_right = not looks_like_several(content)
      and (is_skipped or (split_line(content) is some(line) and add(edit reading, line)))
    if not is_right { reading.wrong_lines.push(at + 1) }
  }

  reading
}

// The model's names are ASCII, so only their spacing can differ unseen.
fn spaced(name: Str) -> Text { name.split(' ').filter(word => word != "").join(" ") }

fn Reading.add_place(edit self, line: Line) -> Bool {
  fits = (line.keyword == "town" and line.points.size == 1)
    or (line.keyword == "road" and line.points.size > 1)
  is_repeat =
    @sites.any(site => site.kind == line.keyword and spaced(site.name) == spaced(line.label))
  if not fits or is_repeat or line.label == "" { return false }
  @sites.push(Site { kind: line.keyword, name: line.label, points: line.points })
  true
}

fn Reading.add_outline(edit self, line: Line) -> Bool {
  var corners = copy line.points
  corners.dedup()
  if corners.first() == corners.last() { _ = corners.pop() }
  if line.label != "" or not @corners.is_empty() or not is_simple(corners) { return false }
  @corners = corners
  true
}

// The minute and the zone that a label gives, if it's of the same kind as the track's first.
fn Reading.time_of(self, label: Str, last_ahead: Int?) -> (Int, Int?)? {
  if @ahead is none and label.to_int() is some(minute) { return (minute, none) }
  if @ahead is none and not @track.is_empty() { return none }
  if full_time(label) is some((minute, ahead)) { return (minute, ahead) }
  (try short_time(label, (try @track.last()).0, try last_ahead), last_ahead)
}

fn Reading.add_track_point(edit self, line: Line, edit last_ahead: Int?) -> Bool {
  (minute, ahead) = @time_of(line.label, last_ahead) else return false
  [(x, y)] = line.points else return false
  if line.keyword != "at" or @track.any(point => point.0 >= minute) { return false }
  if @track.is_empty() { @ahead = ahead }
  last_ahead = ahead
  @track.push((minute, x, y))
  true
}

pub fn Reading.of_places(text: Str) -> Reading {
  read_lines(text, (edit reading, line) => reading.add_place(line))
}

pub fn Reading.of_forecast(text: Str) -> Reading {
  var last_ahead: Int? = none
  read_lines(text, (edit reading, line) => {
    if line.keyword == "outline" {
      reading.add_outline(line)
    } else {
      reading.add_track_point(line, edit last_ahead)
    }
  })
}
