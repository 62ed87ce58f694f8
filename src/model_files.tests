// The files as README.md and NOTES.md describe them. It uses none of the program's code.
//
// It reads a line at a time, and goes on past a wrong one, so that it finds every mistake.
import ./model { is_simple }
import ./model_report { Site }

pub data Reading {
  sites: List<Site> = [],
  corners: List<(Int, Int)> = [],
  track: List<(Int, Int, Int)> = [],
  wrong_lines: List<Int> = [],
}

data Line { keyword: Text, label: Text, points: List<(Int, Int)> }

fn split_line(text: Str) -> Line? {
  [heading, body] = text.split(':').list() else return none
  keyword = try heading.words().first()
  var points = List<(Int, Int)>()
  for word in body.words() {
    (x, y) = word.cut(',')
    points.push((try x.to_int(), try (try y).to_int()))
  }

  Line { keyword, label: heading[keyword.size..].trim(), points }
}

// Unicode says that a line has to end at each of these, as it does at a line feed.
pub const other_breaks: List<Text> = ["\r", "\u{b}", "\u{c}", "\u{85}", "\u{2028}", "\u{2029}"]

// Whether an editor may show words from this line on more than one.
fn looks_like_several(line: Str) -> Bool {
  var shown: Text = line
  for mark in other_breaks { shown = shown.replace(mark, "\n") }
  shown.lines().count(part => not part.is_blank()) > 1
}

fn read_lines(text: Str, add: fn(edit Reading, Line) -> Bool) -> Reading {
  var reading = Reading {}
  for at, raw in text.split('\n').list() {
    content = raw.trim()
    is_skipped = content == "" or content[0] == '#'
    is_right = not looks_like_several(content)
      and (is_skipped or (split_line(content) is some(line) and add(edit reading, line)))
    if not is_right { reading.wrong_lines.push(at + 1) }
  }

  reading
}

// The model's names are ASCII, so only their spacing can differ unseen.
fn spaced(name: Str) -> Text { name.split(' ').filter(word => word != "").join(" ") }

fn Reading.add_place(edit self, line: Line) -> Bool {
  fits = (line.keyword == "town" and line.points.size == 1)
    or (line.keyword == "road" and line.points.size > 1)
  is_repeat =
    @sites.any(site => site.kind == line.keyword and spaced(site.name) == spaced(line.label))
  if not fits or is_repeat or line.label == "" { return false }
  @sites.push(Site { kind: line.keyword, name: line.label, points: line.points })
  true
}

fn Reading.add_outline(edit self, line: Line) -> Bool {
  var corners = copy line.points
  corners.dedup()
  if corners.first() == corners.last() { _ = corners.pop() }
  if line.label != "" or not @corners.is_empty() or not is_simple(corners) { return false }
  @corners = corners
  true
}

fn Reading.add_track_point(edit self, line: Line) -> Bool {
  minute = line.label.to_int() else return false
  [(x, y)] = line.points else return false
  if line.keyword != "at" or @track.any(point => point.0 >= minute) { return false }
  @track.push((minute, x, y))
  true
}

pub fn Reading.of_places(text: Str) -> Reading {
  read_lines(text, (edit reading, line) => reading.add_place(line))
}

pub fn Reading.of_forecast(text: Str) -> Reading {
  read_lines(text, (edit reading, line) => {
    if line.keyword == "outline" {
      reading.add_outline(line)
    } else {
      reading.add_track_point(line)
    }
  })
}
