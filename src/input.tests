import random
import ./model_files { Reading, other_breaks }
import ./model_report { Site }
import ./scenes {
  clock_lines, forecast_lines, place_lines, random_clock, random_scene, random_sites,
}
import ./visits { visits }

fn mistake_text(mistake: Mistake) -> Text {
  if mistake.line is some(line) { "{line}: {mistake.message}" } else { mistake.message }
}

fn places_error(text: Str) -> Text {
  _ = read_places(text) catch mistake { return mistake_text(mistake) }
  "accepted"
}

fn forecast_error(text: Str) -> Text {
  _ = read_forecast(text) catch mistake { return mistake_text(mistake) }
  "accepted"
}

const triangle = "outline: 0,0 4,0 0,4\n"
const odd_break = "there's a line break here that isn't LF or CR LF"

test "places are read past comments, blank lines, tabs and Windows line ends" {
  places =
    read_places("\u{feff}# Coast\r\n\r\n town\tSaint Éloi : -3,+4\r\nroad Route #9: 0,0\t5,6")
  expect places.map(place => place.name) == ["Saint Éloi", "Route #9"]
  expect places[0].segments == [Segment.dot(Point { x: -3, y: 4 })]
  expect places[1].segments == [Segment { from: Point { x: 0, y: 0 }, to: Point { x: 5, y: 6 } }]
}

test "a forecast's outline may come anywhere" {
  forecast = read_forecast("at -5: 1,2\n{triangle}at 30: 7,8\n")
  expect forecast.outline.edges.size == 3
  expect forecast.track.map(at => (at.minute, at.position.x, at.position.y))
    == [(-5, 1, 2), (30, 7, 8)]
}

test "mistakes in places" {
  expect places_error("# None yet\n") == "there are no towns or roads"
  expect places_error("\ntown A 1,2") == "2: expected a colon before the points"
  expect places_error("city A: 1,2") == `1: expected "town NAME:" or "road NAME:"`
  expect places_error("town: 1,2") == "1: a town needs a name"
  expect places_error("town A: 1,2 3,4") == "1: a town needs exactly one point"
  expect places_error("road A: 1,2") == "1: a road needs at least two points"
  expect places_error("town A: 1,2\ntown A: 3,4") == "2: the town on line 1 has the same name"
  expect places_error("town A: 1,2\nroad A: 1,2 3,4") == "accepted"
}

test "a name can't be used twice by typing it another way" {
  again = each("E\u{301}loi Bay", "\u{c9}loi\u{a0}Bay", "\u{c9}loi Bay\u{200e}")
  expect places_error("town \u{c9}loi Bay: 1,2\ntown {again}: 3,4")
    == "2: the town on line 1 has the same name"
}

test "a name that can't be seen is no name" {
  expect places_error("town {each("\u{200e}", "\u{200b}")}: 1,2") == "1: a town needs a name"
}

test "a carriage return can't hide a place or a track point in a comment" {
  refusal = "2: {odd_break}"
  expect places_error("town A: 1,2\n# North\rtown B: 3,4\n") == refusal
  expect forecast_error("at 0: 0,0\n# It veers\rat 5: 9,9\nat 9: 0,1\n{triangle}") == refusal
  expect places_error("# North\r\r\ntown B: 3,4\n# End\r") == "accepted"
}

test "no other kind of line break can hide a place or a track point" {
  mark = each("\u{2028}", "\u{2029}", "\u{85}", "\u{b}", "\u{c}")
  expect places_error("town A: 1,2\n# North{mark}town B: 3,4\n") == "2: {odd_break}"
  expect forecast_error("at 0: 0,0\n# It veers{mark}at 5: 9,9\nat 9: 0,1\n{triangle}")
    == "2: {odd_break}"
  expect places_error("# North{mark}\ntown B: 3,4") == "accepted"
}

test "a town with no point isn't taken for the start of the next one's name" {
  expect places_error("town A{each("\r", "\u{2028}")}town B: 3,4") == "1: {odd_break}"
}

test "mistakes in points" {
  word = each("1", "1,", ",2", "1,2,3")
  expect places_error("town A: {word}") == "1: expected a point such as 12,-5, but found \"{word}\""
}

test "mistakes in numbers" {
  word = each("1.5", "1e3", "x", "9223372036854775808", "-9223372036854775809")
  expected = "1: expected a whole number that fits in 64 bits, but found \"{word}\""
  expect places_error("town A: 0,{word}") == expected
  expect forecast_error("at {word}: 0,0") == expected
}

test "mistakes in a forecast" {
  expect forecast_error("at 0: 0,0\nat 1: 0,0") == "there's no outline"
  expect forecast_error("{triangle}at 0: 0,0") == `a track needs at least two "at" lines`
  expect forecast_error("{triangle}{triangle}") == "2: a forecast has only one outline"
  expect forecast_error("town A: 1,2") == `1: expected "outline:" or "at MINUTE:"`
  expect forecast_error("at 5: 0,0\nat 5: 1,1") == "2: minute 5 isn't later than minute 5"
  expect forecast_error("at 5: 0,0\nat 4: 1,1") == "2: minute 4 isn't later than minute 5"
  expect forecast_error("at 5:") == "1: a minute needs exactly one position"
  expect forecast_error("outline: 0,0 1,1")
    == "1: an outline needs at least three different corners"
  expect forecast_error("outline: 0,0 4,4 4,0 0,4")
    == "1: the outline runs into itself: the edge from 0,0 to 4,4 meets the edge from 4,0 to 0,4"
}

const half_past_two = "at 2027-06-14 14:30 UTC-05:00: 0,0\n"

test "mistakes in clock times are given as they were written" {
  expect forecast_error("at 14:30: 0,0")
    == `1: expected a date, a time and a zone, such as 2027-06-14 23:30 UTC-05:00, but found "14:30"`
  expect forecast_error("at 2027-02-29 14:30 UTC: 0,0")
    == `1: expected a real date from 1900-01-01 to 2999-12-31, but found "2027-02-29 14:30 UTC"`
  expect forecast_error("at 2027-06-14 14:30 CDT: 0,0")
    == "1: expected UTC, UTC+HH:MM or UTC-HH:MM, from UTC-12:00 to UTC+14:00, "
      + `but found "2027-06-14 14:30 CDT"`
  expect forecast_error("{half_past_two}at 24:00: 0,0")
    == `2: expected a time from 00:00 to 23:59, but found "24:00"`
  expect forecast_error("{half_past_two}at 15:00: 0,0\nat 2027-06-14 20:00 UTC+00:00: 0,0")
    == "3: 2027-06-14 20:00 UTC+00:00 isn't later than 15:00"
  expect forecast_error("{half_past_two}at 15:00: 0,0\nat 14:50: 0,0")
    == "3: 14:50 has to be later than 15:00 by less than 12 hours, or have a date and a zone"
  expect forecast_error("{half_past_two}at 15:00:") == "2: a time needs exactly one position"
}

test "a colon in a clock time isn't taken for the one before the position" {
  time = each("15:00", "2027-06-14 21:00 UTC", "2027-06-14 15:00 UTC-05:00")
  expect forecast_error("{half_past_two}at {time} 15,10") == "2: expected a colon before the points"
  expect forecast_error("{triangle}{half_past_two}at {time}:15,10") == "accepted"
  expect forecast_read("{triangle}at 0:0,5\nat 14:30,5").track == [(0, 0, 5), (14, 30, 5)]
}

test "a mixed track is refused at its first point of the other kind" {
  expect forecast_error("{half_past_two}at 15:00: 0,0\nat 15:30,5\nat 99: 0,0")
    == `3: expected a clock time, as the track's first point has, but found "15"`
  time = each("15:00", "2027-06-14 21:00 UTC")
  expect forecast_error("at 0: 0,0\nat 5: 0,0\nat {time}: 0,0\nat 22:00: 0,0")
    == "3: expected bare minutes, as the track's first point has, but found \"{time}\""
}

test "a damaged file is refused or solved, and never panics" (position: u8, new_byte: u8?) {
  var damaged = copy "{triangle}at -5: 0,0\nat 30: 17,8\n|town A: 5,4\nroad B: 0,9 9,0 9,9".bytes
  index = Int(position) % damaged.size
  if new_byte is some(byte) { damaged[index] = byte } else { _ = damaged.remove(index) }
  text = damaged.utf8_lossy()
  (forecast_text, places_text) = text.cut('|')
  forecast = read_forecast(forecast_text) catch _ { return }
  places = read_places(places_text else "") catch _ { return }
  for place in places { _ = visits(forecast, place) }
}

fn pick(edit rng: random.Rng, choices: [Str]) -> Text { choices[rng.below(choices.size)] }

// Writes lines as a person might, with comments, blank lines, odd spacing and either line ending.
fn untidy(edit rng: random.Rng, lines: [Text]) -> Text {
  var text = ""
  for line in lines {
    text.add(pick(edit rng, ["", "", "\n", " \t", "# town X: 1,1\n", " #at 0: 0,0\r\n\r\n"]))
    text.add(line.replace(": ", pick(edit rng, [": ", ":", " :\t "])))
    text.add(pick(edit rng, ["\n", "\r\n", " \n"]))
  }

  if rng.below(2) == 0 { text } else { text.trim_end() }
}

// May repeat a line or lose one, and then makes up to two slips of the keys.
fn mistyped(edit rng: random.Rng, take lines: List<Text>) -> Text {
  if rng.below(5) == 0 {
    lines.insert(rng.below(lines.size), lines[rng.below(lines.size)])
  }

  if rng.below(5) == 0 { _ = lines.remove(rng.below(lines.size)) }

  var text = untidy(edit rng, lines)
  for _ in 0..rng.below(3) {
    from = rng.below(text.size + 1)
    to = min(text.size, from + [0, 1, 1, 4][rng.below(4)])
    slip = pick(edit rng, [
      "", "", " ", "\n", "\r", ":", ",", "#", "-", "+", ".", "0", "7", "x", " 1,1 ",
    ])
    text = "{text[..from]}{slip}{text[to..]}"
  }

  text
}

fn starts(segments: [Segment]) -> List<(Int, Int)> {
  segments.map(segment => (segment.from.x, segment.from.y))
}

// These two give what the program read, in the model's terms.
fn places_read(text: Str) -> Reading {
  sites = read_places(text).map(place => {
    var points = starts(place.segments)
    end = place.segments[place.segments.size - 1].to
    if place.kind == :road { points.push((end.x, end.y)) }
    Site { kind: place.kind.name, name: place.name, points }
  })

  Reading { sites }
}

fn forecast_read(text: Str) -> Reading {
  forecast = read_forecast(text)
  Reading {
    corners: starts(forecast.outline.edges),
    track: forecast.track.map(at => (at.minute, at.position.x, at.position.y)),
    ahead: forecast.zone?.ahead,
  }
}

test "every place, corner and track point that's written is read" (seed: u64) {
  var rng = random.new(seed)
  (sites, storm) = (random_sites(edit rng), random_scene(edit rng))
  expect places_read(untidy(edit rng, place_lines(sites))) == Reading { sites }

  var lines = forecast_lines(storm)
  outline = lines.remove(0)
  lines.insert(rng.below(lines.size + 1), outline)
  expect forecast_read(untidy(edit rng, lines))
    == Reading { corners: storm.corners, track: storm.track }
}

test "a track's instants are the same, whatever zones it's written in" (seed: u64) {
  var rng = random.new(seed)
  (storm, clock) = (random_scene(edit rng), random_clock(edit rng))
  track = storm.track.map(((minute, x, y)) => (clock.zero + minute, x, y))
  for _ in 0..5 {
    expect forecast_read(untidy(edit rng, clock_lines(edit rng, storm, clock)))
      == Reading { corners: storm.corners, track, ahead: clock.ahead }
  }
}

// Each row has some ways to type what a reader sees as one thing, and no two rows look alike.
const look_alikes: List<List<Text>> = [
  ["e"],
  ["E"],
  ["\u{e9}", "e\u{301}", "e\u{200e}\u{301}"],
  ["\u{c5}", "A\u{30a}", "\u{212b}"],
  ["\u{1ec7}", "e\u{323}\u{302}", "e\u{302}\u{323}"],
  ["\u{d55c}", "\u{1112}\u{1161}\u{11ab}"],
  ["a b", "a\u{a0}b", "a\u{202f}b", "a \u{200b} b"],
  ["ab"],
  ["\u{fffd}", "\u{1}", "\u{1b}", "\u{202e}"],
]

const unseen: List<Text> = ["", "", "\u{ad}", "\u{200b}", "\u{200f}", "\u{2060}", "\u{feff}"]

// Types a name that's given as rows of `look_alikes`, in any of the ways that it can be typed.
fn typed(edit rng: random.Rng, name: [Int]) -> Text {
  var text = unseen[rng.below(unseen.size)]
  for row in name {
    text.add(look_alikes[row][rng.below(look_alikes[row].size)])
    text.add(unseen[rng.below(unseen.size)])
  }

  text
}

test "names are refused just when a reader can't see them, or tell them apart" (seed: u64) {
  var rng = random.new(seed)
  for _ in 0..30 {
    first = List.filled_by(1 + rng.below(2), _ => rng.below(look_alikes.size))
    other = List.filled_by(rng.below(3), _ => rng.below(look_alikes.size))
    second = if rng.below(2) == 0 { first } else { other }
    (kind, points) = [("town", "1,2"), ("road", "1,2 3,4")][rng.below(2)]
    names: List<Text> = [typed(edit rng, first), typed(edit rng, second)]
    text = names.map(name => "{kind} {name}: {points}\n").join("")
    if second.is_empty() {
      expect (text, places_error(text)) == (text, "2: a {kind} needs a name")
    } else if second == first {
      expect (text, places_error(text)) == (text, "2: the {kind} on line 1 has the same name")
    } else {
      expect read_places(text).map(place => place.name) == names
    }
  }
}

// Puts comments among the lines, and ends any one line or comment with `mark` in place of LF.
fn with_one_break(edit rng: random.Rng, lines: [Text], mark: Str) -> Text {
  var shown = copy lines
  for _ in 0..rng.below(4) { shown.insert(rng.below(shown.size + 1), "# North") }
  odd = rng.below(shown.size)
  List.filled_by(shown.size, at => "{shown[at]}{if at == odd { mark } else { "\n" }}").join("")
}

test "however its lines end, a file is read as an editor shows it, or refused" (seed: u64) {
  var rng = random.new(seed)
  (sites, storm) = (random_sites(edit rng), random_scene(edit rng))
  whole = Reading { corners: storm.corners, track: storm.track }
  for mark in other_breaks {
    places = with_one_break(edit rng, place_lines(sites), mark)
    forecast = with_one_break(edit rng, forecast_lines(storm), mark)
    has_places = (places_read(places) == Reading { sites }) catch mistake {
      is_fair(mistake, Reading.of_places(places), true)
    }

    has_forecast = (forecast_read(forecast) == whole) catch mistake {
      is_fair(mistake, Reading.of_forecast(forecast), true)
    }

    expect (places, has_places) == (places, true)
    expect (forecast, has_forecast) == (forecast, true)
  }
}

// A refusal names a line that's wrong. If none is, something has to be missing from the file.
fn is_fair(mistake: Mistake, model: Reading, is_whole: Bool) -> Bool {
  if mistake.line is some(line) { return model.wrong_lines.has(line) }
  model.wrong_lines.is_empty() and not is_whole
}

test "mistyped places are read as written, or refused at a line that's wrong" (seed: u64) {
  var rng = random.new(seed)
  for _ in 0..30 {
    text = mistyped(edit rng, place_lines(random_sites(edit rng)))
    model = Reading.of_places(text)
    is_whole = not model.sites.is_empty()
    agrees = (places_read(text) == model and is_whole) catch mistake {
      is_fair(mistake, model, is_whole)
    }

    expect (text, agrees) == (text, true)
  }
}

fn agrees_with_model(text: Str) -> Bool {
  model = Reading.of_forecast(text)
  is_whole = not model.corners.is_empty() and model.track.size >= 2
  (forecast_read(text) == model and is_whole) catch mistake { is_fair(mistake, model, is_whole) }
}

test "a mistyped forecast is read as written, or refused at a line that's wrong" (seed: u64) {
  var rng = random.new(seed)
  for _ in 0..30 {
    text = mistyped(edit rng, forecast_lines(random_scene(edit rng)))
    expect (text, agrees_with_model(text)) == (text, true)
  }
}

// One of its track points may be in bare minutes, too.
fn mistyped_clock_times(edit rng: random.Rng) -> Text {
  (storm, clock) = (random_scene(edit rng), random_clock(edit rng))
  var lines = clock_lines(edit rng, storm, clock)
  odd = rng.below(4 * lines.size)
  if odd < lines.size { lines[odd] = forecast_lines(storm)[odd] }
  mistyped(edit rng, lines)
}

test "mistyped clock times are read as written, or refused at a line that's wrong" (seed: u64) {
  var rng = random.new(seed)
  for _ in 0..30 {
    text = mistyped_clock_times(edit rng)
    expect (text, agrees_with_model(text)) == (text, true)
  }
}

test "the mistyped files include some with no wrong line, one and several" {
  var rng = random.new(1)
  places = List.filled_by(
    300,
    _ => Reading.of_places(mistyped(edit rng, place_lines(random_sites(edit rng)))),
  )
  forecasts = List.filled_by(
    300,
    _ => Reading.of_forecast(mistyped(edit rng, forecast_lines(random_scene(edit rng)))),
  )
  by_clock = List.filled_by(300, _ => Reading.of_forecast(mistyped_clock_times(edit rng)))
  for wrong in 0..=2 {
    expect places.count(model => model.wrong_lines.size == wrong) >= 10
    expect forecasts.count(model => model.wrong_lines.size == wrong) >= 10
    expect by_clock.count(model => model.wrong_lines.size == wrong) >= 10
  }
}
