import ./visits { visits }

fn report(mistake: Mistake) -> Text {
  if mistake.line is some(line) { "{line}: {mistake.message}" } else { mistake.message }
}

fn places_error(text: Str) -> Text {
  _ = read_places(text) catch mistake { return report(mistake) }
  "accepted"
}

fn forecast_error(text: Str) -> Text {
  _ = read_forecast(text) catch mistake { return report(mistake) }
  "accepted"
}

const triangle = "outline: 0,0 4,0 0,4\n"

test "places are read past comments, blank lines, tabs and Windows line ends" {
  places =
    read_places("\u{feff}# Coast\r\n\r\n town\tSaint Éloi : -3,+4\r\nroad Route #9: 0,0\t5,6")
  expect places.map(place => place.name) == ["Saint Éloi", "Route #9"]
  expect places[0].segments == [Segment.dot(Point { x: -3, y: 4 })]
  expect places[1].segments == [Segment { from: Point { x: 0, y: 0 }, to: Point { x: 5, y: 6 } }]
}

test "a forecast's outline may come anywhere" {
  forecast = read_forecast("at -5: 1,2\n{triangle}at 30: 7,8\n")
  expect forecast.outline.edges.size == 3
  expect forecast.track.map(at => (at.minute, at.position.x, at.position.y))
    == [(-5, 1, 2), (30, 7, 8)]
}

test "mistakes in places" {
  expect places_error("# None yet\n") == "there are no towns or roads"
  expect places_error("\ntown A 1,2") == "2: expected a colon before the points"
  expect places_error("city A: 1,2") == `1: expected "town NAME:" or "road NAME:"`
  expect places_error("town: 1,2") == "1: a town needs a name"
  expect places_error("town A: 1,2 3,4") == "1: a town needs exactly one point"
  expect places_error("road A: 1,2") == "1: a road needs at least two points"
  expect places_error("town A: 1,2\ntown A: 3,4") == "2: the town on line 1 has the same name"
  expect places_error("town A: 1,2\nroad A: 1,2 3,4") == "accepted"
}

test "mistakes in points" {
  word = each("1", "1,", ",2", "1,2,3")
  expect places_error("town A: {word}") == "1: expected a point such as 12,-5, but found \"{word}\""
}

test "mistakes in numbers" {
  word = each("1.5", "1e3", "x", "9223372036854775808", "-9223372036854775809")
  expected = "1: expected a whole number that fits in 64 bits, but found \"{word}\""
  expect places_error("town A: 0,{word}") == expected
  expect forecast_error("at {word}: 0,0") == expected
}

test "mistakes in a forecast" {
  expect forecast_error("at 0: 0,0\nat 1: 0,0") == "there's no outline"
  expect forecast_error("{triangle}at 0: 0,0") == `a track needs at least two "at" lines`
  expect forecast_error("{triangle}{triangle}") == "2: a forecast has only one outline"
  expect forecast_error("town A: 1,2") == `1: expected "outline:" or "at MINUTE:"`
  expect forecast_error("at 5: 0,0\nat 5: 1,1") == "2: minute 5 isn't later than minute 5"
  expect forecast_error("at 5: 0,0\nat 4: 1,1") == "2: minute 4 isn't later than minute 5"
  expect forecast_error("at 5:") == "1: a minute needs exactly one position"
  expect forecast_error("outline: 0,0 1,1")
    == "1: an outline needs at least three different corners"
  expect forecast_error("outline: 0,0 4,4 4,0 0,4")
    == "1: the outline runs into itself: the edge from 0,0 to 4,4 meets the edge from 4,0 to 0,4"
}

test "a damaged file is refused or solved, and never panics" (position: u8, new_byte: u8?) {
  var damaged = copy "{triangle}at -5: 0,0\nat 30: 17,8\n|town A: 5,4\nroad B: 0,9 9,0 9,9".bytes
  index = Int(position) % damaged.size
  if new_byte is some(byte) { damaged[index] = byte } else { _ = damaged.remove(index) }
  text = damaged.utf8_lossy()
  (forecast_text, places_text) = text.cut('|')
  forecast = read_forecast(forecast_text) catch _ { return }
  places = read_places(places_text else "") catch _ { return }
  for place in places { _ = visits(forecast, place) }
}
