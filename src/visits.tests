import random
import ./changes { changes }
import ./model { Printed }
import ./scenes { random_point, random_scene }
import ./forecast { TrackPoint }
import ./plane { Point }

fn points(pairs: [(Int, Int)]) -> List<Point> { pairs.map(((x, y)) => Point { x, y }) }

fn storm(corners: [(Int, Int)], track: [(Int, Int, Int)]) -> Forecast {
  Forecast {
    outline: Outline(points(corners)),
    track: track.map(((minute, x, y)) => TrackPoint { minute, position: Point { x, y } }),
  }
}

fn town(x: Int, y: Int) -> Place { Place.town("A", Point { x, y }) }

fn road(pairs: [(Int, Int)]) -> Place { Place.road("A", points(pairs)) }

// Writes each visit as "3-7", with ".." beside a time that's open.
fn times(forecast: Forecast, place: Place) -> Text {
  dots = ["", ".."]
  visits(forecast, place)
    .map(visit => {
      before = dots[if visit.arrives.is_open { 1 } else { 0 }]
      after = dots[if visit.clears.is_open { 1 } else { 0 }]
      "{before}{visit.arrives.minute}-{visit.clears.minute}{after}"
    })
    .join(" ")
}

const square = [(0, 0), (10, 0), (10, 10), (0, 10)]

// It has two prongs that point north, from x = 0 to 2 and from x = 8 to 10.
const fork = [(0, 0), (10, 0), (10, 10), (8, 10), (8, 2), (2, 2), (2, 10), (0, 10)]

test "a storm passes over a town between two track points" {
  expect times(storm(square, [(0, 0, 0), (10, 30, 0)]), town(20, 5)) == "3-7"
  expect times(storm(square, [(0, 0, 0), (1, 1_000_000, 0)]), town(500_000, 5)) == "0-1"
  expect times(storm(square, [(0, 0, 0), (10, 30, 0)]), town(20, 11)) == ""
}

test "the outline is drawn where the track starts" {
  expect times(storm(square, [(0, 5, 5), (10, 35, 5)]), town(20, 5)) == "3-7"
}

test "a corner that grazes a town is a visit" {
  expect times(storm([(0, 0), (10, 0), (5, 5)], [(0, 0, 0), (20, 20, 0)]), town(12, 5)) == "7-7"
}

test "a ragged edge visits twice, unless the printed intervals touch" {
  expect times(storm(fork, [(0, 0, 0), (40, 40, 0)]), town(20, 5)) == "10-12 18-20"
  expect times(storm(fork, [(0, 0, 0), (10, 40, 0)]), town(20, 5)) == "2-3 4-5"
  expect times(storm(fork, [(0, 0, 0), (10, 40, 0)]), town(21, 5)) == "2-6"
}

test "a storm that stalls makes one visit, and one that turns back makes another" {
  stalls = storm(square, [(0, 0, 0), (15, 15, 0), (50, 15, 0), (65, 30, 0)])
  expect times(stalls, town(20, 5)) == "10-55"
  returns = storm(square, [(0, 0, 0), (30, 30, 0), (60, 0, 0)])
  expect times(returns, town(20, 5)) == "10-20 40-50"
}

test "a road is reached while any of it is under the storm" {
  eastward = storm(square, [(0, 0, 0), (100, 100, 0)])
  expect times(eastward, road([(20, -50), (20, 50)])) == "10-20"
  expect times(eastward, road([(20, 4), (22, 6)])) == "10-22"
  expect times(eastward, road([(20, 5), (20, 50), (60, 50), (60, 5)])) == "10-20 50-60"
}

test "a time is open only if the storm is there at that end of the track" {
  expect times(storm(square, [(0, 0, 0), (10, 2, 0)]), town(5, 5)) == "..0-10.."
  expect times(storm(square, [(0, 0, 0), (10, 10, 0)]), town(10, 5)) == "..0-10.."
  expect times(storm(square, [(0, 0, 0), (3, 12, 0)]), town(11, 5)) == "0-3"
}

test "the largest numbers are exact" {
  (low, high) = (Int.min_value(), Int.max_value())
  crossing =
    storm([(low, low), (low + 10, low), (low, low + 10)], [(low, low, low), (high, high, high)])
  expect times(crossing, town(0, 1)) == "-5-0"
  expect times(crossing, town(high, high)) == "{high - 5}-{high}.."
  expect times(crossing, road([(low, high), (high, low)])) == "-6-0"
}

test "visits match the model's" (seed: u64) {
  var rng = random.new(seed)
  for _ in 0..20 {
    scene = random_scene(edit rng)
    place = if scene.place is [(x, y)] { town(x, y) } else { road(scene.place) }
    found = visits(storm(scene.corners, scene.track), place).map(visit => Printed {
      arrives: visit.arrives.minute,
      clears: visit.clears.minute,
      is_there_at_start: visit.arrives.is_open,
      is_there_at_end: visit.clears.is_open,
    })

    expect (scene, found) == (scene, scene.timetable())
  }
}

test "a storm's visits have no changes from themselves" (seed: u64) {
  var rng = random.new(seed)
  for _ in 0..20 {
    scene = random_scene(edit rng)
    place = if scene.place is [(x, y)] { town(x, y) } else { road(scene.place) }
    forecast = storm(scene.corners, scene.track)
    found = visits(forecast, place)
    expect (scene, changes(found, found, forecast.minutes())) == (scene, [])
  }
}

test "a map that's magnified as far as it can be has the same visits" (seed: u64) {
  var rng = random.new(seed)
  scene = random_scene(edit rng)
  scale = Int.max_value() / 8
  large = storm(
    scene.corners.map(((x, y)) => (x * scale, y * scale)),
    scene.track.map(((minute, x, y)) => (minute, x * scale, y * scale)),
  )

  line = scene.place + scene.place[scene.place.size - 1..]
  expect visits(large, road(line.map(((x, y)) => (x * scale, y * scale))))
    == visits(storm(scene.corners, scene.track), road(line))
}

// The same line on a map that's `scale` times the size, with each side cut into that many pieces.
fn cut_up(line: [(Int, Int)], scale: Int) -> List<(Int, Int)> {
  List.filled_by((line.size - 1) * scale + 1, at => {
    (from, to, step) = (line[at / scale], line[at.ceil_div(scale)], at % scale)
    (from.0 * scale + (to.0 - from.0) * step, from.1 * scale + (to.1 - from.1) * step)
  })
}

test "a storm and a road that are cut into several stretches have the same visits" (seed: u64) {
  var rng = random.new(seed)
  (scene, scale) = (random_scene(edit rng), 8 + rng.below(8))
  fine = storm(
    cut_up(scene.corners + scene.corners[..1], scale),
    scene.track.map(((minute, x, y)) => (minute, x * scale, y * scale)),
  )

  line = List.filled_by(5, _ => random_point(edit rng, 5))
  expect visits(fine, road(cut_up(line, scale)))
    == visits(storm(scene.corners, scene.track), road(line))
}

test "the random scenes include misses, instants and repeat visits" {
  var rng = random.new(1)
  timetables = List.filled_by(300, _ => random_scene(edit rng).timetable())
  expect timetables.count(printed => printed.is_empty()) >= 20
  expect timetables.count(printed => printed.size >= 3) >= 20
  expect timetables.count(printed => printed.any(visit => visit.arrives == visit.clears)) >= 5
}
