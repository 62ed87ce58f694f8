// Random small scenes. The grid is tight, so grazes, parallel edges and stalls are common.
import random
import ./model { Scene, is_simple }
import ./model_clock { WallClock, first_of_month }
import ./model_report { Site }

pub fn random_point(edit rng: random.Rng, size: Int) -> (Int, Int) {
  (rng.below(2 * size + 1) - size, rng.below(2 * size + 1) - size)
}

// Starts from a triangle, and adds corners wherever they keep it simple, which makes it ragged.
fn random_corners(edit rng: random.Rng, size: Int) -> List<(Int, Int)> {
  var corners = List<(Int, Int)>()
  while not is_simple(corners) {
    corners = List.filled_by(3, _ => random_point(edit rng, size))
  }

  for _ in 0..rng.below(25) {
    var grown = copy corners
    grown.insert(rng.below(corners.size), random_point(edit rng, size))
    if is_simple(grown) { corners = grown }
  }

  corners
}

// A saw whose teeth cross the middle of the map, for many visits in one leg.
fn random_saw(edit rng: random.Rng, size: Int) -> List<(Int, Int)> {
  var corners: List<(Int, Int)> = [(size, -size - 1), (-size, -size - 1)]
  for x in -size..=size {
    height = size - rng.below(2)
    corners.push((x, if x % 2 == 0 { height } else { -height }))
  }

  if rng.below(2) == 0 { corners } else { corners.map(((x, y)) => (y, x)) }
}

pub fn random_scene(edit rng: random.Rng) -> Scene {
  size = 2 + rng.below(6)
  longest_leg = [1, 6, 40, 200][rng.below(4)]
  var track = List<(Int, Int, Int)>(), minute = rng.below(40) - 30, position = (0, 0)
  for _ in 0..2 + rng.below(7) {
    if rng.below(6) > 0 { position = random_point(edit rng, size) }
    track.push((minute, position.0, position.1))
    minute += 1 + rng.below(longest_leg)
  }

  place_size = [1, 1, 2, 4][rng.below(4)]
  Scene {
    corners: if rng.below(3) == 0 {
      random_saw(edit rng, size)
    } else {
      random_corners(edit rng, size)
    },
    track,
    place: List.filled_by(place_size, _ => random_point(edit rng, size)),
  }
}

// The same storm, with each track point up to 4 minutes early or late.
pub fn nudged(edit rng: random.Rng, storm: Scene) -> Scene {
  var track = List<(Int, Int, Int)>()
  for (minute, x, y) in storm.track {
    moved = minute + rng.below(9) - 4
    track.push((if track.last() is some(before) { max(moved, before.0 + 1) } else { moved }, x, y))
  }

  Scene { ..storm, track }
}

// It's usually about the size of a nudge.
pub fn random_tolerance(edit rng: random.Rng) -> Int { rng.below([5, 5, 61][rng.below(3)]) }

// Up to six places, whose names aren't in order.
pub fn random_sites(edit rng: random.Rng) -> List<Site> {
  var names: List<Text> = ["A", "Brook End", "Route #9", "town", "at 5", "1,2"]
  rng.shuffle(edit names)
  List.filled_by(1 + rng.below(names.size), at => {
    points = List.filled_by([1, 1, 2, 4][rng.below(4)], _ => random_point(edit rng, 5))
    Site { kind: if points.size == 1 { "town" } else { "road" }, name: names[at], points }
  })
}

pub fn random_ahead(edit rng: random.Rng) -> Int {
  [0, -720, 840, -30, rng.below(1561) - 720, rng.below(1561) - 720][rng.below(6)]
}

// Puts a scene's minute 0 near the midnight that begins a month, often after a February or a year.
pub fn random_clock(edit rng: random.Rng) -> WallClock {
  year = [1901, 1970, 2000, 2028, 2100, 2999, 1901 + rng.below(1099)][rng.below(7)]
  month = [1, 3, 1 + rng.below(12)][rng.below(3)]
  ahead = random_ahead(edit rng)
  WallClock { zero: 1440 * first_of_month(year, month) - ahead + rng.below(90) - 50, ahead }
}

fn points_text(points: [(Int, Int)]) -> Text { points.map(((x, y)) => "{x},{y}").join(" ") }

pub fn place_lines(sites: [Site]) -> List<Text> {
  sites.map(site => "{site.kind} {site.name}: {points_text(site.points)}")
}

// The outline comes first.
pub fn forecast_lines(storm: Scene) -> List<Text> {
  var lines = storm.track.map(((minute, x, y)) => "at {minute}: {x},{y}")
  lines.insert(0, "outline: {points_text(storm.corners)}")
  lines
}

// The same in clock times, starting in `clock`'s zone. Later points are short, or in any zone.
pub fn clock_lines(edit rng: random.Rng, storm: Scene, take clock: WallClock) -> List<Text> {
  var lines: List<Text> = ["outline: {points_text(storm.corners)}"]
  for at, (minute, x, y) in storm.track {
    if at > 0 and rng.below(3) > 0 {
      lines.push("at {clock.short(minute)}: {x},{y}")
    } else {
      if at > 0 { clock.ahead = random_ahead(edit rng) }
      lines.push("at {clock.dated(minute)} {clock.zone()}: {x},{y}")
    }
  }

  lines
}
