import random
import ./input { read_forecast, read_places }
import ./model { Scene }
import ./model_clock { WallClock }
import ./model_report { Site, expected_changes, expected_timetable }
import ./scenes {
  forecast_lines, nudged, place_lines, random_clock, random_scene, random_sites, random_tolerance,
}

fn places_of(sites: [Site]) -> List<Place> { read_places(place_lines(sites).join("\n")) }

fn forecast_of(storm: Scene) -> Forecast { read_forecast(forecast_lines(storm).join("\n")) }

test "the printed timetable is the model's, to the letter" (seed: u64) {
  var rng = random.new(seed)
  for _ in 0..4 {
    (sites, storm) = (random_sites(edit rng), random_scene(edit rng))
    expect report(places_of(sites), forecast_of(storm), none) == expected_timetable(sites, storm)
  }
}

// Another storm altogether, or the same one a little early or late.
fn random_earlier(edit rng: random.Rng, storm: Scene) -> Scene {
  if rng.below(2) == 0 { return random_scene(edit rng) }
  shift = rng.below(13) - 8
  Scene { ..storm, track: storm.track.map(((minute, x, y)) => (minute + shift, x, y)) }
}

test "the printed changes are the model's, to the letter" (seed: u64) {
  var rng = random.new(seed)
  for _ in 0..4 {
    (sites, storm) = (random_sites(edit rng), random_scene(edit rng))
    earlier = random_earlier(edit rng, storm)
    expect report(places_of(sites), forecast_of(storm), forecast_of(earlier))
      == "{expected_timetable(sites, storm)}\n{expected_changes(sites, earlier, storm)}"
  }
}

test "a mark is explained once if it's printed anywhere, and otherwise not at all" (seed: u64) {
  var rng = random.new(seed)
  for _ in 0..4 {
    (sites, storm) = (random_sites(edit rng), random_scene(edit rng))
    (earlier, tolerance) = (random_earlier(edit rng, storm), random_tolerance(edit rng))
    printed = report(places_of(sites), forecast_of(storm), forecast_of(earlier), tolerance)
    for mark in ["<=", ">="] {
      explanations = printed.count("\n{mark} The storm")
      expect explanations == min(1, printed.count(mark) - explanations)
    }
  }
}

fn forecast_on(clock: WallClock, storm: Scene) -> Forecast {
  track = storm.track.map(((minute, x, y)) => (clock.zero + minute, x, y))
  Forecast { ..forecast_of(Scene { ..storm, track }), zone: Zone { ahead: clock.ahead } }
}

test "a report in clock times is the model's for the same bare minutes, to the letter" (seed: u64) {
  var rng = random.new(seed)
  for _ in 0..3 {
    (sites, storm, clock) = (random_sites(edit rng), random_scene(edit rng), random_clock(edit rng))
    earlier = random_earlier(edit rng, storm)
    expect report(places_of(sites), forecast_on(clock, storm), forecast_on(clock, earlier))
      == expected_timetable(sites, storm, clock)
        + "\n"
        + expected_changes(sites, earlier, storm, clock)
  }
}

test "the random comparisons include every kind of change" {
  var rng = random.new(1), printed = ""
  for _ in 0..100 {
    storm = random_scene(edit rng)
    earlier = random_earlier(edit rng, storm)
    printed.add(expected_changes(random_sites(edit rng), earlier, storm))
  }

  phrases = [
    "starts after this one",
    "ends before this one",
    "No changes",
    "(past)",
    "newly in",
    "now not reached",
    "now clear",
    "min earlier",
    "min later",
    "arrives at least",
    "clears at least",
    "arrival time is now",
    "arrival time isn't",
    "clearing time is now",
    "clearing time isn't",
    "1 visit instead",
    "visits instead",
    "the breaks",
    "visit 1 clears",
    "visit 2 arrives",
    "too soon to show",
    "too soon to rule out",
    "when the previous track starts",
    "when the previous track ends",
  ]
  expect phrases.filter(phrase => not printed.contains(phrase)) == []
}

test "a tolerance gives the model's changes, below the same timetable" (seed: u64) {
  var rng = random.new(seed)
  for round in 0..3 {
    (sites, storm) = (random_sites(edit rng), random_scene(edit rng))
    earlier = if round == 0 { random_earlier(edit rng, storm) } else { nudged(edit rng, storm) }
    tolerance = random_tolerance(edit rng)
    expect report(places_of(sites), forecast_of(storm), forecast_of(earlier), tolerance)
      == expected_timetable(sites, storm)
        + "\n"
        + expected_changes(sites, earlier, storm, tolerance: tolerance)
  }
}

test "the random tolerances leave out one place, several and all" {
  var rng = random.new(1), printed = ""
  for _ in 0..100 {
    (sites, storm) = (random_sites(edit rng), random_scene(edit rng))
    (earlier, tolerance) = (nudged(edit rng, storm), random_tolerance(edit rng))
    printed.add(expected_changes(sites, earlier, storm, tolerance: tolerance))
  }

  expect printed.contains("1 place that") and printed.contains("2 places that")
  without_table = printed.count(")\nLeft out")
  below_table = printed.count("Left out") - without_table
  expect without_table >= 10 and below_table >= 10
}

expect left_out_line(1000, 2) == "Left out: 1000 places that moved by 2 min or less\n"
