import random
import ./input { read_forecast, read_places }
import ./model { Scene }
import ./model_report { Site, expected_timetable }
import ./scenes { forecast_lines, place_lines, random_scene, random_sites }

fn places_of(sites: [Site]) -> List<Place> { read_places(place_lines(sites).join("\n")) }

fn forecast_of(storm: Scene) -> Forecast { read_forecast(forecast_lines(storm).join("\n")) }

test "the printed timetable is the model's, to the letter" (seed: u64) {
  var rng = random.new(seed)
  for _ in 0..4 {
    (sites, storm) = (random_sites(edit rng), random_scene(edit rng))
    expect report(places_of(sites), forecast_of(storm), none) == expected_timetable(sites, storm)
  }
}
