// The command: reads the files, and prints the report.
import cli
import io
import system
import ./clock { Zone }
import ./forecast { Forecast }
import ./input { Mistake, decode, read_forecast, read_places, read_previous }
import ./report { report }
import ./tolerance { Tolerance }

// Prints when a storm would reach and leave each town and road.
//
// A track is all in bare minutes, or all in clock times. Those begin with a full time, such as
// "at 2027-06-14 23:30 UTC-05:00: 15,10". A later point may have a short one, such as
// "at 00:10: 45,16", if it's less than 12 hours after the point before, in that point's zone.
data Options {
  places: cli.File,     // lines such as "town Ashby: 12,4" and "road Route 9: 0,0 10,5 20,5"
  forecast: cli.File,   // one line such as "outline: 0,0 9,0 4,7", and lines such as "at 30: 25,5"
  previous: cli.File?,  // also print the changes from this earlier forecast
  zone: Zone?,          // print clock times in this zone: UTC, UTC+HH:MM or UTC-HH:MM

  // with --previous, leave out places that moved by MINUTES or less (0 to 60)
  tolerances: List<Tolerance>,
} where tolerances.is_empty() or previous is not none, "--tolerance needs --previous"

Options is cli.Cli {
  places as "PLACES",
  forecast as "FORECAST",
  previous as "-p --previous FORECAST",
  zone as "--zone ZONE",
  tolerances as "--tolerance MINUTES"
}

table Trouble  | exit_code: u8 {
  mistake      | 1
  unreadable   | 2
  wrong_option | 2
  lost_output  | 3
}

data Failure { trouble: Trouble, message: Text }

fn describe_mistake(file: cli.File, mistake: Mistake) -> Text {
  line = if mistake.line is some(number) { ":{number}" } else { "" }
  "{file.text()}{line}: {mistake.message}"
}

fn load<T: Owned>(file: cli.File, parse: fn(Str) -> T fails Mistake) -> T {
  contents = io.read(file.path()) catch e {
    fail Failure { trouble: :unreadable, message: e.unquoted() }
  }

  text = decode(contents) catch mistake {
    fail Failure { trouble: :unreadable, message: describe_mistake(file, mistake) }
  }

  parse(text) catch mistake {
    fail Failure { trouble: :mistake, message: describe_mistake(file, mistake) }
  }
}

// Returns the same forecast, to be reported in the zone that --zone gives, if any.
fn with_zone(take forecast: Forecast, chosen: Zone?) -> Forecast {
  if chosen is none { return forecast }
  if forecast.zone is none {
    fail Failure { trouble: :wrong_option, message: "--zone needs a forecast in clock times" }
  }

  Forecast { ..forecast, zone: chosen }
}

fn run(options: Options) {
  // Nothing is printed unless every file has been read without a mistake.
  claim before io.write_stdout(_) { load never failed }
  claim before load(_, _) { io.write_stdout never called }
  claim never uses Stdout except [io.write_stdout]

  places = load(options.places, read_places)
  forecast = load(options.forecast, read_forecast)
  previous = options.previous.map(file => load(file, text => read_previous(text, forecast)))
  latest = with_zone(forecast, options.zone)
  tolerance = options.tolerances.last()  // It's a list so that every one that's given is checked.
  io.write_stdout(report(places, latest, previous, tolerance)) catch e {
    fail Failure { trouble: :lost_output, message: "the timetable is incomplete: {e.unquoted()}" }
  }
}

fn main() -> u8 {
  options = cli.read<Options>("stormline") catch e { return cli.report(e) }
  run(options) catch failure {
    return io.report(
      failure.trouble.exit_code,
      "stormline: {system.unquoted_line(failure.message)}",
    )
  }

  0
}
