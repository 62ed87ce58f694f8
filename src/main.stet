// The command: reads the files, and prints the report.
import cli
import io
import system
import ./input { Mistake, decode, read_forecast, read_places, read_previous }
import ./report { report }

// Prints when a storm would reach and leave each town and road.
data Options {
  places: cli.File,     // lines such as "town Ashby: 12,4" and "road Route 9: 0,0 10,5 20,5"
  forecast: cli.File,   // one line such as "outline: 0,0 9,0 4,7", and lines such as "at 30: 25,5"
  previous: cli.File?,  // also print the changes from this earlier forecast
}

Options is cli.Cli {
  places as "PLACES", forecast as "FORECAST", previous as "-p --previous FORECAST"
}

table Trouble | exit_code: u8 {
  mistake     | 1
  unreadable  | 2
  lost_output | 3
}

data Failure { trouble: Trouble, message: Text }

fn describe_mistake(file: cli.File, mistake: Mistake) -> Text {
  line = if mistake.line is some(number) { ":{number}" } else { "" }
  "{file.text()}{line}: {mistake.message}"
}

fn load<T: Owned>(file: cli.File, parse: fn(Str) -> T fails Mistake) -> T {
  contents = io.read(file.path()) catch e {
    fail Failure { trouble: :unreadable, message: e.unquoted() }
  }

  text = decode(contents) catch mistake {
    fail Failure { trouble: :unreadable, message: describe_mistake(file, mistake) }
  }

  parse(text) catch mistake {
    fail Failure { trouble: :mistake, message: describe_mistake(file, mistake) }
  }
}

fn run(options: Options) {
  // Nothing is printed unless every file has been read without a mistake.
  claim before io.write_stdout(_) { load never failed }
  claim before load(_, _) { io.write_stdout never called }
  claim never uses Stdout except [io.write_stdout]

  places = load(options.places, read_places)
  forecast = load(options.forecast, read_forecast)
  previous = options.previous.map(file => load(file, text => read_previous(text, forecast)))
  io.write_stdout(report(places, forecast, previous)) catch e {
    fail Failure { trouble: :lost_output, message: "the timetable is incomplete: {e.unquoted()}" }
  }
}

fn main() -> u8 {
  options = cli.read<Options>("stormline") catch e { return cli.report(e) }
  run(options) catch failure {
    return io.report(
      failure.trouble.exit_code,
      "stormline: {system.unquoted_line(failure.message)}",
    )
  }

  0
}
