// Runs the real main on a simulated machine. The tests here are of the command as a whole, and each
// file in command/ has those of one topic.
import server/scenarios { CommandResult, run_command, start_command }
import ./command/samples { five_places, fork }

// The files that a run starts with. Each is on the simulated disk under the name of its field.
pub data Files { places: Text = "", latest: Text = "", earlier: Text = "" }

pub fn with_files(files: Files, scene: fn()) {
  named = [
    ("places", files.places.bytes),
    ("latest", files.latest.bytes),
    ("earlier", files.earlier.bytes),
  ]
  scenarios.run(main, autostart: false, files: named, scene)
}

// Compares the two forecasts, and returns all that's printed below the timetable.
pub fn printed_changes(options: Str = "") -> Text {
  timetable = run_command("places latest").stdout
  whole = run_command("places latest --previous earlier {options}")
  expect (whole.exit_code, whole.stderr) == (0, "")
  whole.stdout.strip_prefix("{timetable}\n") else panic("the timetable comes first, unchanged")
}

test "a file that can't be read, and a wrong command line" with scenarios {
  with_files(Files { places: five_places, latest: fork }, () => {
    expect run_command("places x")
      == CommandResult { exit_code: 2, stderr: "stormline: x: no such file or folder\n" }
    expect run_command("places").exit_code == 2
    expect run_command("--help").stdout.contains("PLACES FORECAST")
  })
}

test "lost output is a failure" with scenarios {
  with_files(Files { places: five_places, latest: fork }, () => {
    process = start_command("places latest")
    process.close_output()
    expect process.wait_for_exit(1m) == 3
  })
}
