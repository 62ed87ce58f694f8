// Tracks in clock times, and --zone.
import random
import server/scenarios { CommandResult, run_command }
import ../main { Files, with_files }
import ../model_clock { WallClock }
import ../model_report { expected_changes, expected_timetable }
import ../scenes {
  clock_lines, place_lines, random_ahead, random_clock, random_scene, random_sites,
}
import ./samples { ashby }

const square = "outline: 0,0 10,0 10,10 0,10"
const by_clock = "{square}\nat 2027-06-14 14:00 UTC: 0,0\nat 14:30: 30,0\n"

test "a track in clock times gives a timetable that runs past midnight" with scenarios {
  places = """
    town Ashby: 4,5
    town Brook End: 55,5
    town Carlow: 70,5
    town Dunmore: 200,5
    road Route 9: 85,-20 85,30
    """
  latest = """
    outline: 0,0 10,0 10,10 0,10
    at 2027-06-14 23:30 UTC-05:00: 0,0
    at 00:10: 80,0
    """
  expected = """
    Forecast for 2027-06-14 23:30 to 2027-06-15 00:10 UTC-05:00

     Arrives      Clears  Kind  Place      Visit
     <=23:30       23:32  town  Ashby      1 of 1
       23:52       23:58  town  Brook End  1 of 1
    00:00+1d    00:05+1d  town  Carlow     1 of 1
    00:07+1d  >=00:10+1d  road  Route 9    1 of 1

    <= The storm is already there when the track starts.
    >= The storm is still there when the track ends.

    Not reached by 00:10+1d
    town  Dunmore

    """
  with_files(Files { places, latest }, () => {
    expect run_command("places latest") == CommandResult { stdout: expected }
  })
}

test "short times can run for days, and 2100 isn't a leap year" with scenarios {
  places = """
    town Ashby: 725,5
    town Brook End: 1460,5
    """
  latest = """
    outline: 0,0 10,0 10,10 0,10
    at 2100-02-28 23:50 UTC+00:00: 0,0
    at 11:49: 719,0
    at 23:48: 1438,0
    at 00:30: 1480,0
    """
  expected = """
    Forecast for 2100-02-28 23:50 to 2100-03-02 00:30 UTC

     Arrives    Clears  Kind  Place      Visit
    11:45+1d  11:55+1d  town  Ashby      1 of 1
    00:00+2d  00:10+2d  town  Brook End  1 of 1

    """
  with_files(Files { places, latest }, () => {
    expect run_command("places latest") == CommandResult { stdout: expected }
  })
}

test "a short time that's out of order isn't taken for tomorrow" with scenarios {
  message = "14:20 has to be later than 14:30 by less than 12 hours, or have a date and a zone"
  files = Files { places: ashby, latest: "{by_clock}at 14:20: 80,0\n" }
  with_files(files, () => {
    expect run_command("places latest")
      == CommandResult { exit_code: 1, stderr: "stormline: latest:4: {message}\n" }
  })
}

test "forecasts from different zones and years are compared by their instants" with scenarios {
  places = """
    town Ashby: 24,5
    town Brook End: 60,5
    town Carlow: 70,1
    """
  latest = """
    outline: 26,2 36,2 36,12 26,12
    at 2028-01-01 00:05 UTC+01:00: 26,2
    at 01:15: 96,2
    """
  earlier = """
    outline: 0,0 10,0 10,10 0,10
    at 2027-12-31 22:45 UTC: 0,0
    at 00:15: 90,0
    """
  expected = """
    Forecast for 2028-01-01 00:05 to 2028-01-01 01:15 UTC+01:00

    Arrives  Clears  Kind  Place      Visit
      00:29   00:39  town  Brook End  1 of 1

    Not reached by 01:15
    town  Ashby
    town  Carlow

    Changes from the previous forecast (23:45-1d to 01:15)
    Kind  Place      Was                       Now             Change
    town  Ashby      23:59-1d to 00:09 (past)  none            now clear at 00:05
    town  Brook End  00:35 to 00:45            00:29 to 00:39  arrives 6 min earlier
                                                               clears 6 min earlier
    town  Carlow     00:45 to 00:55            none            now not reached by 01:15

    """
  with_files(Files { places, latest, earlier }, () => {
    expect run_command("places latest --previous earlier") == CommandResult { stdout: expected }
  })
}

test "a storm hasn't changed because the clocks go back" with scenarios {
  places = """
    town Ashby: 30,5
    town Brook End: 75,5
    """
  latest = """
    outline: 0,0 10,0 10,10 0,10
    at 2027-11-07 01:30 UTC-05:00: 0,0
    at 2027-11-07 01:10 UTC-06:00: 40,0
    at 02:00: 90,0
    """
  earlier = """
    outline: 0,0 10,0 10,10 0,10
    at 2027-11-07 06:30 UTC: 0,0
    at 08:00: 90,0
    """
  expected = """
    Forecast for 2027-11-07 01:30 to 2027-11-07 03:00 UTC-05:00

    Arrives  Clears  Kind  Place      Visit
      01:50   02:00  town  Ashby      1 of 1
      02:35   02:45  town  Brook End  1 of 1

    No changes from the previous forecast (01:30 to 03:00)

    """
  with_files(Files { places, latest, earlier }, () => {
    expect run_command("places latest --previous earlier") == CommandResult { stdout: expected }
  })
}

test "a previous forecast of the other kind is refused at its first track point" with scenarios {
  files = Files {
    places: ashby,
    latest: by_clock,
    earlier: "# The last one.\n{square}\nat 0: 0,0\nat 30: 30,0\n",
  }

  with_files(files, () => {
    expect run_command("places latest --previous earlier") == CommandResult {
      exit_code: 1,
      stderr: "stormline: earlier:3: expected a clock time, as the new forecast has, "
        + "but found \"0\"\n",
    }

    expect run_command("places earlier --previous latest") == CommandResult {
      exit_code: 1,
      stderr: "stormline: latest:2: expected bare minutes, as the new forecast has, "
        + "but found \"2027-06-14 14:00 UTC\"\n",
    }
  })
}

test "--zone gives the whole report in that zone" with scenarios {
  places = """
    town Carlow: 61,5
    town Dunmore: 95,5
    """
  latest = """
    outline: 30,0 40,0 40,10 30,10
    at 2028-03-01 03:15 UTC: 30,0
    at 04:00: 75,0
    """
  earlier = """
    outline: 0,0 10,0 10,10 0,10
    at 2028-03-01 03:00 UTC: 0,0
    at 04:30: 90,0
    """
  expected = """
    Forecast for 2028-02-29 23:45 to 2028-03-01 00:30 UTC-03:30

     Arrives    Clears  Kind  Place   Visit
    00:06+1d  00:16+1d  town  Carlow  1 of 1

    Not reached by 00:30+1d
    town  Dunmore

    Changes from the previous forecast (23:30 to 01:00+1d)
    Kind  Place    Was                     Now                   Change
    town  Carlow   00:21+1d to 00:31+1d    00:06+1d to 00:16+1d  arrives 15 min earlier
                                                                 clears 15 min earlier
                                                                 the track ends too soon to rule out a visit after 00:30+1d
    town  Dunmore  00:55+1d to >=01:00+1d  none                  the track ends too soon to show the visit at 00:55+1d

    >= The storm is still there when the previous track ends.

    """
  with_files(Files { places, latest, earlier }, () => {
    expect run_command("places latest --previous earlier --zone UTC-03:30")
      == CommandResult { stdout: expected }
  })
}

test "the zones that are written or printed in never change the instants" (seed: u64)
    with scenarios {
  var rng = random.new(seed)
  (sites, storm, before) = (random_sites(edit rng), random_scene(edit rng), random_scene(edit rng))
  shown = random_clock(edit rng)
  own = WallClock { ..shown, ahead: random_ahead(edit rng) }
  other = WallClock { ..shown, ahead: random_ahead(edit rng) }
  latest = clock_lines(edit rng, storm, own).join("\n")
  earlier = clock_lines(edit rng, before, other).join("\n")
  runs: List<(Text, WallClock)> = [("", own), (" --zone {shown.zone()}", shown)]
  files = Files { places: place_lines(sites).join("\n"), latest, earlier }
  with_files(files, () => {
    for (option, clock) in runs {
      timetable = expected_timetable(sites, storm, clock)
      expect run_command("places latest -p earlier{option}")
        == CommandResult { stdout: "{timetable}\n{expected_changes(sites, before, storm, clock)}" }
    }
  })
}

test "--zone is refused for bare minutes, unless a file has a mistake" with scenarios {
  files = Files { places: ashby, latest: "{square}\nat 0:0,5\nat 14:30,5\n", earlier: by_clock }
  with_files(files, () => {
    for previous in ["", " -p latest"] {
      expect run_command("places latest --zone UTC-05:00{previous}") == CommandResult {
        exit_code: 2,
        stderr: "stormline: --zone needs a forecast in clock times\n",
      }
    }

    for mistaken in ["latest latest", "places latest -p places", "places latest -p earlier"] {
      expect run_command(mistaken).exit_code == 1
      expect run_command("{mistaken} --zone UTC") == run_command(mistaken)
    }
  })
}

test "a ZONE that isn't one is a wrong command line, whatever the files have" with scenarios {
  zone = each("CDT", "UTC+14:01", "UTC-5", "-05:00", "")
  files = Files { places: ashby, latest: each(by_clock, "at") }
  with_files(files, () => {
    refusal = run_command("places latest --zone={zone}")
    expect (refusal.exit_code, refusal.stdout) == (2, "")
    expect refusal.stderr.contains("--zone")
  })
}

test "the help shows the forms of clock times and zones" with scenarios {
  with_files(Files {}, () => {
    help = run_command("--help").stdout
    for form in [
      "at 2027-06-14 23:30 UTC-05:00: 15,10",
      "at 00:10: 45,16",
      "--zone ZONE",
      "UTC+HH:MM",
    ] {
      expect help.contains(form)
    }
  })
}
