// Leaving out small changes with --tolerance.
import random
import server/scenarios { CommandResult, run_command }
import ../main { Files, printed_changes, with_files }
import ../model_clock { WallClock }
import ../model_report { expected_changes, expected_timetable }
import ../scenes {
  clock_lines, nudged, place_lines, random_ahead, random_clock, random_scene, random_sites,
  random_tolerance,
}
import ./samples { ashby, square_from }

test "--tolerance leaves out small moves, and the columns fit what's left" with scenarios {
  places = """
    town Ashby: 5,5
    town Brook End: 15,5
    town Carlow: 30,5
    town Dunmore: 36,5
    road Route 9: 50,-5 50,15
    town Eastwick: 74,5
    """
  latest = """
    outline: 0,0 10,0 10,10 0,10
    at 0: 0,0
    at 60: 66,0
    """
  earlier = square_from(0, 0, 60)
  expected = """
    Forecast for minutes 0 to 60

    Arrives  Clears  Kind  Place      Visit
        <=0       5  town  Ashby      1 of 1
          4      14  town  Brook End  1 of 1
         18      28  town  Carlow     1 of 1
         23      33  town  Dunmore    1 of 1
         36      46  road  Route 9    1 of 1
         58    >=60  town  Eastwick   1 of 1

    <= The storm is already there when the track starts.
    >= The storm is still there when the track ends.

    Changes from the previous forecast (minutes 0 to 60)
    Kind  Place     Was       Now         Change
    town  Dunmore   26 to 36  23 to 33    arrives 3 min earlier
                                          clears 3 min earlier
    road  Route 9   40 to 50  36 to 46    arrives 4 min earlier
                                          clears 4 min earlier
    town  Eastwick  none      58 to >=60  newly in the path
    Left out: 2 places that moved by 2 min or less

    """
  with_files(Files { places, latest, earlier }, () => {
    expect run_command("places latest --previous earlier --tolerance 2")
      == CommandResult { stdout: expected }
  })
}

test "if every place is left out, the count directly follows the heading" with scenarios {
  places = """
    town Ashby: 18,5
    town Carlow: 40,5
    """
  latest = """
    outline: 14,0 24,0 24,10 14,10
    at 15: 14,0
    at 75: 74,0
    """
  earlier = square_from(0, 0, 60)
  expected = """
    Forecast for minutes 15 to 75

    Arrives  Clears  Kind  Place   Visit
       <=15      19  town  Ashby   1 of 1
         31      41  town  Carlow  1 of 1

    <= The storm is already there when the track starts.

    Changes from the previous forecast (minutes 0 to 60)
    Left out: 2 places that moved by 1 min or less

    """
  with_files(Files { places, latest, earlier }, () => {
    expect run_command("places latest --previous earlier --tolerance 1")
      == CommandResult { stdout: expected }
  })
}

test "a place that's now clear, or whose open time has changed, isn't left out" with scenarios {
  places = """
    town Ashby: 17,5
    town Brook End: 27,5
    town Carlow: 40,5
    town Dunmore: 61,5
    """
  latest = """
    outline: 18,0 28,0 28,10 18,10
    at 15: 18,0
    at 75: 78,0
    """
  earlier = square_from(0, 0, 60)
  expected = """
    Forecast for minutes 15 to 75

    Arrives  Clears  Kind  Place      Visit
       <=15      24  town  Brook End  1 of 1
         27      37  town  Carlow     1 of 1
         48      58  town  Dunmore    1 of 1

    <= The storm is already there when the track starts.

    Not reached by minute 75
    town  Ashby

    Changes from the previous forecast (minutes 0 to 60)
    Kind  Place      Was             Now         Change
    town  Ashby      7 to 17 (past)  none        now clear at minute 15
    town  Brook End  17 to 27        <=15 to 24  arrives at least 2 min earlier
                                                 clears 3 min earlier
    town  Dunmore    51 to >=60      48 to 58    arrives 3 min earlier
                                                 clears at least 2 min earlier
    Left out: 1 place that moved by 5 min or less

    >= The storm is still there when the previous track ends.

    """
  with_files(Files { places, latest, earlier }, () => {
    expect run_command("places latest --previous earlier --tolerance 5")
      == CommandResult { stdout: expected }
  })
}

test "a break that has moved by more than the tolerance keeps its place listed" with scenarios {
  places = """
    town Ashby: 30,4
    town Brook End: 30,16
    town Carlow: 30,10
    """
  latest = """
    outline: 0,0 5,0 5,8 16,8 16,0 20,0 20,20 16,20 16,12 8,12 8,20 0,20
    at 0: 0,0
    at 60: 60,0
    """
  earlier = """
    outline: 0,0 4,0 4,8 16,8 16,0 20,0 20,20 16,20 16,12 4,12 4,20 0,20
    at 0: 0,0
    at 60: 60,0
    """
  expected = """
    Forecast for minutes 0 to 60

    Arrives  Clears  Kind  Place      Visit
         10      14  town  Ashby      1 of 2
         10      14  town  Brook End  1 of 2
         10      30  town  Carlow     1 of 1
         22      30  town  Brook End  2 of 2
         25      30  town  Ashby      2 of 2

    Changes from the previous forecast (minutes 0 to 60)
    Kind  Place      Was       Now       Change
    town  Brook End  10 to 14  10 to 14  the breaks between visits have moved
                     26 to 30  22 to 30  visit 2 arrives 4 min earlier
    Left out: 1 place that moved by 2 min or less

    """
  with_files(Files { places, latest, earlier }, () => {
    expect run_command("places latest --previous earlier --tolerance 2")
      == CommandResult { stdout: expected }
  })
}

test "--tolerance works in clock times" with scenarios {
  places = """
    town Ashby: 25,4
    town Brook End: 45,10
    town Carlow: 45,16
    """
  latest = """
    outline: 17,0 21,0 21,11 33,11 33,0 37,0 37,14 17,14
    at 2027-06-15 04:55 UTC: 17,0
    at 05:55: 77,0
    """
  earlier = """
    outline: 0,0 4,0 4,8 16,8 16,0 20,0 20,20 16,20 16,12 4,12 4,20 0,20
    at 2027-06-14 23:40 UTC-05:00: 0,0
    at 00:40: 60,0
    """
  expected = """
    Forecast for 2027-06-14 23:55 to 2027-06-15 00:55 UTC-05:00

     Arrives    Clears  Kind  Place      Visit
       23:59  00:03+1d  town  Ashby      1 of 1
    00:03+1d  00:07+1d  town  Brook End  1 of 2
    00:19+1d  00:23+1d  town  Brook End  2 of 2

    Not reached by 00:55+1d
    town  Carlow

    Changes from the previous forecast (23:40 to 00:40+1d)
    Kind  Place      Was                   Now                   Change
    town  Brook End  00:05+1d to 00:25+1d  00:03+1d to 00:07+1d  arrives 2 min earlier
                                           00:19+1d to 00:23+1d  clears 2 min earlier
                                                                 2 visits instead of 1
    town  Carlow     00:05+1d to 00:09+1d  none                  now not reached by 00:55+1d
                     00:21+1d to 00:25+1d
    Left out: 1 place that moved by 60 min or less

    """
  with_files(Files { places, latest, earlier }, () => {
    expect run_command("places latest --previous earlier --zone UTC-05:00 --tolerance 60")
      == CommandResult { stdout: expected }
  })
}

test "a tolerance doesn't hide that the track ends too soon" with scenarios {
  expected = """
    Changes from the previous forecast (minutes 0 to 90)
    Kind  Place   Was       Now       Change
    town  Carlow  51 to 61  49 to 59  arrives 2 min earlier
                                      clears 2 min earlier
                                      the track ends too soon to rule out a visit after 60
    Left out: 1 place that moved by 2 min or less

    """
  places = "town Ashby: 60,5\ntown Carlow: 61,5"
  files = Files { places, latest: square_from(17, 15, 60), earlier: square_from(0, 0, 90) }
  with_files(files, () => { expect printed_changes("--tolerance 2") == expected })
}

test "with a tolerance, a forecast still has no changes from itself" with scenarios {
  expected = """
    Forecast for minutes 0 to 60

    Arrives  Clears  Kind  Place   Visit
         20      30  town  Carlow  1 of 1

    No changes from the previous forecast (minutes 0 to 60)

    """
  minutes = each(0, 60)
  files = Files {
    places: "town Carlow: 30,5",
    latest: square_from(0, 0, 60),
    earlier: square_from(0, 0, 60),
  }

  with_files(files, () => {
    expect run_command("places latest --previous earlier --tolerance {minutes}")
      == CommandResult { stdout: expected }
  })
}

test "a tolerance leaves out the same places in any zone" (seed: u64) with scenarios {
  var rng = random.new(seed)
  (sites, storm, clock) = (random_sites(edit rng), random_scene(edit rng), random_clock(edit rng))
  (before, minutes) = (nudged(edit rng, storm), random_tolerance(edit rng))
  other = WallClock { ..clock, ahead: random_ahead(edit rng) }
  latest = clock_lines(edit rng, storm, clock).join("\n")
  earlier = clock_lines(edit rng, before, other).join("\n")
  timetable = expected_timetable(sites, storm, clock)
  expected = "{timetable}\n{expected_changes(sites, before, storm, clock, minutes)}"
  files = Files { places: place_lines(sites).join("\n"), latest, earlier }
  with_files(files, () => {
    expect run_command("places latest -p earlier --tolerance {minutes}")
      == CommandResult { stdout: expected }
  })
}

test "MINUTES has to be a whole number from 0 to 60, whatever the files have" with scenarios {
  minutes = each("61", "-1", "1.5", "2m", "99999999999999999999", "", "61 --tolerance 2")
  files = Files {
    places: each(ashby, "town"),
    latest: square_from(0, 0, 60),
    earlier: square_from(0, 0, 60),
  }

  with_files(files, () => {
    refusal = run_command("places latest --previous earlier --tolerance {minutes}")
    expect (refusal.exit_code, refusal.stdout) == (2, "")
    expect refusal.stderr.contains("--tolerance")
  })
}

test "--tolerance needs --previous, whatever the files have" with scenarios {
  minutes = each(0, 2)
  files = Files { places: each(ashby, "town Carlow 30,5"), latest: square_from(0, 0, 60) }
  with_files(files, () => {
    expect run_command("places latest --tolerance {minutes}") == CommandResult {
      exit_code: 2,
      stderr: "stormline: --tolerance needs --previous (see --help)\n",
    }
  })
}

test "of two tolerances, the last is used" with scenarios {
  files = Files { places: ashby, latest: square_from(1, 0, 60), earlier: square_from(0, 0, 60) }
  with_files(files, () => {
    printed = run_command("places latest -p earlier --tolerance 5 --tolerance 2").stdout
    expect printed.ends_with("Left out: 1 place that moved by 2 min or less\n")
  })
}

test "MINUTES may have a sign and leading zeros, which aren't printed" with scenarios {
  places = "town Ashby: 60,5\ntown Carlow: 61,5"
  expected = """
    Forecast for minutes 15 to 60

    Arrives  Clears  Kind  Place   Visit
         48      58  town  Ashby   1 of 1
         49      59  town  Carlow  1 of 1

    Changes from the previous forecast (minutes 0 to 90)
    Kind  Place   Was       Now       Change
    town  Carlow  51 to 61  49 to 59  arrives 2 min earlier
                                      clears 2 min earlier
                                      the track ends too soon to rule out a visit after 60
    Left out: 1 place that moved by 2 min or less

    """
  files = Files { places, latest: square_from(17, 15, 60), earlier: square_from(0, 0, 90) }
  with_files(files, () => {
    expect run_command("places latest -p earlier --tolerance 1 --tolerance +02")
      == CommandResult { stdout: expected }
  })
}

test "the help shows --tolerance" with scenarios {
  with_files(Files {}, () => {
    expect run_command("--help").stdout.contains("--tolerance MINUTES")
  })
}
