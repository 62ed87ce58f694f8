// Runs the real main on a simulated machine. The tests here are of the command as a whole, and each
// file in command/ has those of one topic.
import random
import server/scenarios { CommandResult, run_command, start_command }
import ./model_clock { WallClock }
import ./model_report { expected_changes, expected_timetable }
import ./scenes {
  clock_lines, nudged, place_lines, random_ahead, random_clock, random_scene, random_sites,
  random_tolerance,
}
import ./command/samples { ashby, five_places, fork, fork_from, loop_road, square_from }

// The files that a run starts with. Each is on the simulated disk under the name of its field.
pub data Files { places: Text = "", latest: Text = "", earlier: Text = "" }

pub fn with_files(files: Files, scene: fn()) {
  named = [
    ("places", files.places.bytes),
    ("latest", files.latest.bytes),
    ("earlier", files.earlier.bytes),
  ]
  scenarios.run(main, autostart: false, files: named, scene)
}

// Compares the two forecasts, and returns all that's printed below the timetable.
pub fn printed_changes(options: Str = "") -> Text {
  timetable = run_command("places latest").stdout
  whole = run_command("places latest --previous earlier {options}")
  expect (whole.exit_code, whole.stderr) == (0, "")
  whole.stdout.strip_prefix("{timetable}\n") else panic("the timetable comes first, unchanged")
}

test "changes from a slower storm follow the timetable" with scenarios {
  expected = """
    Changes from the previous forecast (minutes -10 to 100)
    Kind  Place  Was          Now        Change
    town  Far    90 to >=100  none       the track ends too soon to show the visit at 90
    town  Notch  10 to 20     5 to 6     arrives 5 min earlier
                              9 to 10    clears 10 min earlier
                                         2 visits instead of 1
                                         the track ends too soon to rule out a visit after 15
    road  Ring   15 to 40     7 to >=15  arrives 8 min earlier
                                         clearing time isn't known

    """
  slower = "outline: -10,0 0,0 0,10 -10,10\nat -10: 0,0\nat 100: 110,0"
  files = Files { places: five_places, latest: fork, earlier: slower }
  with_files(files, () => { expect printed_changes() == expected })
}

test "changes from a storm that went north" with scenarios {
  expected = """
    Changes from the previous forecast (minutes -20 to 10)
    Kind  Place  Was           Now        Change
    town  Notch  none          5 to 6     newly in the path
                               9 to 10
    road  Ring   none          7 to >=15  newly in the path
    town  Home   <=-20 to -19  <=0 to 1   clears 20 min later
    town  Aside  9 to >=10     none       now not reached by minute 15

    """
  north = "outline: 0,0 2,0 2,2 0,2\nat -20: 0,0\nat 0: 0,49\nat 10: 20,49"
  files = Files { places: five_places, latest: fork, earlier: north }
  with_files(files, () => { expect printed_changes() == expected })
}

test "a forecast has no changes from itself" with scenarios {
  files = Files { places: five_places, latest: fork, earlier: fork }
  with_files(files, () => {
    expect printed_changes() == "No changes from the previous forecast (minutes 0 to 15)\n"
  })
}

test "a storm that runs early has cleared once, and comes back earlier" with scenarios {
  expected = """
    Changes from the previous forecast (minutes 0 to 40)
    Kind  Place  Was              Now       Change
    town  Ashby  10 to 12 (past)  16 to 18  now clear at minute 11
                 18 to 20                   arrives 2 min earlier
                                            clears 2 min earlier

    """
  files = Files { places: ashby, latest: fork_from(13, 11, 41), earlier: fork_from(0, 0, 40) }
  with_files(files, () => { expect printed_changes() == expected })
}

test "a place that the storm has already crossed is clear, and not called off" with scenarios {
  expected = """
    Changes from the previous forecast (minutes 0 to 50)
    Kind  Place   Was              Now       Change
    town  Ashby   10 to 20 (past)  none      now clear at minute 15
    town  Carlow  30 to 40         23 to 33  arrives 7 min earlier
                                             clears 7 min earlier

    """
  files = Files {
    places: "{ashby}\ntown Carlow: 40,5",
    latest: square_from(22, 15, 45),
    earlier: square_from(0, 0, 50),
  }

  with_files(files, () => { expect printed_changes() == expected })
}

test "a visit ends early, and the next is beyond the track" with scenarios {
  expected = """
    Changes from the previous forecast (minutes 0 to 90)
    Kind  Place  Was              Now   Change
    road  Loop   10 to 20 (past)  none  now clear at minute 15
                 70 to 80               the track ends too soon to show the visit at 70

    """
  files = Files {
    places: loop_road,
    latest: square_from(22, 15, 60),
    earlier: square_from(0, 0, 90),
  }

  with_files(files, () => { expect printed_changes() == expected })
}

test "a visit that was due to have begun is only late, if none has gone" with scenarios {
  expected = """
    Changes from the previous forecast (minutes 0 to 40)
    Kind  Place  Was       Now       Change
    town  Ashby  10 to 12  12 to 14  arrives 2 min later
                 18 to 20  20 to 22  clears 2 min later
                                     the breaks between visits have moved
                                     visit 1 clears 2 min later

    """
  files = Files { places: ashby, latest: fork_from(9, 11, 41), earlier: fork_from(0, 0, 40) }
  with_files(files, () => { expect printed_changes() == expected })
}

test "a visit beyond the track doesn't make a late one look ended" with scenarios {
  expected = """
    Changes from the previous forecast (minutes 0 to 90)
    Kind  Place  Was       Now       Change
    road  Loop   10 to 20  18 to 28  arrives 8 min later
                 70 to 80            clears 8 min later
                                     the track ends too soon to show the visit at 70

    """
  files = Files {
    places: loop_road,
    latest: square_from(7, 15, 60),
    earlier: square_from(0, 0, 90),
  }

  with_files(files, () => { expect printed_changes() == expected })
}

test "a storm that lingers clears later, and isn't new" with scenarios {
  expected = """
    Changes from the previous forecast (minutes 0 to 40)
    Kind  Place    Was       Now         Change
    town  Ashby    10 to 20  <=22 to 25  clears 5 min later
    town  Dunmore  none      55 to 65    newly in the path

    """
  files = Files {
    places: "{ashby}\ntown Dunmore: 60,5",
    latest: square_from(17, 22, 72),
    earlier: square_from(0, 0, 40),
  }

  with_files(files, () => { expect printed_changes() == expected })
}

test "a storm whose visits are all late arrives later" with scenarios {
  expected = """
    Changes from the previous forecast (minutes 0 to 40)
    Kind  Place  Was       Now       Change
    town  Ashby  10 to 12  30 to 32  arrives 20 min later
                 18 to 20  38 to 40  clears 20 min later
                                     the breaks between visits have moved
                                     visit 1 clears 20 min later

    """
  files = Files { places: ashby, latest: fork_from(5, 25, 55), earlier: fork_from(0, 0, 40) }
  with_files(files, () => { expect printed_changes() == expected })
}

test "a late visit is compared with the last old one" with scenarios {
  expected = """
    Changes from the previous forecast (minutes 0 to 40)
    Kind  Place  Was              Now       Change
    town  Ashby  10 to 12 (past)  25 to 27  arrives 7 min later
                 18 to 20                   clears 7 min later

    """
  files = Files { places: ashby, latest: fork_from(15, 22, 52), earlier: fork_from(0, 0, 40) }
  with_files(files, () => { expect printed_changes() == expected })
}

test "a track that starts in a break which was rounded shut reports a later arrival"
    with scenarios {
  expected = """
    Changes from the previous forecast (minutes 0 to 10)
    Kind  Place  Was     Now     Change
    town  Ashby  2 to 6  4 to 6  arrives 2 min later

    """
  earlier = "outline: 0,0 10,0 10,10 8,10 8,2 2,2 2,10 0,10\nat 0: 0,0\nat 10: 40,0"
  latest = "outline: 16,0 26,0 26,10 24,10 24,2 18,2 18,10 16,10\nat 4: 16,0\nat 10: 40,0"
  files = Files { places: "town Ashby: 21,5", latest, earlier }
  with_files(files, () => { expect printed_changes() == expected })
}

test "a visit beyond the track is compared, if the new track has a visit to spare" with scenarios {
  expected = """
    Changes from the previous forecast (minutes 0 to 90)
    Kind  Place  Was       Now       Change
    road  Loop   10 to 20  10 to 12  clears 60 min earlier
                 70 to 80  18 to 20  the breaks between visits have moved
                                     visit 2 arrives 52 min earlier
                                     the track ends too soon to rule out a visit after 60

    """
  files = Files { places: loop_road, latest: fork_from(5, 5, 60), earlier: square_from(0, 0, 90) }
  with_files(files, () => { expect printed_changes() == expected })
}

test "a slow storm that hasn't arrived when a short track ends isn't ruled out" with scenarios {
  expected = """
    Changes from the previous forecast (minutes 0 to 90)
    Kind  Place  Was              Now   Change
    town  Ashby  10 to 20 (past)  none  now clear at minute 11
                                        the track ends too soon to rule out a visit after 15

    """
  files = Files {
    places: ashby,
    latest: square_from(each(0, 4), 11, 15),
    earlier: square_from(0, 0, 90),
  }

  with_files(files, () => { expect printed_changes() == expected })
}

test "a slow storm is only called clear, if it was due to clear by the track's end" with scenarios {
  expected = """
    Changes from the previous forecast (minutes 0 to 90)
    Kind  Place  Was              Now   Change
    town  Ashby  10 to 20 (past)  none  now clear at minute 11

    """
  files = Files { places: ashby, latest: square_from(0, 11, 20), earlier: square_from(0, 0, 90) }
  with_files(files, () => { expect printed_changes() == expected })
}

test "a second visit that only a longer track shows is taken for a late one" with scenarios {
  expected = """
    Changes from the previous forecast (minutes 0 to 50)
    Kind  Place  Was       Now       Change
    road  Loop   10 to 20  70 to 80  arrives 60 min later
                                     clears 60 min later

    """
  files = Files {
    places: loop_road,
    latest: square_from(30, 30, 90),
    earlier: square_from(0, 0, 50),
  }

  with_files(files, () => { expect printed_changes() == expected })
}

test "a track that ends in a break which was rounded shut reports an earlier clearing"
    with scenarios {
  expected = """
    Changes from the previous forecast (minutes 0 to 10)
    Kind  Place  Was     Now     Change
    town  Ashby  2 to 6  2 to 4  clears 2 min earlier
                                 the track ends too soon to rule out a visit after 4

    """
  start = "outline: 0,0 10,0 10,10 8,10 8,2 2,2 2,10 0,10\nat 0: 0,0"
  files = Files {
    places: "town Ashby: 21,5",
    latest: "{start}\nat 4: 16,0",
    earlier: "{start}\nat 10: 40,0",
  }

  with_files(files, () => { expect printed_changes() == expected })
}

test "a place that was due to clear after the new track's end is warned, and only once"
    with scenarios {
  places = """
    town Ashby: 60,5
    town Carlow: 61,5
    town Dunmore: 72,5
    town Eastwick: 75,5
    town Fenton: 80,5
    town Garth: 88,5
    """
  expected = """
    Changes from the previous forecast (minutes 0 to 90)
    Kind  Place     Was       Now         Change
    town  Ashby     50 to 60  35 to 45    arrives 15 min earlier
                                          clears 15 min earlier
    town  Carlow    51 to 61  36 to 46    arrives 15 min earlier
                                          clears 15 min earlier
                                          the track ends too soon to rule out a visit after 60
    town  Dunmore   62 to 72  47 to 57    arrives 15 min earlier
                                          clears 15 min earlier
                                          the track ends too soon to rule out a visit after 60
    town  Eastwick  65 to 75  50 to >=60  arrives 15 min earlier
                                          clearing time isn't known
    town  Fenton    70 to 80  55 to >=60  arrives 15 min earlier
                                          clearing time isn't known
    town  Garth     78 to 88  none        the track ends too soon to show the visit at 78

    """
  files = Files { places, latest: square_from(30, 15, 60), earlier: square_from(0, 0, 90) }
  with_files(files, () => { expect printed_changes() == expected })
}

test "a place that's now not reached by the track's end needs no other warning" with scenarios {
  places = "town Ashby: 40,5\ntown Carlow: 65,5"
  expected = """
    Changes from the previous forecast (minutes 0 to 90)
    Kind  Place   Was       Now       Change
    town  Ashby   30 to 40  40 to 50  arrives 10 min later
                                      clears 10 min later
    town  Carlow  55 to 65  none      now not reached by minute 60

    """
  files = Files { places, latest: square_from(5, 15, 60), earlier: square_from(0, 0, 90) }
  with_files(files, () => { expect printed_changes() == expected })
}

test "an old clearing that's marked >= only earns a warning if it's after the new track's end"
    with scenarios {
  after_the_end = """
    Changes from the previous forecast (minutes 0 to 61)
    Kind  Place  Was         Now       Change
    town  Ashby  56 to >=61  46 to 56  arrives 10 min earlier
                                       clears at least 5 min earlier
                                       the track ends too soon to rule out a visit after 60

    >= The storm is still there when the previous track ends.

    """
  at_the_end = """
    Changes from the previous forecast (minutes 0 to 60)
    Kind  Place  Was         Now       Change
    town  Ashby  56 to >=60  46 to 56  arrives 10 min earlier
                                       clears at least 4 min earlier

    >= The storm is still there when the previous track ends.

    """
  (last, expected) = each((61, after_the_end), (60, at_the_end))
  (latest, earlier) = (square_from(25, 15, 60), square_from(0, 0, last))
  with_files(Files { places: "town Ashby: 66,5", latest, earlier }, () => {
    expect printed_changes() == expected
  })
}

test "a file that can't be read, and a wrong command line" with scenarios {
  with_files(Files { places: five_places, latest: fork }, () => {
    expect run_command("places x")
      == CommandResult { exit_code: 2, stderr: "stormline: x: no such file or folder\n" }
    expect run_command("places").exit_code == 2
    expect run_command("--help").stdout.contains("PLACES FORECAST")
  })
}

test "lost output is a failure" with scenarios {
  with_files(Files { places: five_places, latest: fork }, () => {
    process = start_command("places latest")
    process.close_output()
    expect process.wait_for_exit(1m) == 3
  })
}

test "--tolerance leaves out small moves, and the columns fit what's left" with scenarios {
  places = """
    town Ashby: 5,5
    town Brook End: 15,5
    town Carlow: 30,5
    town Dunmore: 36,5
    road Route 9: 50,-5 50,15
    town Eastwick: 74,5
    """
  latest = """
    outline: 0,0 10,0 10,10 0,10
    at 0: 0,0
    at 60: 66,0
    """
  earlier = square_from(0, 0, 60)
  expected = """
    Forecast for minutes 0 to 60

    Arrives  Clears  Kind  Place      Visit
        <=0       5  town  Ashby      1 of 1
          4      14  town  Brook End  1 of 1
         18      28  town  Carlow     1 of 1
         23      33  town  Dunmore    1 of 1
         36      46  road  Route 9    1 of 1
         58    >=60  town  Eastwick   1 of 1

    <= The storm is already there when the track starts.
    >= The storm is still there when the track ends.

    Changes from the previous forecast (minutes 0 to 60)
    Kind  Place     Was       Now         Change
    town  Dunmore   26 to 36  23 to 33    arrives 3 min earlier
                                          clears 3 min earlier
    road  Route 9   40 to 50  36 to 46    arrives 4 min earlier
                                          clears 4 min earlier
    town  Eastwick  none      58 to >=60  newly in the path
    Left out: 2 places that moved by 2 min or less

    """
  with_files(Files { places, latest, earlier }, () => {
    expect run_command("places latest --previous earlier --tolerance 2")
      == CommandResult { stdout: expected }
  })
}

test "if every place is left out, the count directly follows the heading" with scenarios {
  places = """
    town Ashby: 18,5
    town Carlow: 40,5
    """
  latest = """
    outline: 14,0 24,0 24,10 14,10
    at 15: 14,0
    at 75: 74,0
    """
  earlier = square_from(0, 0, 60)
  expected = """
    Forecast for minutes 15 to 75

    Arrives  Clears  Kind  Place   Visit
       <=15      19  town  Ashby   1 of 1
         31      41  town  Carlow  1 of 1

    <= The storm is already there when the track starts.

    Changes from the previous forecast (minutes 0 to 60)
    Left out: 2 places that moved by 1 min or less

    """
  with_files(Files { places, latest, earlier }, () => {
    expect run_command("places latest --previous earlier --tolerance 1")
      == CommandResult { stdout: expected }
  })
}

test "a place that's now clear, or whose open time has changed, isn't left out" with scenarios {
  places = """
    town Ashby: 17,5
    town Brook End: 27,5
    town Carlow: 40,5
    town Dunmore: 61,5
    """
  latest = """
    outline: 18,0 28,0 28,10 18,10
    at 15: 18,0
    at 75: 78,0
    """
  earlier = square_from(0, 0, 60)
  expected = """
    Forecast for minutes 15 to 75

    Arrives  Clears  Kind  Place      Visit
       <=15      24  town  Brook End  1 of 1
         27      37  town  Carlow     1 of 1
         48      58  town  Dunmore    1 of 1

    <= The storm is already there when the track starts.

    Not reached by minute 75
    town  Ashby

    Changes from the previous forecast (minutes 0 to 60)
    Kind  Place      Was             Now         Change
    town  Ashby      7 to 17 (past)  none        now clear at minute 15
    town  Brook End  17 to 27        <=15 to 24  arrives at least 2 min earlier
                                                 clears 3 min earlier
    town  Dunmore    51 to >=60      48 to 58    arrives 3 min earlier
                                                 clears at least 2 min earlier
    Left out: 1 place that moved by 5 min or less

    >= The storm is still there when the previous track ends.

    """
  with_files(Files { places, latest, earlier }, () => {
    expect run_command("places latest --previous earlier --tolerance 5")
      == CommandResult { stdout: expected }
  })
}

test "a break that has moved by more than the tolerance keeps its place listed" with scenarios {
  places = """
    town Ashby: 30,4
    town Brook End: 30,16
    town Carlow: 30,10
    """
  latest = """
    outline: 0,0 5,0 5,8 16,8 16,0 20,0 20,20 16,20 16,12 8,12 8,20 0,20
    at 0: 0,0
    at 60: 60,0
    """
  earlier = """
    outline: 0,0 4,0 4,8 16,8 16,0 20,0 20,20 16,20 16,12 4,12 4,20 0,20
    at 0: 0,0
    at 60: 60,0
    """
  expected = """
    Forecast for minutes 0 to 60

    Arrives  Clears  Kind  Place      Visit
         10      14  town  Ashby      1 of 2
         10      14  town  Brook End  1 of 2
         10      30  town  Carlow     1 of 1
         22      30  town  Brook End  2 of 2
         25      30  town  Ashby      2 of 2

    Changes from the previous forecast (minutes 0 to 60)
    Kind  Place      Was       Now       Change
    town  Brook End  10 to 14  10 to 14  the breaks between visits have moved
                     26 to 30  22 to 30  visit 2 arrives 4 min earlier
    Left out: 1 place that moved by 2 min or less

    """
  with_files(Files { places, latest, earlier }, () => {
    expect run_command("places latest --previous earlier --tolerance 2")
      == CommandResult { stdout: expected }
  })
}

test "--tolerance works in clock times" with scenarios {
  places = """
    town Ashby: 25,4
    town Brook End: 45,10
    town Carlow: 45,16
    """
  latest = """
    outline: 17,0 21,0 21,11 33,11 33,0 37,0 37,14 17,14
    at 2027-06-15 04:55 UTC: 17,0
    at 05:55: 77,0
    """
  earlier = """
    outline: 0,0 4,0 4,8 16,8 16,0 20,0 20,20 16,20 16,12 4,12 4,20 0,20
    at 2027-06-14 23:40 UTC-05:00: 0,0
    at 00:40: 60,0
    """
  expected = """
    Forecast for 2027-06-14 23:55 to 2027-06-15 00:55 UTC-05:00

     Arrives    Clears  Kind  Place      Visit
       23:59  00:03+1d  town  Ashby      1 of 1
    00:03+1d  00:07+1d  town  Brook End  1 of 2
    00:19+1d  00:23+1d  town  Brook End  2 of 2

    Not reached by 00:55+1d
    town  Carlow

    Changes from the previous forecast (23:40 to 00:40+1d)
    Kind  Place      Was                   Now                   Change
    town  Brook End  00:05+1d to 00:25+1d  00:03+1d to 00:07+1d  arrives 2 min earlier
                                           00:19+1d to 00:23+1d  clears 2 min earlier
                                                                 2 visits instead of 1
    town  Carlow     00:05+1d to 00:09+1d  none                  now not reached by 00:55+1d
                     00:21+1d to 00:25+1d
    Left out: 1 place that moved by 60 min or less

    """
  with_files(Files { places, latest, earlier }, () => {
    expect run_command("places latest --previous earlier --zone UTC-05:00 --tolerance 60")
      == CommandResult { stdout: expected }
  })
}

test "a tolerance doesn't hide that the track ends too soon" with scenarios {
  expected = """
    Changes from the previous forecast (minutes 0 to 90)
    Kind  Place   Was       Now       Change
    town  Carlow  51 to 61  49 to 59  arrives 2 min earlier
                                      clears 2 min earlier
                                      the track ends too soon to rule out a visit after 60
    Left out: 1 place that moved by 2 min or less

    """
  places = "town Ashby: 60,5\ntown Carlow: 61,5"
  files = Files { places, latest: square_from(17, 15, 60), earlier: square_from(0, 0, 90) }
  with_files(files, () => { expect printed_changes("--tolerance 2") == expected })
}

test "with a tolerance, a forecast still has no changes from itself" with scenarios {
  expected = """
    Forecast for minutes 0 to 60

    Arrives  Clears  Kind  Place   Visit
         20      30  town  Carlow  1 of 1

    No changes from the previous forecast (minutes 0 to 60)

    """
  minutes = each(0, 60)
  files = Files {
    places: "town Carlow: 30,5",
    latest: square_from(0, 0, 60),
    earlier: square_from(0, 0, 60),
  }

  with_files(files, () => {
    expect run_command("places latest --previous earlier --tolerance {minutes}")
      == CommandResult { stdout: expected }
  })
}

test "a tolerance leaves out the same places in any zone" (seed: u64) with scenarios {
  var rng = random.new(seed)
  (sites, storm, clock) = (random_sites(edit rng), random_scene(edit rng), random_clock(edit rng))
  (before, minutes) = (nudged(edit rng, storm), random_tolerance(edit rng))
  other = WallClock { ..clock, ahead: random_ahead(edit rng) }
  latest = clock_lines(edit rng, storm, clock).join("\n")
  earlier = clock_lines(edit rng, before, other).join("\n")
  timetable = expected_timetable(sites, storm, clock)
  expected = "{timetable}\n{expected_changes(sites, before, storm, clock, minutes)}"
  files = Files { places: place_lines(sites).join("\n"), latest, earlier }
  with_files(files, () => {
    expect run_command("places latest -p earlier --tolerance {minutes}")
      == CommandResult { stdout: expected }
  })
}

test "MINUTES has to be a whole number from 0 to 60, whatever the files have" with scenarios {
  minutes = each("61", "-1", "1.5", "2m", "99999999999999999999", "", "61 --tolerance 2")
  files = Files {
    places: each(ashby, "town"),
    latest: square_from(0, 0, 60),
    earlier: square_from(0, 0, 60),
  }

  with_files(files, () => {
    refusal = run_command("places latest --previous earlier --tolerance {minutes}")
    expect (refusal.exit_code, refusal.stdout) == (2, "")
    expect refusal.stderr.contains("--tolerance")
  })
}

test "--tolerance needs --previous, whatever the files have" with scenarios {
  minutes = each(0, 2)
  files = Files { places: each(ashby, "town Carlow 30,5"), latest: square_from(0, 0, 60) }
  with_files(files, () => {
    expect run_command("places latest --tolerance {minutes}") == CommandResult {
      exit_code: 2,
      stderr: "stormline: --tolerance needs --previous (see --help)\n",
    }
  })
}

test "of two tolerances, the last is used" with scenarios {
  files = Files { places: ashby, latest: square_from(1, 0, 60), earlier: square_from(0, 0, 60) }
  with_files(files, () => {
    printed = run_command("places latest -p earlier --tolerance 5 --tolerance 2").stdout
    expect printed.ends_with("Left out: 1 place that moved by 2 min or less\n")
  })
}

test "the help shows --tolerance" with scenarios {
  with_files(Files {}, () => {
    expect run_command("--help").stdout.contains("--tolerance MINUTES")
  })
}

test "a storm that comes back sooner says by how much" with scenarios {
  places = "town Ashby: 0,5"
  latest = """
    outline: -22,0 -12,0 -12,10 -22,10
    at 0: -12,0
    at 27: 15,0
    at 37: 5,0
    at 65: 5,0
    at 90: -20,0
    """
  earlier = """
    outline: -20,0 -10,0 -10,10 -20,10
    at 0: -10,0
    at 40: 30,0
    at 90: -20,0
    """
  expected = """
    Forecast for minutes 0 to 90

    Arrives  Clears  Kind  Place  Visit
         12      22  town  Ashby  1 of 2
         32      70  town  Ashby  2 of 2

    Changes from the previous forecast (minutes 0 to 90)
    Kind  Place  Was       Now       Change
    town  Ashby  10 to 20  12 to 22  arrives 2 min later
                 60 to 70  32 to 70  the breaks between visits have moved
                                     visit 1 clears 2 min later
                                     visit 2 arrives 28 min earlier

    """
  with_files(Files { places, latest, earlier }, () => {
    expect run_command("places latest --previous earlier") == CommandResult { stdout: expected }
  })
}

test "the visits around a break are numbered as in the new timetable" with scenarios {
  places = "town Ashby: 0,5"
  latest = """
    outline: 5,0 15,0 15,10 5,10
    at 25: 15,0
    at 27: 17,0
    at 45: -1,0
    at 50: -6,0
    at 69: 13,0
    at 90: -8,0
    """
  earlier = """
    outline: -20,0 -10,0 -10,10 -20,10
    at 0: -10,0
    at 25: 15,0
    at 45: -5,0
    at 70: 20,0
    at 100: -10,0
    """
  expected = """
    Forecast for minutes 25 to 90

    Arrives  Clears  Kind  Place  Visit
         34      44  town  Ashby  1 of 3
         56      66  town  Ashby  2 of 3
         72      82  town  Ashby  3 of 3

    Changes from the previous forecast (minutes 0 to 100)
    Kind  Place  Was              Now       Change
    town  Ashby  10 to 20 (past)  34 to 44  arrives 4 min later
                 30 to 40         56 to 66  clears 8 min earlier
                 50 to 60         72 to 82  the breaks between visits have moved
                 80 to 90                   visit 1 clears 4 min later
                                            visit 2 clears 6 min later
                                            visit 3 arrives 8 min earlier

    """
  with_files(Files { places, latest, earlier }, () => {
    expect run_command("places latest --previous earlier") == CommandResult { stdout: expected }
  })
}

test "yesterday's forecast doesn't give a plain No changes" with scenarios {
  places = "town Ashby: 0,5"
  latest = """
    outline: -210,0 -200,0 -200,10 -210,10
    at 2027-06-15 14:00 UTC: -200,0
    at 15:00: -140,0
    """
  earlier = """
    outline: -20,0 -10,0 -10,10 -20,10
    at 2027-06-14 14:00 UTC: -10,0
    at 15:00: 50,0
    """
  expected = """
    Forecast for 2027-06-15 14:00 to 2027-06-15 15:00 UTC

    Not reached by 15:00
    town  Ashby

    Check the files: the previous track ends before this one starts.
    No changes from the previous forecast (14:00-1d to 15:00-1d)

    """
  with_files(Files { places, latest, earlier }, () => {
    expect run_command("places latest --previous earlier") == CommandResult { stdout: expected }
  })
}

test "a previous track has to include the new track's first minute, if only just" with scenarios {
  starts_late = "Check the files: the previous track starts after this one starts.\n"
  ends_early = "Check the files: the previous track ends before this one starts.\n"
  (first, last, line) = each((16, 60, starts_late), (15, 60, ""), (0, 15, ""), (0, 14, ends_early))
  option = each("", "--tolerance 60")
  files = Files {
    places: ashby,
    latest: square_from(16, 15, 60),
    earlier: square_from(first, first, last),
  }

  with_files(files, () => {
    expect printed_changes(option).starts_with("{line}Changes from")
  })
}

test "swapped forecasts are remarked on, and a mark under Was is explained" with scenarios {
  places = """
    town Ashby: 14,10
    town Brook End: 42,24
    town Carlow: 60,14
    town Dunmore: 95,30
    town Eastwick: 50,-20
    road Route 9: 70,-10 72,15 66,50
    """
  latest = """
    outline: -6,-4 6,-2 10,8 6,18 -8,10
    at 0: 0,6
    at 45: 40,8
    at 90: 80,10
    """
  earlier = """
    outline: 8,0 20,2 24,12 22,24 18,14 12,22 6,12
    at 15: 15,10
    at 45: 45,16
    at 90: 85,20
    """
  expected = """
    Forecast for minutes 0 to 90

    Arrives  Clears  Kind  Place    Visit
          5      25  town  Ashby    1 of 1
         57      76  town  Carlow   1 of 1
         69      90  road  Route 9  1 of 1

    Not reached by minute 90
    town  Brook End
    town  Dunmore
    town  Eastwick

    Check the files: the previous track starts after this one starts.
    Changes from the previous forecast (minutes 15 to 90)
    Kind  Place      Was         Now       Change
    town  Ashby      <=15 to 23  5 to 25   arrival time is now known
                                           clears 2 min later
    town  Brook End  34 to 37    none      now not reached by minute 90
                     42 to 48
    town  Carlow     53 to 71    57 to 76  arrives 4 min later
                                           clears 5 min later
    road  Route 9    64 to 85    69 to 90  arrives 5 min later
                                           clears 5 min later

    <= The storm is already there when the previous track starts.

    """
  with_files(Files { places, latest, earlier }, () => {
    expect run_command("places latest --previous earlier") == CommandResult { stdout: expected }
  })
}

test "a mark under Was is explained, though the timetable has the other" with scenarios {
  places = "town Ashby: 0,5"
  latest = """
    outline: -5,0 5,0 5,10 -5,10
    at 2027-06-15 15:00 UTC: 5,0
    at 16:00: 65,0
    """
  earlier = """
    outline: -65,0 -55,0 -55,10 -65,10
    at 2027-06-15 09:00 UTC-05:00: -55,0
    at 10:00: 5,0
    """
  expected = """
    Forecast for 2027-06-15 15:00 to 2027-06-15 16:00 UTC

    Arrives  Clears  Kind  Place  Visit
    <=15:00   15:05  town  Ashby  1 of 1

    <= The storm is already there when the track starts.

    Changes from the previous forecast (14:00 to 15:00)
    Kind  Place  Was               Now               Change
    town  Ashby  14:55 to >=15:00  <=15:00 to 15:05  clearing time is now known

    >= The storm is still there when the previous track ends.

    """
  with_files(Files { places, latest, earlier }, () => {
    expect run_command("places latest --previous earlier") == CommandResult { stdout: expected }
  })
}

test "the mark of a place that's left out isn't explained" with scenarios {
  places = """
    town Ashby: -3,5
    town Carlow: 15,5
    """
  latest = """
    outline: 0,0 10,0 10,10 0,10
    at 5: 10,0
    at 25: 30,0
    at 75: -20,0
    """
  earlier = """
    outline: -5,0 5,0 5,10 -5,10
    at 0: 5,0
    at 25: 30,0
    at 27: 30,0
    at 77: -20,0
    """
  expected = """
    Forecast for minutes 5 to 75

    Arrives  Clears  Kind  Place   Visit
         10      20  town  Carlow  1 of 2
         30      40  town  Carlow  2 of 2
         48      58  town  Ashby   1 of 1

    Changes from the previous forecast (minutes 0 to 77)
    Left out: 2 places that moved by 2 min or less

    """
  with_files(Files { places, latest, earlier }, () => {
    expect run_command("places latest --previous earlier --tolerance 2")
      == CommandResult { stdout: expected }
  })
}

test "both marks under Was are explained, in order" with scenarios {
  places = "town Ashby: 0,5"
  latest = """
    outline: -20,0 -10,0 -10,10 -20,10
    at 0: -10,0
    at 60: 50,0
    """
  earlier = """
    outline: -8,0 2,0 2,10 -8,10
    at 12: 2,0
    at 18: 8,0
    """
  expected = """
    Forecast for minutes 0 to 60

    Arrives  Clears  Kind  Place  Visit
         10      20  town  Ashby  1 of 1

    Check the files: the previous track starts after this one starts.
    Changes from the previous forecast (minutes 12 to 18)
    Kind  Place  Was           Now       Change
    town  Ashby  <=12 to >=18  10 to 20  arrival time is now known
                                         clearing time is now known

    <= The storm is already there when the previous track starts.
    >= The storm is still there when the previous track ends.

    """
  with_files(Files { places, latest, earlier }, () => {
    expect run_command("places latest --previous earlier --tolerance 60")
      == CommandResult { stdout: expected }
  })
}
