// Runs the real main on a simulated machine. The tests here are of the command as a whole, and each
// file in command/ has those of one topic.
import server/scenarios { CommandResult, run_command, start_command }
import ./command/samples { ashby, five_places, fork, fork_from, loop_road, square_from }

// The files that a run starts with. Each is on the simulated disk under the name of its field.
pub data Files { places: Text = "", latest: Text = "", earlier: Text = "" }

pub fn with_files(files: Files, scene: fn()) {
  named = [
    ("places", files.places.bytes),
    ("latest", files.latest.bytes),
    ("earlier", files.earlier.bytes),
  ]
  scenarios.run(main, autostart: false, files: named, scene)
}

// Compares the two forecasts, and returns all that's printed below the timetable.
pub fn printed_changes(options: Str = "") -> Text {
  timetable = run_command("places latest").stdout
  whole = run_command("places latest --previous earlier {options}")
  expect (whole.exit_code, whole.stderr) == (0, "")
  whole.stdout.strip_prefix("{timetable}\n") else panic("the timetable comes first, unchanged")
}

test "a storm that runs early has cleared once, and comes back earlier" with scenarios {
  expected = """
    Changes from the previous forecast (minutes 0 to 40)
    Kind  Place  Was              Now       Change
    town  Ashby  10 to 12 (past)  16 to 18  now clear at minute 11
                 18 to 20                   arrives 2 min earlier
                                            clears 2 min earlier

    """
  files = Files { places: ashby, latest: fork_from(13, 11, 41), earlier: fork_from(0, 0, 40) }
  with_files(files, () => { expect printed_changes() == expected })
}

test "a place that the storm has already crossed is clear, and not called off" with scenarios {
  expected = """
    Changes from the previous forecast (minutes 0 to 50)
    Kind  Place   Was              Now       Change
    town  Ashby   10 to 20 (past)  none      now clear at minute 15
    town  Carlow  30 to 40         23 to 33  arrives 7 min earlier
                                             clears 7 min earlier

    """
  files = Files {
    places: "{ashby}\ntown Carlow: 40,5",
    latest: square_from(22, 15, 45),
    earlier: square_from(0, 0, 50),
  }

  with_files(files, () => { expect printed_changes() == expected })
}

test "a visit ends early, and the next is beyond the track" with scenarios {
  expected = """
    Changes from the previous forecast (minutes 0 to 90)
    Kind  Place  Was              Now   Change
    road  Loop   10 to 20 (past)  none  now clear at minute 15
                 70 to 80               the track ends too soon to show the visit at 70

    """
  files = Files {
    places: loop_road,
    latest: square_from(22, 15, 60),
    earlier: square_from(0, 0, 90),
  }

  with_files(files, () => { expect printed_changes() == expected })
}

test "a visit that was due to have begun is only late, if none has gone" with scenarios {
  expected = """
    Changes from the previous forecast (minutes 0 to 40)
    Kind  Place  Was       Now       Change
    town  Ashby  10 to 12  12 to 14  arrives 2 min later
                 18 to 20  20 to 22  clears 2 min later
                                     the breaks between visits have moved
                                     visit 1 clears 2 min later

    """
  files = Files { places: ashby, latest: fork_from(9, 11, 41), earlier: fork_from(0, 0, 40) }
  with_files(files, () => { expect printed_changes() == expected })
}

test "a visit beyond the track doesn't make a late one look ended" with scenarios {
  expected = """
    Changes from the previous forecast (minutes 0 to 90)
    Kind  Place  Was       Now       Change
    road  Loop   10 to 20  18 to 28  arrives 8 min later
                 70 to 80            clears 8 min later
                                     the track ends too soon to show the visit at 70

    """
  files = Files {
    places: loop_road,
    latest: square_from(7, 15, 60),
    earlier: square_from(0, 0, 90),
  }

  with_files(files, () => { expect printed_changes() == expected })
}

test "a storm that lingers clears later, and isn't new" with scenarios {
  expected = """
    Changes from the previous forecast (minutes 0 to 40)
    Kind  Place    Was       Now         Change
    town  Ashby    10 to 20  <=22 to 25  clears 5 min later
    town  Dunmore  none      55 to 65    newly in the path

    """
  files = Files {
    places: "{ashby}\ntown Dunmore: 60,5",
    latest: square_from(17, 22, 72),
    earlier: square_from(0, 0, 40),
  }

  with_files(files, () => { expect printed_changes() == expected })
}

test "a storm whose visits are all late arrives later" with scenarios {
  expected = """
    Changes from the previous forecast (minutes 0 to 40)
    Kind  Place  Was       Now       Change
    town  Ashby  10 to 12  30 to 32  arrives 20 min later
                 18 to 20  38 to 40  clears 20 min later
                                     the breaks between visits have moved
                                     visit 1 clears 20 min later

    """
  files = Files { places: ashby, latest: fork_from(5, 25, 55), earlier: fork_from(0, 0, 40) }
  with_files(files, () => { expect printed_changes() == expected })
}

test "a late visit is compared with the last old one" with scenarios {
  expected = """
    Changes from the previous forecast (minutes 0 to 40)
    Kind  Place  Was              Now       Change
    town  Ashby  10 to 12 (past)  25 to 27  arrives 7 min later
                 18 to 20                   clears 7 min later

    """
  files = Files { places: ashby, latest: fork_from(15, 22, 52), earlier: fork_from(0, 0, 40) }
  with_files(files, () => { expect printed_changes() == expected })
}

test "a track that starts in a break which was rounded shut reports a later arrival"
    with scenarios {
  expected = """
    Changes from the previous forecast (minutes 0 to 10)
    Kind  Place  Was     Now     Change
    town  Ashby  2 to 6  4 to 6  arrives 2 min later

    """
  earlier = "outline: 0,0 10,0 10,10 8,10 8,2 2,2 2,10 0,10\nat 0: 0,0\nat 10: 40,0"
  latest = "outline: 16,0 26,0 26,10 24,10 24,2 18,2 18,10 16,10\nat 4: 16,0\nat 10: 40,0"
  files = Files { places: "town Ashby: 21,5", latest, earlier }
  with_files(files, () => { expect printed_changes() == expected })
}

test "a visit beyond the track is compared, if the new track has a visit to spare" with scenarios {
  expected = """
    Changes from the previous forecast (minutes 0 to 90)
    Kind  Place  Was       Now       Change
    road  Loop   10 to 20  10 to 12  clears 60 min earlier
                 70 to 80  18 to 20  the breaks between visits have moved
                                     visit 2 arrives 52 min earlier
                                     the track ends too soon to rule out a visit after 60

    """
  files = Files { places: loop_road, latest: fork_from(5, 5, 60), earlier: square_from(0, 0, 90) }
  with_files(files, () => { expect printed_changes() == expected })
}

test "a slow storm that hasn't arrived when a short track ends isn't ruled out" with scenarios {
  expected = """
    Changes from the previous forecast (minutes 0 to 90)
    Kind  Place  Was              Now   Change
    town  Ashby  10 to 20 (past)  none  now clear at minute 11
                                        the track ends too soon to rule out a visit after 15

    """
  files = Files {
    places: ashby,
    latest: square_from(each(0, 4), 11, 15),
    earlier: square_from(0, 0, 90),
  }

  with_files(files, () => { expect printed_changes() == expected })
}

test "a slow storm is only called clear, if it was due to clear by the track's end" with scenarios {
  expected = """
    Changes from the previous forecast (minutes 0 to 90)
    Kind  Place  Was              Now   Change
    town  Ashby  10 to 20 (past)  none  now clear at minute 11

    """
  files = Files { places: ashby, latest: square_from(0, 11, 20), earlier: square_from(0, 0, 90) }
  with_files(files, () => { expect printed_changes() == expected })
}

test "a second visit that only a longer track shows is taken for a late one" with scenarios {
  expected = """
    Changes from the previous forecast (minutes 0 to 50)
    Kind  Place  Was       Now       Change
    road  Loop   10 to 20  70 to 80  arrives 60 min later
                                     clears 60 min later

    """
  files = Files {
    places: loop_road,
    latest: square_from(30, 30, 90),
    earlier: square_from(0, 0, 50),
  }

  with_files(files, () => { expect printed_changes() == expected })
}

test "a track that ends in a break which was rounded shut reports an earlier clearing"
    with scenarios {
  expected = """
    Changes from the previous forecast (minutes 0 to 10)
    Kind  Place  Was     Now     Change
    town  Ashby  2 to 6  2 to 4  clears 2 min earlier
                                 the track ends too soon to rule out a visit after 4

    """
  start = "outline: 0,0 10,0 10,10 8,10 8,2 2,2 2,10 0,10\nat 0: 0,0"
  files = Files {
    places: "town Ashby: 21,5",
    latest: "{start}\nat 4: 16,0",
    earlier: "{start}\nat 10: 40,0",
  }

  with_files(files, () => { expect printed_changes() == expected })
}

test "a place that was due to clear after the new track's end is warned, and only once"
    with scenarios {
  places = """
    town Ashby: 60,5
    town Carlow: 61,5
    town Dunmore: 72,5
    town Eastwick: 75,5
    town Fenton: 80,5
    town Garth: 88,5
    """
  expected = """
    Changes from the previous forecast (minutes 0 to 90)
    Kind  Place     Was       Now         Change
    town  Ashby     50 to 60  35 to 45    arrives 15 min earlier
                                          clears 15 min earlier
    town  Carlow    51 to 61  36 to 46    arrives 15 min earlier
                                          clears 15 min earlier
                                          the track ends too soon to rule out a visit after 60
    town  Dunmore   62 to 72  47 to 57    arrives 15 min earlier
                                          clears 15 min earlier
                                          the track ends too soon to rule out a visit after 60
    town  Eastwick  65 to 75  50 to >=60  arrives 15 min earlier
                                          clearing time isn't known
    town  Fenton    70 to 80  55 to >=60  arrives 15 min earlier
                                          clearing time isn't known
    town  Garth     78 to 88  none        the track ends too soon to show the visit at 78

    """
  files = Files { places, latest: square_from(30, 15, 60), earlier: square_from(0, 0, 90) }
  with_files(files, () => { expect printed_changes() == expected })
}

test "a place that's now not reached by the track's end needs no other warning" with scenarios {
  places = "town Ashby: 40,5\ntown Carlow: 65,5"
  expected = """
    Changes from the previous forecast (minutes 0 to 90)
    Kind  Place   Was       Now       Change
    town  Ashby   30 to 40  40 to 50  arrives 10 min later
                                      clears 10 min later
    town  Carlow  55 to 65  none      now not reached by minute 60

    """
  files = Files { places, latest: square_from(5, 15, 60), earlier: square_from(0, 0, 90) }
  with_files(files, () => { expect printed_changes() == expected })
}

test "an old clearing that's marked >= only earns a warning if it's after the new track's end"
    with scenarios {
  after_the_end = """
    Changes from the previous forecast (minutes 0 to 61)
    Kind  Place  Was         Now       Change
    town  Ashby  56 to >=61  46 to 56  arrives 10 min earlier
                                       clears at least 5 min earlier
                                       the track ends too soon to rule out a visit after 60

    >= The storm is still there when the previous track ends.

    """
  at_the_end = """
    Changes from the previous forecast (minutes 0 to 60)
    Kind  Place  Was         Now       Change
    town  Ashby  56 to >=60  46 to 56  arrives 10 min earlier
                                       clears at least 4 min earlier

    >= The storm is still there when the previous track ends.

    """
  (last, expected) = each((61, after_the_end), (60, at_the_end))
  (latest, earlier) = (square_from(25, 15, 60), square_from(0, 0, last))
  with_files(Files { places: "town Ashby: 66,5", latest, earlier }, () => {
    expect printed_changes() == expected
  })
}

test "a file that can't be read, and a wrong command line" with scenarios {
  with_files(Files { places: five_places, latest: fork }, () => {
    expect run_command("places x")
      == CommandResult { exit_code: 2, stderr: "stormline: x: no such file or folder\n" }
    expect run_command("places").exit_code == 2
    expect run_command("--help").stdout.contains("PLACES FORECAST")
  })
}

test "lost output is a failure" with scenarios {
  with_files(Files { places: five_places, latest: fork }, () => {
    process = start_command("places latest")
    process.close_output()
    expect process.wait_for_exit(1m) == 3
  })
}

test "yesterday's forecast doesn't give a plain No changes" with scenarios {
  places = "town Ashby: 0,5"
  latest = """
    outline: -210,0 -200,0 -200,10 -210,10
    at 2027-06-15 14:00 UTC: -200,0
    at 15:00: -140,0
    """
  earlier = """
    outline: -20,0 -10,0 -10,10 -20,10
    at 2027-06-14 14:00 UTC: -10,0
    at 15:00: 50,0
    """
  expected = """
    Forecast for 2027-06-15 14:00 to 2027-06-15 15:00 UTC

    Not reached by 15:00
    town  Ashby

    Check the files: the previous track ends before this one starts.
    No changes from the previous forecast (14:00-1d to 15:00-1d)

    """
  with_files(Files { places, latest, earlier }, () => {
    expect run_command("places latest --previous earlier") == CommandResult { stdout: expected }
  })
}

test "a previous track has to include the new track's first minute, if only just" with scenarios {
  starts_late = "Check the files: the previous track starts after this one starts.\n"
  ends_early = "Check the files: the previous track ends before this one starts.\n"
  (first, last, line) = each((16, 60, starts_late), (15, 60, ""), (0, 15, ""), (0, 14, ends_early))
  option = each("", "--tolerance 60")
  files = Files {
    places: ashby,
    latest: square_from(16, 15, 60),
    earlier: square_from(first, first, last),
  }

  with_files(files, () => {
    expect printed_changes(option).starts_with("{line}Changes from")
  })
}

test "swapped forecasts are remarked on, and a mark under Was is explained" with scenarios {
  places = """
    town Ashby: 14,10
    town Brook End: 42,24
    town Carlow: 60,14
    town Dunmore: 95,30
    town Eastwick: 50,-20
    road Route 9: 70,-10 72,15 66,50
    """
  latest = """
    outline: -6,-4 6,-2 10,8 6,18 -8,10
    at 0: 0,6
    at 45: 40,8
    at 90: 80,10
    """
  earlier = """
    outline: 8,0 20,2 24,12 22,24 18,14 12,22 6,12
    at 15: 15,10
    at 45: 45,16
    at 90: 85,20
    """
  expected = """
    Forecast for minutes 0 to 90

    Arrives  Clears  Kind  Place    Visit
          5      25  town  Ashby    1 of 1
         57      76  town  Carlow   1 of 1
         69      90  road  Route 9  1 of 1

    Not reached by minute 90
    town  Brook End
    town  Dunmore
    town  Eastwick

    Check the files: the previous track starts after this one starts.
    Changes from the previous forecast (minutes 15 to 90)
    Kind  Place      Was         Now       Change
    town  Ashby      <=15 to 23  5 to 25   arrival time is now known
                                           clears 2 min later
    town  Brook End  34 to 37    none      now not reached by minute 90
                     42 to 48
    town  Carlow     53 to 71    57 to 76  arrives 4 min later
                                           clears 5 min later
    road  Route 9    64 to 85    69 to 90  arrives 5 min later
                                           clears 5 min later

    <= The storm is already there when the previous track starts.

    """
  with_files(Files { places, latest, earlier }, () => {
    expect run_command("places latest --previous earlier") == CommandResult { stdout: expected }
  })
}

test "a mark under Was is explained, though the timetable has the other" with scenarios {
  places = "town Ashby: 0,5"
  latest = """
    outline: -5,0 5,0 5,10 -5,10
    at 2027-06-15 15:00 UTC: 5,0
    at 16:00: 65,0
    """
  earlier = """
    outline: -65,0 -55,0 -55,10 -65,10
    at 2027-06-15 09:00 UTC-05:00: -55,0
    at 10:00: 5,0
    """
  expected = """
    Forecast for 2027-06-15 15:00 to 2027-06-15 16:00 UTC

    Arrives  Clears  Kind  Place  Visit
    <=15:00   15:05  town  Ashby  1 of 1

    <= The storm is already there when the track starts.

    Changes from the previous forecast (14:00 to 15:00)
    Kind  Place  Was               Now               Change
    town  Ashby  14:55 to >=15:00  <=15:00 to 15:05  clearing time is now known

    >= The storm is still there when the previous track ends.

    """
  with_files(Files { places, latest, earlier }, () => {
    expect run_command("places latest --previous earlier") == CommandResult { stdout: expected }
  })
}

test "the mark of a place that's left out isn't explained" with scenarios {
  places = """
    town Ashby: -3,5
    town Carlow: 15,5
    """
  latest = """
    outline: 0,0 10,0 10,10 0,10
    at 5: 10,0
    at 25: 30,0
    at 75: -20,0
    """
  earlier = """
    outline: -5,0 5,0 5,10 -5,10
    at 0: 5,0
    at 25: 30,0
    at 27: 30,0
    at 77: -20,0
    """
  expected = """
    Forecast for minutes 5 to 75

    Arrives  Clears  Kind  Place   Visit
         10      20  town  Carlow  1 of 2
         30      40  town  Carlow  2 of 2
         48      58  town  Ashby   1 of 1

    Changes from the previous forecast (minutes 0 to 77)
    Left out: 2 places that moved by 2 min or less

    """
  with_files(Files { places, latest, earlier }, () => {
    expect run_command("places latest --previous earlier --tolerance 2")
      == CommandResult { stdout: expected }
  })
}

test "both marks under Was are explained, in order" with scenarios {
  places = "town Ashby: 0,5"
  latest = """
    outline: -20,0 -10,0 -10,10 -20,10
    at 0: -10,0
    at 60: 50,0
    """
  earlier = """
    outline: -8,0 2,0 2,10 -8,10
    at 12: 2,0
    at 18: 8,0
    """
  expected = """
    Forecast for minutes 0 to 60

    Arrives  Clears  Kind  Place  Visit
         10      20  town  Ashby  1 of 1

    Check the files: the previous track starts after this one starts.
    Changes from the previous forecast (minutes 12 to 18)
    Kind  Place  Was           Now       Change
    town  Ashby  <=12 to >=18  10 to 20  arrival time is now known
                                         clearing time is now known

    <= The storm is already there when the previous track starts.
    >= The storm is still there when the previous track ends.

    """
  with_files(Files { places, latest, earlier }, () => {
    expect run_command("places latest --previous earlier --tolerance 60")
      == CommandResult { stdout: expected }
  })
}
