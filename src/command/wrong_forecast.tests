// "Check the files", for a previous track that misses the new one's first minute.
import server/scenarios { CommandResult, run_command }
import ../main { Files, printed_changes, with_files }
import ./samples { ashby, square_from }

test "a previous track has to include the new track's first minute, if only just" with scenarios {
  starts_late = "Check the files: the previous track starts after this one starts.\n"
  ends_early = "Check the files: the previous track ends before this one starts.\n"
  (first, last, line) = each((16, 60, starts_late), (15, 60, ""), (0, 15, ""), (0, 14, ends_early))
  option = each("", "--tolerance 60")
  files = Files {
    places: ashby,
    latest: square_from(16, 15, 60),
    earlier: square_from(first, first, last),
  }

  with_files(files, () => {
    expect printed_changes(option).starts_with("{line}Changes from")
  })
}

test "yesterday's forecast doesn't give a plain No changes" with scenarios {
  places = "town Ashby: 0,5"
  latest = """
    outline: -210,0 -200,0 -200,10 -210,10
    at 2027-06-15 14:00 UTC: -200,0
    at 15:00: -140,0
    """
  earlier = """
    outline: -20,0 -10,0 -10,10 -20,10
    at 2027-06-14 14:00 UTC: -10,0
    at 15:00: 50,0
    """
  expected = """
    Forecast for 2027-06-15 14:00 to 2027-06-15 15:00 UTC

    Not reached by 15:00
    town  Ashby

    Check the files: the previous track ends before this one starts.
    No changes from the previous forecast (14:00-1d to 15:00-1d)

    """
  with_files(Files { places, latest, earlier }, () => {
    expect run_command("places latest --previous earlier") == CommandResult { stdout: expected }
  })
}

test "swapped forecasts are remarked on, and a mark under Was is explained" with scenarios {
  places = """
    town Ashby: 14,10
    town Brook End: 42,24
    town Carlow: 60,14
    town Dunmore: 95,30
    town Eastwick: 50,-20
    road Route 9: 70,-10 72,15 66,50
    """
  latest = """
    outline: -6,-4 6,-2 10,8 6,18 -8,10
    at 0: 0,6
    at 45: 40,8
    at 90: 80,10
    """
  earlier = """
    outline: 8,0 20,2 24,12 22,24 18,14 12,22 6,12
    at 15: 15,10
    at 45: 45,16
    at 90: 85,20
    """
  expected = """
    Forecast for minutes 0 to 90

    Arrives  Clears  Kind  Place    Visit
          5      25  town  Ashby    1 of 1
         57      76  town  Carlow   1 of 1
         69      90  road  Route 9  1 of 1

    Not reached by minute 90
    town  Brook End
    town  Dunmore
    town  Eastwick

    Check the files: the previous track starts after this one starts.
    Changes from the previous forecast (minutes 15 to 90)
    Kind  Place      Was         Now       Change
    town  Ashby      <=15 to 23  5 to 25   arrival time is now known
                                           clears 2 min later
    town  Brook End  34 to 37    none      now not reached by minute 90
                     42 to 48
    town  Carlow     53 to 71    57 to 76  arrives 4 min later
                                           clears 5 min later
    road  Route 9    64 to 85    69 to 90  arrives 5 min later
                                           clears 5 min later

    <= The storm is already there when the previous track starts.

    """
  with_files(Files { places, latest, earlier }, () => {
    expect run_command("places latest --previous earlier") == CommandResult { stdout: expected }
  })
}
