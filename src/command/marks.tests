// Explaining <= and >= under Was.
import server/scenarios { CommandResult, run_command }
import ../main { Files, with_files }

test "a mark under Was is explained, though the timetable has the other" with scenarios {
  places = "town Ashby: 0,5"
  latest = """
    outline: -5,0 5,0 5,10 -5,10
    at 2027-06-15 15:00 UTC: 5,0
    at 16:00: 65,0
    """
  earlier = """
    outline: -65,0 -55,0 -55,10 -65,10
    at 2027-06-15 09:00 UTC-05:00: -55,0
    at 10:00: 5,0
    """
  expected = """
    Forecast for 2027-06-15 15:00 to 2027-06-15 16:00 UTC

    Arrives  Clears  Kind  Place  Visit
    <=15:00   15:05  town  Ashby  1 of 1

    <= The storm is already there when the track starts.

    Changes from the previous forecast (14:00 to 15:00)
    Kind  Place  Was               Now               Change
    town  Ashby  14:55 to >=15:00  <=15:00 to 15:05  clearing time is now known

    >= The storm is still there when the previous track ends.

    """
  with_files(Files { places, latest, earlier }, () => {
    expect run_command("places latest --previous earlier") == CommandResult { stdout: expected }
  })
}

test "the mark of a place that's left out isn't explained" with scenarios {
  places = """
    town Ashby: -3,5
    town Carlow: 15,5
    """
  latest = """
    outline: 0,0 10,0 10,10 0,10
    at 5: 10,0
    at 25: 30,0
    at 75: -20,0
    """
  earlier = """
    outline: -5,0 5,0 5,10 -5,10
    at 0: 5,0
    at 25: 30,0
    at 27: 30,0
    at 77: -20,0
    """
  expected = """
    Forecast for minutes 5 to 75

    Arrives  Clears  Kind  Place   Visit
         10      20  town  Carlow  1 of 2
         30      40  town  Carlow  2 of 2
         48      58  town  Ashby   1 of 1

    Changes from the previous forecast (minutes 0 to 77)
    Left out: 2 places that moved by 2 min or less

    """
  with_files(Files { places, latest, earlier }, () => {
    expect run_command("places latest --previous earlier --tolerance 2")
      == CommandResult { stdout: expected }
  })
}

test "both marks under Was are explained, in order" with scenarios {
  places = "town Ashby: 0,5"
  latest = """
    outline: -20,0 -10,0 -10,10 -20,10
    at 0: -10,0
    at 60: 50,0
    """
  earlier = """
    outline: -8,0 2,0 2,10 -8,10
    at 12: 2,0
    at 18: 8,0
    """
  expected = """
    Forecast for minutes 0 to 60

    Arrives  Clears  Kind  Place  Visit
         10      20  town  Ashby  1 of 1

    Check the files: the previous track starts after this one starts.
    Changes from the previous forecast (minutes 12 to 18)
    Kind  Place  Was           Now       Change
    town  Ashby  <=12 to >=18  10 to 20  arrival time is now known
                                         clearing time is now known

    <= The storm is already there when the previous track starts.
    >= The storm is still there when the previous track ends.

    """
  with_files(Files { places, latest, earlier }, () => {
    expect run_command("places latest --previous earlier --tolerance 60")
      == CommandResult { stdout: expected }
  })
}
