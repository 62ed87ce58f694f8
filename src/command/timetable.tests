// The timetable, with no previous forecast.
import server/scenarios { CommandResult, run_command }
import ../main { Files, with_files }
import ./samples { five_places, fork }

test "the timetable is in order of arrival" with scenarios {
  expected = """
    Forecast for minutes 0 to 15

    Arrives  Clears  Kind  Place  Visit
        <=0       1  town  Home   1 of 1
          5       6  town  Notch  1 of 2
          7    >=15  road  Ring   1 of 1
          9      10  town  Notch  2 of 2

    <= The storm is already there when the track starts.
    >= The storm is still there when the track ends.

    Not reached by minute 15
    town  Far
    town  Aside

    """
  with_files(Files { places: five_places, latest: fork }, () => {
    expect run_command("places latest") == CommandResult { stdout: expected }
  })
}

test "a storm that misses everything says so, and a name can't control the terminal"
    with scenarios {
  files = Files { places: "town A\u{1b}[2J: 99,99", latest: fork }
  with_files(files, () => {
    expect run_command("places latest").stdout
      == "Forecast for minutes 0 to 15\n\nNot reached by minute 15\ntown  A\u{fffd}[2J\n"
  })
}

test "a storm that dawdles, and then takes a long diagonal leg, still grazes a town"
    with scenarios {
  places = """
    town Ashby: 50,50
    town Brook End: 1905,1805
    town Carlow: 1906,1805
    road Route 9: 3000,3100 2900,3200
    """
  latest = """
    outline: 0,0 100,0 100,100 0,100
    at 0: 0,0
    at 5: 1,0
    at 10: 1,1
    at 15: 0,0
    at 375: 3600,3600
    """
  expected = """
    Forecast for minutes 0 to 375

    Arrives  Clears  Kind  Place      Visit
        <=0      20  town  Ashby      1 of 1
        195     196  town  Brook End  1 of 1
        315     315  road  Route 9    1 of 1

    <= The storm is already there when the track starts.

    Not reached by minute 375
    town  Carlow

    """
  with_files(Files { places, latest }, () => {
    expect run_command("places latest") == CommandResult { stdout: expected }
  })
}
