// The timetable, with no previous forecast.
import server/scenarios { CommandResult, run_command }
import ../main { Files, with_files }
import ./samples { five_places, fork }

test "the timetable is in order of arrival" with scenarios {
  expected = """
    Forecast for minutes 0 to 15

    Arrives  Clears  Kind  Place  Visit
        <=0       1  town  Home   1 of 1
          5       6  town  Notch  1 of 2
          7    >=15  road  Ring   1 of 1
          9      10  town  Notch  2 of 2

    <= The storm is already there when the track starts.
    >= The storm is still there when the track ends.

    Not reached by minute 15
    town  Far
    town  Aside

    """
  with_files(Files { places: five_places, latest: fork }, () => {
    expect run_command("places latest") == CommandResult { stdout: expected }
  })
}

test "a storm that misses everything says so, and a name can't control the terminal"
    with scenarios {
  files = Files { places: "town A\u{1b}[2J: 99,99", latest: fork }
  with_files(files, () => {
    expect run_command("places latest").stdout
      == "Forecast for minutes 0 to 15\n\nNot reached by minute 15\ntown  A\u{fffd}[2J\n"
  })
}

test "a storm that dawdles, and then takes a long diagonal leg, still grazes a town"
    with scenarios {
  places = """
    town Ashby: 50,50
    town Brook End: 1905,1805
    town Carlow: 1906,1805
    road Route 9: 3000,3100 2900,3200
    """
  latest = """
    outline: 0,0 100,0 100,100 0,100
    at 0: 0,0
    at 5: 1,0
    at 10: 1,1
    at 15: 0,0
    at 375: 3600,3600
    """
  expected = """
    Forecast for minutes 0 to 375

    Arrives  Clears  Kind  Place      Visit
        <=0      20  town  Ashby      1 of 1
        195     196  town  Brook End  1 of 1
        315     315  road  Route 9    1 of 1

    <= The storm is already there when the track starts.

    Not reached by minute 375
    town  Carlow

    """
  with_files(Files { places, latest }, () => {
    expect run_command("places latest") == CommandResult { stdout: expected }
  })
}

test "untidy files give a tidy timetable" with scenarios {
  places = "\u{feff}# Coast\r\n\r\n town\tMill #2 : +20,5\r\nroad Mill #2: 30,-5\t30,15\r\n"
    + "  # town Ghost: 25,5\r\ntown Saint Éloi: 20,11"
  latest = """
    at -5: 100,100
    # Drawn clockwise, and closed.
    outline: 0,0 0,10 10,10 10,10 10,0 0,0

    at 15: 140,100

    """
  expected = """
    Forecast for minutes -5 to 15

    Arrives  Clears  Kind  Place    Visit
          0       5  town  Mill #2  1 of 1
          5      10  road  Mill #2  1 of 1

    Not reached by minute 15
    town  Saint Éloi

    """
  with_files(Files { places, latest }, () => {
    expect run_command("places latest") == CommandResult { stdout: expected }
  })
}

test "a place stays under the storm for several legs, is left, and is covered again"
    with scenarios {
  places = """
    town Ashby: 50,50
    road Lane: 40,40 45,42 44,48
    town Carlow: 350,50
    town Dunmore: 200,150
    """
  latest = """
    outline: 0,0 100,0 100,100 0,100
    at 0: 0,0
    at 10: 10,0
    at 20: 10,0
    at 30: 20,0
    at 58: 300,0
    at 70: 300,10
    at 80: 300,0
    at 110: 0,0
    at 120: 0,5
    """
  expected = """
    Forecast for minutes 0 to 120

    Arrives  Clears  Kind  Place   Visit
        <=0      33  town  Ashby   1 of 2
        <=0      33  road  Lane    1 of 2
         53      85  town  Carlow  1 of 1
        105   >=120  town  Ashby   2 of 2
        105   >=120  road  Lane    2 of 2

    <= The storm is already there when the track starts.
    >= The storm is still there when the track ends.

    Not reached by minute 120
    town  Dunmore

    """
  with_files(Files { places, latest }, () => {
    expect run_command("places latest") == CommandResult { stdout: expected }
  })
}

test "each tooth of a comb grazes one point of a long road" with scenarios {
  zigzag = List.filled_by(33, at => "{200 + at},{20 + at % 2}").join(" ")
  ridge = List.filled_by(40, at => "{200 + at},{10 + at % 2}").join(" ")
  places = """
    road Spur: {zigzag} 232,9 232,20 232,21 232,22 232,23 232,24 232,25
    road Ridge: {ridge}
    """
  teeth = List.filled_by(10, at => "{10 * at},0 {10 * at},9 {10 * at + 2},9 {10 * at + 2},0")
  latest = "outline: 92,-1 0,-1 {teeth.join(" ")}\nat 0: 0,0\nat 300: 300,0"
  expected = """
    Forecast for minutes 0 to 300

    Arrives  Clears  Kind  Place  Visit
        140     142  road  Spur   1 of 10
        150     152  road  Spur   2 of 10
        160     162  road  Spur   3 of 10
        170     172  road  Spur   4 of 10
        180     182  road  Spur   5 of 10
        190     192  road  Spur   6 of 10
        200     202  road  Spur   7 of 10
        210     212  road  Spur   8 of 10
        220     222  road  Spur   9 of 10
        230     232  road  Spur   10 of 10

    Not reached by minute 300
    road  Ridge

    """
  with_files(Files { places, latest }, () => {
    expect run_command("places latest") == CommandResult { stdout: expected }
  })
}

test "the largest numbers are read, solved and printed exactly" with scenarios {
  (low, high) = (Int.min_value(), Int.max_value())
  places = """
    town Ashby: 0,1
    town Carlow: 0,11
    road Across: {low},{high} {high},{low}
    """
  latest = """
    outline: {low},{low} {low + 10},{low} {low},{low + 10}
    at {low}: {low},{low}
    at {high}: {high},{high}
    """
  expected = """
    Forecast for minutes -9223372036854775808 to 9223372036854775807

    Arrives  Clears  Kind  Place   Visit
         -6       0  road  Across  1 of 1
         -5       0  town  Ashby   1 of 1

    Not reached by minute 9223372036854775807
    town  Carlow

    """
  with_files(Files { places, latest }, () => {
    expect run_command("places latest") == CommandResult { stdout: expected }
  })
}
