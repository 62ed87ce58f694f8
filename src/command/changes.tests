// The changes from the previous forecast: first arrivals, last clearings and breaks.
import server/scenarios { CommandResult, run_command }
import ../main { Files, printed_changes, with_files }
import ./samples { five_places, fork }

test "changes from a slower storm follow the timetable" with scenarios {
  expected = """
    Changes from the previous forecast (minutes -10 to 100)
    Kind  Place  Was          Now        Change
    town  Far    90 to >=100  none       the track ends too soon to show the visit at 90
    town  Notch  10 to 20     5 to 6     arrives 5 min earlier
                              9 to 10    clears 10 min earlier
                                         2 visits instead of 1
                                         the track ends too soon to rule out a visit after 15
    road  Ring   15 to 40     7 to >=15  arrives 8 min earlier
                                         clearing time isn't known

    """
  slower = "outline: -10,0 0,0 0,10 -10,10\nat -10: 0,0\nat 100: 110,0"
  files = Files { places: five_places, latest: fork, earlier: slower }
  with_files(files, () => { expect printed_changes() == expected })
}

test "changes from a storm that went north" with scenarios {
  expected = """
    Changes from the previous forecast (minutes -20 to 10)
    Kind  Place  Was           Now        Change
    town  Notch  none          5 to 6     newly in the path
                               9 to 10
    road  Ring   none          7 to >=15  newly in the path
    town  Home   <=-20 to -19  <=0 to 1   clears 20 min later
    town  Aside  9 to >=10     none       now not reached by minute 15

    """
  north = "outline: 0,0 2,0 2,2 0,2\nat -20: 0,0\nat 0: 0,49\nat 10: 20,49"
  files = Files { places: five_places, latest: fork, earlier: north }
  with_files(files, () => { expect printed_changes() == expected })
}

test "a forecast has no changes from itself" with scenarios {
  files = Files { places: five_places, latest: fork, earlier: fork }
  with_files(files, () => {
    expect printed_changes() == "No changes from the previous forecast (minutes 0 to 15)\n"
  })
}

test "a storm that comes back sooner says by how much" with scenarios {
  places = "town Ashby: 0,5"
  latest = """
    outline: -22,0 -12,0 -12,10 -22,10
    at 0: -12,0
    at 27: 15,0
    at 37: 5,0
    at 65: 5,0
    at 90: -20,0
    """
  earlier = """
    outline: -20,0 -10,0 -10,10 -20,10
    at 0: -10,0
    at 40: 30,0
    at 90: -20,0
    """
  expected = """
    Forecast for minutes 0 to 90

    Arrives  Clears  Kind  Place  Visit
         12      22  town  Ashby  1 of 2
         32      70  town  Ashby  2 of 2

    Changes from the previous forecast (minutes 0 to 90)
    Kind  Place  Was       Now       Change
    town  Ashby  10 to 20  12 to 22  arrives 2 min later
                 60 to 70  32 to 70  the breaks between visits have moved
                                     visit 1 clears 2 min later
                                     visit 2 arrives 28 min earlier

    """
  with_files(Files { places, latest, earlier }, () => {
    expect run_command("places latest --previous earlier") == CommandResult { stdout: expected }
  })
}

test "the visits around a break are numbered as in the new timetable" with scenarios {
  places = "town Ashby: 0,5"
  latest = """
    outline: 5,0 15,0 15,10 5,10
    at 25: 15,0
    at 27: 17,0
    at 45: -1,0
    at 50: -6,0
    at 69: 13,0
    at 90: -8,0
    """
  earlier = """
    outline: -20,0 -10,0 -10,10 -20,10
    at 0: -10,0
    at 25: 15,0
    at 45: -5,0
    at 70: 20,0
    at 100: -10,0
    """
  expected = """
    Forecast for minutes 25 to 90

    Arrives  Clears  Kind  Place  Visit
         34      44  town  Ashby  1 of 3
         56      66  town  Ashby  2 of 3
         72      82  town  Ashby  3 of 3

    Changes from the previous forecast (minutes 0 to 100)
    Kind  Place  Was              Now       Change
    town  Ashby  10 to 20 (past)  34 to 44  arrives 4 min later
                 30 to 40         56 to 66  clears 8 min earlier
                 50 to 60         72 to 82  the breaks between visits have moved
                 80 to 90                   visit 1 clears 4 min later
                                            visit 2 clears 6 min later
                                            visit 3 arrives 8 min earlier

    """
  with_files(Files { places, latest, earlier }, () => {
    expect run_command("places latest --previous earlier") == CommandResult { stdout: expected }
  })
}
