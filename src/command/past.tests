// Which old visits are past, when a storm runs early or late.
import server/scenarios { CommandResult, run_command }
import ../main { Files, printed_changes, with_files }
import ./samples { ashby, fork_from, loop_road, square_from }

test "a storm that runs early has cleared once, and comes back earlier" with scenarios {
  expected = """
    Changes from the previous forecast (minutes 0 to 40)
    Kind  Place  Was              Now       Change
    town  Ashby  10 to 12 (past)  16 to 18  now clear at minute 11
                 18 to 20                   arrives 2 min earlier
                                            clears 2 min earlier

    """
  files = Files { places: ashby, latest: fork_from(13, 11, 41), earlier: fork_from(0, 0, 40) }
  with_files(files, () => { expect printed_changes() == expected })
}

test "a place that the storm has already crossed is clear, and not called off" with scenarios {
  expected = """
    Changes from the previous forecast (minutes 0 to 50)
    Kind  Place   Was              Now       Change
    town  Ashby   10 to 20 (past)  none      now clear at minute 15
    town  Carlow  30 to 40         23 to 33  arrives 7 min earlier
                                             clears 7 min earlier

    """
  files = Files {
    places: "{ashby}\ntown Carlow: 40,5",
    latest: square_from(22, 15, 45),
    earlier: square_from(0, 0, 50),
  }

  with_files(files, () => { expect printed_changes() == expected })
}

test "a visit ends early, and the next is beyond the track" with scenarios {
  expected = """
    Changes from the previous forecast (minutes 0 to 90)
    Kind  Place  Was              Now   Change
    road  Loop   10 to 20 (past)  none  now clear at minute 15
                 70 to 80               the track ends too soon to show the visit at 70

    """
  files = Files {
    places: loop_road,
    latest: square_from(22, 15, 60),
    earlier: square_from(0, 0, 90),
  }

  with_files(files, () => { expect printed_changes() == expected })
}

test "a visit that was due to have begun is only late, if none has gone" with scenarios {
  expected = """
    Changes from the previous forecast (minutes 0 to 40)
    Kind  Place  Was       Now       Change
    town  Ashby  10 to 12  12 to 14  arrives 2 min later
                 18 to 20  20 to 22  clears 2 min later
                                     the breaks between visits have moved
                                     visit 1 clears 2 min later

    """
  files = Files { places: ashby, latest: fork_from(9, 11, 41), earlier: fork_from(0, 0, 40) }
  with_files(files, () => { expect printed_changes() == expected })
}

test "a visit beyond the track doesn't make a late one look ended" with scenarios {
  expected = """
    Changes from the previous forecast (minutes 0 to 90)
    Kind  Place  Was       Now       Change
    road  Loop   10 to 20  18 to 28  arrives 8 min later
                 70 to 80            clears 8 min later
                                     the track ends too soon to show the visit at 70

    """
  files = Files {
    places: loop_road,
    latest: square_from(7, 15, 60),
    earlier: square_from(0, 0, 90),
  }

  with_files(files, () => { expect printed_changes() == expected })
}

test "a storm that lingers clears later, and isn't new" with scenarios {
  expected = """
    Changes from the previous forecast (minutes 0 to 40)
    Kind  Place    Was       Now         Change
    town  Ashby    10 to 20  <=22 to 25  clears 5 min later
    town  Dunmore  none      55 to 65    newly in the path

    """
  files = Files {
    places: "{ashby}\ntown Dunmore: 60,5",
    latest: square_from(17, 22, 72),
    earlier: square_from(0, 0, 40),
  }

  with_files(files, () => { expect printed_changes() == expected })
}

test "a storm whose visits are all late arrives later" with scenarios {
  expected = """
    Changes from the previous forecast (minutes 0 to 40)
    Kind  Place  Was       Now       Change
    town  Ashby  10 to 12  30 to 32  arrives 20 min later
                 18 to 20  38 to 40  clears 20 min later
                                     the breaks between visits have moved
                                     visit 1 clears 20 min later

    """
  files = Files { places: ashby, latest: fork_from(5, 25, 55), earlier: fork_from(0, 0, 40) }
  with_files(files, () => { expect printed_changes() == expected })
}

test "a late visit is compared with the last old one" with scenarios {
  expected = """
    Changes from the previous forecast (minutes 0 to 40)
    Kind  Place  Was              Now       Change
    town  Ashby  10 to 12 (past)  25 to 27  arrives 7 min later
                 18 to 20                   clears 7 min later

    """
  files = Files { places: ashby, latest: fork_from(15, 22, 52), earlier: fork_from(0, 0, 40) }
  with_files(files, () => { expect printed_changes() == expected })
}

test "a track that starts in a break which was rounded shut reports a later arrival"
    with scenarios {
  expected = """
    Changes from the previous forecast (minutes 0 to 10)
    Kind  Place  Was     Now     Change
    town  Ashby  2 to 6  4 to 6  arrives 2 min later

    """
  earlier = "outline: 0,0 10,0 10,10 8,10 8,2 2,2 2,10 0,10\nat 0: 0,0\nat 10: 40,0"
  latest = "outline: 16,0 26,0 26,10 24,10 24,2 18,2 18,10 16,10\nat 4: 16,0\nat 10: 40,0"
  files = Files { places: "town Ashby: 21,5", latest, earlier }
  with_files(files, () => { expect printed_changes() == expected })
}

test "a second visit that only a longer track shows is taken for a late one" with scenarios {
  expected = """
    Changes from the previous forecast (minutes 0 to 50)
    Kind  Place  Was       Now       Change
    road  Loop   10 to 20  70 to 80  arrives 60 min later
                                     clears 60 min later

    """
  files = Files {
    places: loop_road,
    latest: square_from(30, 30, 90),
    earlier: square_from(0, 0, 50),
  }

  with_files(files, () => { expect printed_changes() == expected })
}

test "of two forecasts from the same minute, only an old visit marked <= can have ended early"
    with scenarios {
  places = """
    town Ashby: 21,5
    town Carlow: 30,9
    road Loop: 12,9 12,50 50,50 50,9
    """
  latest = "outline: 0,0 25,0 25,6 0,6\nat 10: 0,0\nat 60: 50,0"
  earlier = "outline: 10,0 22,0 22,10 19,10 19,2 13,2 13,10 10,10\nat 10: 0,0\nat 60: 50,0"
  expected = """
    Forecast for minutes 10 to 60

    Arrives  Clears  Kind  Place  Visit
       <=10      31  town  Ashby  1 of 1

    <= The storm is already there when the track starts.

    Not reached by minute 60
    town  Carlow
    road  Loop

    Changes from the previous forecast (minutes 10 to 60)
    Kind  Place   Was                Now         Change
    town  Ashby   <=10 to 12         <=10 to 31  clears 10 min later
                  18 to 21                       1 visit instead of 2
    town  Carlow  18 to 21           none        now not reached by minute 60
                  27 to 30
    road  Loop    <=10 to 12 (past)  none        now clear at minute 10
                  38 to 41                       now not reached by minute 60
                  47 to 50

    """
  with_files(Files { places, latest, earlier }, () => {
    expect run_command("places latest --previous earlier") == CommandResult { stdout: expected }
  })
}
