// What a place is told when the new track ends before the old one.
import server/scenarios
import ../main { Files, printed_changes, with_files }
import ./samples { ashby, fork_from, loop_road, square_from }

test "a place that was due to clear after the new track's end is warned, and only once"
    with scenarios {
  places = """
    town Ashby: 60,5
    town Carlow: 61,5
    town Dunmore: 72,5
    town Eastwick: 75,5
    town Fenton: 80,5
    town Garth: 88,5
    """
  expected = """
    Changes from the previous forecast (minutes 0 to 90)
    Kind  Place     Was       Now         Change
    town  Ashby     50 to 60  35 to 45    arrives 15 min earlier
                                          clears 15 min earlier
    town  Carlow    51 to 61  36 to 46    arrives 15 min earlier
                                          clears 15 min earlier
                                          the track ends too soon to rule out a visit after 60
    town  Dunmore   62 to 72  47 to 57    arrives 15 min earlier
                                          clears 15 min earlier
                                          the track ends too soon to rule out a visit after 60
    town  Eastwick  65 to 75  50 to >=60  arrives 15 min earlier
                                          clearing time isn't known
    town  Fenton    70 to 80  55 to >=60  arrives 15 min earlier
                                          clearing time isn't known
    town  Garth     78 to 88  none        the track ends too soon to show the visit at 78

    """
  files = Files { places, latest: square_from(30, 15, 60), earlier: square_from(0, 0, 90) }
  with_files(files, () => { expect printed_changes() == expected })
}

test "a place that's now not reached by the track's end needs no other warning" with scenarios {
  places = "town Ashby: 40,5\ntown Carlow: 65,5"
  expected = """
    Changes from the previous forecast (minutes 0 to 90)
    Kind  Place   Was       Now       Change
    town  Ashby   30 to 40  40 to 50  arrives 10 min later
                                      clears 10 min later
    town  Carlow  55 to 65  none      now not reached by minute 60

    """
  files = Files { places, latest: square_from(5, 15, 60), earlier: square_from(0, 0, 90) }
  with_files(files, () => { expect printed_changes() == expected })
}

test "an old clearing that's marked >= only earns a warning if it's after the new track's end"
    with scenarios {
  after_the_end = """
    Changes from the previous forecast (minutes 0 to 61)
    Kind  Place  Was         Now       Change
    town  Ashby  56 to >=61  46 to 56  arrives 10 min earlier
                                       clears at least 5 min earlier
                                       the track ends too soon to rule out a visit after 60

    >= The storm is still there when the previous track ends.

    """
  at_the_end = """
    Changes from the previous forecast (minutes 0 to 60)
    Kind  Place  Was         Now       Change
    town  Ashby  56 to >=60  46 to 56  arrives 10 min earlier
                                       clears at least 4 min earlier

    >= The storm is still there when the previous track ends.

    """
  (last, expected) = each((61, after_the_end), (60, at_the_end))
  (latest, earlier) = (square_from(25, 15, 60), square_from(0, 0, last))
  with_files(Files { places: "town Ashby: 66,5", latest, earlier }, () => {
    expect printed_changes() == expected
  })
}

test "a visit beyond the track is compared, if the new track has a visit to spare" with scenarios {
  expected = """
    Changes from the previous forecast (minutes 0 to 90)
    Kind  Place  Was       Now       Change
    road  Loop   10 to 20  10 to 12  clears 60 min earlier
                 70 to 80  18 to 20  the breaks between visits have moved
                                     visit 2 arrives 52 min earlier
                                     the track ends too soon to rule out a visit after 60

    """
  files = Files { places: loop_road, latest: fork_from(5, 5, 60), earlier: square_from(0, 0, 90) }
  with_files(files, () => { expect printed_changes() == expected })
}

test "a slow storm that hasn't arrived when a short track ends isn't ruled out" with scenarios {
  expected = """
    Changes from the previous forecast (minutes 0 to 90)
    Kind  Place  Was              Now   Change
    town  Ashby  10 to 20 (past)  none  now clear at minute 11
                                        the track ends too soon to rule out a visit after 15

    """
  files = Files {
    places: ashby,
    latest: square_from(each(0, 4), 11, 15),
    earlier: square_from(0, 0, 90),
  }

  with_files(files, () => { expect printed_changes() == expected })
}

test "a slow storm is only called clear, if it was due to clear by the track's end" with scenarios {
  expected = """
    Changes from the previous forecast (minutes 0 to 90)
    Kind  Place  Was              Now   Change
    town  Ashby  10 to 20 (past)  none  now clear at minute 11

    """
  files = Files { places: ashby, latest: square_from(0, 11, 20), earlier: square_from(0, 0, 90) }
  with_files(files, () => { expect printed_changes() == expected })
}

test "a track that ends in a break which was rounded shut reports an earlier clearing"
    with scenarios {
  expected = """
    Changes from the previous forecast (minutes 0 to 10)
    Kind  Place  Was     Now     Change
    town  Ashby  2 to 6  2 to 4  clears 2 min earlier
                                 the track ends too soon to rule out a visit after 4

    """
  start = "outline: 0,0 10,0 10,10 8,10 8,2 2,2 2,10 0,10\nat 0: 0,0"
  files = Files {
    places: "town Ashby: 21,5",
    latest: "{start}\nat 4: 16,0",
    earlier: "{start}\nat 10: 40,0",
  }

  with_files(files, () => { expect printed_changes() == expected })
}
