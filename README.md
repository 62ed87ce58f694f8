# stormline

Slides a drawn storm outline along its forecast track, and prints when it would reach and leave each
town and road, and what has changed since the previous forecast. Contacts are solved with exact
fractions. Arrivals round down and clearing times round up, and a place's visits are only joined if
their printed intervals touch.

## Running it

    stet build
    tmp/main examples/places.txt examples/latest.txt --previous examples/earlier.txt

This prints the following. Without `--previous`, it leaves out the changes.

    Forecast for minutes 15 to 90

    Arrives  Clears  Kind  Place      Visit
       <=15      23  town  Ashby      1 of 1
         34      37  town  Brook End  1 of 2
         42      48  town  Brook End  2 of 2
         53      71  town  Carlow     1 of 1
         64      85  road  Route 9    1 of 1

    <= The storm is already there when the track starts.

    Not reached by minute 90
    town  Dunmore
    town  Eastwick

    Changes from the previous forecast (minutes 0 to 90)
    Kind  Place      Was       Now         Change
    town  Ashby      5 to 25   <=15 to 23  clears 2 min earlier
    town  Brook End  none      34 to 37    newly in the path
                               42 to 48
    town  Carlow     57 to 76  53 to 71    arrives 4 min earlier
                                           clears 5 min earlier
    road  Route 9    69 to 90  64 to 85    arrives 5 min earlier
                                           clears 5 min earlier

`>=90` under Clears would mean that the storm is still there when the track ends, at minute 90.

It exits with 1 for a mistake in a file, 2 for a wrong command line or a file that can't be read as
UTF-8 text, and 3 if its output was lost.

## The files

The places file has a line for each town and road. A name is everything up to the colon.

    town Brook End: 42,24
    road Route 9: 70,-10 72,15 66,50

A forecast has one outline, and two or more track points in order of their minutes.

    outline: 8,0 20,2 24,12 22,24 18,14 12,22 6,12
    at 15: 15,10
    at 45: 45,16

Draw the outline on the map, where the storm is at the first track point. It moves as the track
does, at a steady speed from each point to the next. Positions and minutes are whole numbers of up
to 64 bits, on a flat map in any one unit. Blank lines and lines that start with `#` are skipped.

## Reading the changes

Changes compare printed times. An old visit that's marked **(past)** is taken to have been over when
the new track starts, and isn't compared with the new visits. Usually that's because it was due to
clear by then. That alone isn't a change, so it only shows if its place is listed for another reason.

**A visit that has ended early.** A place's first old visit that isn't past counts as past too when
all of these are true:

- It arrived before the new track's first minute, or is marked `<=` at that minute.
- The new forecast doesn't have the storm over the place when its track starts.
- The old visits that aren't past, and that arrive before the new track's last minute, outnumber the
  new visits. This one is counted among them.

The place's first change is then **now clear at minute N**, where N is the new track's first minute.
The storm may have left before N, and it may come back. The other old visits are compared as usual.

    town  Ashby  10 to 12 (past)  16 to 18  now clear at minute 11
                 18 to 20                   arrives 2 min earlier
                                            clears 2 min earlier

**A storm that is late.** When all of a place's old visits are past and it has new ones, its last
old visits don't count as past after all: as many as it has new ones, or all if there are fewer.
They lose the mark, and are compared with the new ones.

    town  Ashby  10 to 20  <=22 to 25  clears 5 min later

**The limit.** The program doesn't know what the storm did before the new track starts, so near that
minute it may pair the wrong visits. The Was and Now columns are what to trust. For example, a track
that starts in a break which the old timetable rounded shut reports a later arrival, though the
storm is the same. And if a past visit lingers while another is still to come, the lingering one is
compared with that other, and the storm is said to arrive earlier.

## What's proved

- For any edge of the storm and any town or stretch of road, the time in which they touch between
  two track points is exact. No touch is missed, and none is made up.
- Rounding cuts no instant off a touch, and moves each of its ends by less than a minute.
- Every instant at which the storm's edge touches a place is within one of that place's visits.
- Joining visits loses no time and adds none. A place's visits are in order and don't touch.
- If no change is found for a place, its old and new visits agree at every time after the new track
  starts. A shift in minutes is the new time minus the old, and isn't called exact if either is
  marked `<=` or `>=`.
- A place is "newly in the path" just when it has a visit now, and had none before.
- A place is never "now clear" if its new timetable starts with `<=`. A visit that was due after the
  new track starts is never counted as past.
- "Now not reached" needs an old visit that was still to come within the new track, and no new ones.
  That only a place's last visit can be marked `>=`, which this relies on, is only tested.
- A timetable has no changes from itself. That a visit which clears by the track's first minute is
  marked `<=` there, which this relies on, is only tested.

## What's only tested

- The time that a place spends wholly inside the storm, the `<=` and `>=` marks, turning corners and
  track points into edges and moves, and refusing an outline that touches itself. The tests compare
  these, and each place's whole list of visits, with a separate slow model on random storms.
- Reading the files, choosing which old and new times to compare, and the printed text. The rules
  for an early and a late storm are tried on random timetables that are reissued minute by minute.
- A large run, with 100,000 visits from an outline of 4,002 corners.
