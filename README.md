# stormline

Stormline is a command for forecasters, which works out when a storm would reach and leave each town
and road. You give it the storm's drawn outline, its forecast track and the places ahead of it. It
slides the outline along the track, without turning it, and prints a timetable. It can also say what
has changed since the previous forecast.

It finds every contact exactly, even one that falls between two track points. Working out a place's
visits is proved right, as are the main rules for its changes. Most of reading the files and
printing the report is only tested. "What's proved" and "What's only tested" below give the details,
and "The limits" says where a report can mislead.

## Making a timetable

You need two files. The first lists the places, as examples/places.txt does:

    # Kilometres east and north of the radar.
    town Ashby: 14,10
    town Brook End: 42,24
    town Carlow: 60,14
    town Dunmore: 95,30
    town Eastwick: 50,-20
    road Route 9: 70,-10 72,15 66,50

The second is the forecast. This one, examples/latest.txt, gives the corners of the storm's outline,
and then its position at minutes 15, 45 and 90:

    # A squall line with a notch in its north end, drawn where it is at minute 15.
    outline: 8,0 20,2 24,12 22,24 18,14 12,22 6,12
    at 15: 15,10
    at 45: 45,16
    at 90: 85,20

From the top of the project, build the program with the Stet compiler, and run it on those files:

    stet build
    tmp/main examples/places.txt examples/latest.txt

It prints:

    Forecast for minutes 15 to 90

    Arrives  Clears  Kind  Place      Visit
       <=15      23  town  Ashby      1 of 1
         34      37  town  Brook End  1 of 2
         42      48  town  Brook End  2 of 2
         53      71  town  Carlow     1 of 1
         64      85  road  Route 9    1 of 1

    <= The storm is already there when the track starts.

    Not reached by minute 90
    town  Dunmore
    town  Eastwick

Each row is one visit, and Brook End has two because the storm's notch passes over it. Arrivals
round down and clearing times round up, and a place's visits are only joined if their printed
intervals touch. The storm includes its edge, so a graze that lasts an instant is a visit. A road is
reached while any part of it is under the storm.

Nothing is assumed outside the track's minutes. `<=15` means that the storm is already over Ashby
when the track starts, so its arrival isn't known. `>=90` under Clears would mean that the storm is
still there when the track ends.

The command exits with 1 for a mistake in a file, 2 for a wrong command line or a file that can't be
read as UTF-8 text, and 3 if its output was lost. If a file isn't UTF-8, the message names the first
line with a wrong byte, even if that's a comment.

## Writing the files

The places file has a line for each town and road. A name is everything up to the colon. A town has
one point, and a road has two or more.

A forecast has one outline, and two or more track points in order of their minutes. Draw the outline
on the map, where the storm is at the first track point. It isn't a shape around 0,0, unless the
storm starts there. It moves as the track does, at a steady speed from each point to the next. An
outline that crosses or touches itself is refused, since that's likely to be two corners in the
wrong order, which would leave towns out without a word.

Positions and minutes are whole numbers of up to 64 bits, on a flat map in any one unit. Blank lines
and lines that start with `#` are skipped.

## Comparing with the previous forecast

Nothing is saved between runs, so name the previous forecast's file with `--previous`. Its timetable
is worked out again for today's places. In bare minutes, it has to count from the same zero.

    tmp/main examples/places.txt examples/latest.txt --previous examples/earlier.txt

The timetable is the same as in the first example, and is followed by:

    Changes from the previous forecast (minutes 0 to 90)
    Kind  Place      Was       Now         Change
    town  Ashby      5 to 25   <=15 to 23  clears 2 min earlier
    town  Brook End  none      34 to 37    newly in the path
                               42 to 48
    town  Carlow     57 to 76  53 to 71    arrives 4 min earlier
                                           clears 5 min earlier
    road  Route 9    69 to 90  64 to 85    arrives 5 min earlier
                                           clears 5 min earlier

Changes compare printed times: the first arrival, the last clearing, the number of visits, and the
breaks between them. A place with no change isn't listed. If a `<=` or `>=` is printed under Was,
and the timetable hasn't explained it, the report ends by explaining it for the previous track.

## Reading the changes

**A past visit.** An old visit that's marked **(past)** is taken to have been over when the new
track starts, and isn't compared with the new visits. Usually that's because it was due to clear by
then. That alone isn't a change, so it only shows if its place is listed for another reason.

**The wrong previous forecast.** If the previous track doesn't include the new track's first minute,
as when the files are swapped or one is yesterday's, one of these goes directly above "Changes from"
or "No changes from". The comparison is still given, with exit 0, and no tolerance hides the line.

    Check the files: the previous track starts after this one starts.
    Check the files: the previous track ends before this one starts.

**Breaks that have moved.** Directly after **the breaks between visits have moved**, there's a line
for each break that starts later, and each that ends earlier, in order of time. The compared visits
are paired in order, and numbered as in the new timetable. A place with more or fewer visits than
before is told that instead, and gets none of these lines.

    town  Ashby  10 to 20  12 to 22  arrives 2 min later
                 60 to 70  32 to 70  the breaks between visits have moved
                                     visit 1 clears 2 min later
                                     visit 2 arrives 28 min earlier

**A visit that has ended early.** A place's first old visit that isn't past counts as past too when
all of these are true:

- It arrived before the new track's first minute, or is marked `<=` at that minute.
- The new forecast doesn't have the storm over the place when its track starts.
- The old visits that aren't past, and that arrive before the new track's last minute, outnumber the
  new visits. This one is counted among them.

The place's first change is then **now clear at minute N**, where N is the new track's first minute.
The storm may have left before N, and it may come back. The other old visits are compared as usual.

    town  Ashby  10 to 12 (past)  16 to 18  now clear at minute 11
                 18 to 20                   arrives 2 min earlier
                                            clears 2 min earlier

**A storm that is late.** When all of a place's old visits are past and it has new ones, its last
old visits don't count as past after all: as many as it has new ones, or all if there are fewer.
They lose the mark, and are compared with the new ones.

    town  Ashby  10 to 20  <=22 to 25  clears 5 min later

**A track that ends too soon.** A forecast says nothing of what comes after its last minute, N. So
if a place's last old visit has a printed clearing later than N, marked `>=` or not, its last change
is **the track ends too soon to rule out a visit after N**. The storm may have gone for good, or it
may still come, so the changes above that line aren't an all-clear.

    town  Carlow  51 to 61  36 to 46  arrives 15 min earlier
                                      clears 15 min earlier
                                      the track ends too soon to rule out a visit after 60

An old clearing at N itself earns no such line. It's also left out if the place is warned already:

- It's told "the track ends too soon to show the visit at M". That old visit was due at N or later,
  and has no new one left to pair with.
- It's told "now not reached by minute N".
- Its last new clearing is marked `>=`, so it's told "clearing time isn't known".

## Leaving out small changes

`--tolerance MINUTES` leaves the places that have barely moved out of the changes, and counts them.

    tmp/main examples/places.txt examples/latest.txt --previous examples/earlier.txt --tolerance 5

The timetable is the same as in the first example, and is followed by:

    Changes from the previous forecast (minutes 0 to 90)
    Kind  Place      Was   Now       Change
    town  Brook End  none  34 to 37  newly in the path
                           42 to 48
    Left out: 3 places that moved by 5 min or less

A place that has changes is left out when all of these are true:

- It has as many new visits as old ones that aren't past, and it isn't "now clear".
- Taking those visits in order, each printed arrival and clearing is within MINUTES of the old one,
  either way. Exactly MINUTES is within. If either time of a pair is marked `<=` or `>=`, the pair
  is within just when it gives no change, as when a storm that was due has arrived.
- It isn't told that "the track ends too soon to rule out a visit". No tolerance hides that warning.

Other places are listed with all their changes, small ones too. If none remain, the count directly
follows the heading. "No changes" still means that there are none at all.

MINUTES is a whole number from 0 to 60, with either kind of time. Anything else, or `--tolerance`
without `--previous`, is a wrong command line, whatever the files hold.

## Clock times

A track's points are either all in bare minutes, as above, or all in clock times, as here:

    at 2027-06-14 23:30 UTC-05:00: 15,10
    at 00:10: 45,16

- A **full time** has a date, a time and a zone, with spaces between. The first point needs one. Any
  later point may have one, in any zone, as when the clocks change. It has to be a later instant
  than the point before.
- A **short time** is the next such time after the point before, in that point's zone. It has to be
  less than 12 hours later, so 14:20 after 14:30 is refused, and isn't taken for tomorrow.
- Dates are real Gregorian dates in the years 1900 to 2999. Times run from 00:00 to 23:59. A zone is
  `UTC`, `UTC+HH:MM` or `UTC-HH:MM`, from UTC-12:00 to UTC+14:00. All have exactly the digits shown.

The time still needs a colon after it: `at 14:30,5` means minute 14, at position 30,5.

The whole report is in the zone of the new forecast's first point, or the one that `--zone` gives.
The computer's own clock and zone play no part. Here are the forecasts from above again, with the
latest written in UTC and the earlier one in local time.

    tmp/main examples/places.txt examples/latest-clock.txt \
      --previous examples/earlier-clock.txt --zone UTC-05:00

This prints:

    Forecast for 2027-06-14 23:30 to 2027-06-15 00:45 UTC-05:00

     Arrives    Clears  Kind  Place      Visit
     <=23:30     23:38  town  Ashby      1 of 1
       23:49     23:52  town  Brook End  1 of 2
       23:57  00:03+1d  town  Brook End  2 of 2
    00:08+1d  00:26+1d  town  Carlow     1 of 1
    00:19+1d  00:40+1d  road  Route 9    1 of 1

    <= The storm is already there when the track starts.

    Not reached by 00:45+1d
    town  Dunmore
    town  Eastwick

    Changes from the previous forecast (23:15 to 00:45+1d)
    Kind  Place      Was                   Now                   Change
    town  Ashby      23:20 to 23:40        <=23:30 to 23:38      clears 2 min earlier
    town  Brook End  none                  23:49 to 23:52        newly in the path
                                           23:57 to 00:03+1d
    town  Carlow     00:12+1d to 00:31+1d  00:08+1d to 00:26+1d  arrives 4 min earlier
                                                                 clears 5 min earlier
    road  Route 9    00:24+1d to 00:45+1d  00:19+1d to 00:40+1d  arrives 5 min earlier
                                                                 clears 5 min earlier

A time that isn't on the heading's first date is followed by the difference in days, as in
`00:03+1d` or `23:50-1d`. Midnight is 00:00 of the day that it begins. Visits are rounded, joined,
ordered and compared by their instants, whatever zone or day each forecast was written in. Where the
changes above say "minute N", these reports give just the time. Shifts stay in minutes.

Both forecasts have to be of one kind. If they aren't, that's a mistake at the previous forecast's
first track point. `--zone` with forecasts in bare minutes is a wrong command line, if the files
have no mistake.

## The limits

The program doesn't know what the storm did before the new track starts, so near that minute it may
pair the wrong visits. The Was and Now columns are what to trust. For example, a track that starts
in a break which the old timetable rounded shut reports a later arrival, though the storm is the
same. And if a past visit lingers while another is still to come, the lingering one is compared with
that other, and the storm is said to arrive earlier.

Nor does it know what a storm does after its track ends, so it can also mislead when the two tracks
end at different minutes:

- An old visit that's beyond the new track is still compared if there's a new visit left to pair it
  with. So if an earlier visit splits in two or lingers, the storm is said to clear much earlier.
- A storm that was due, but is so slow that it hasn't arrived when the new track ends, gives "now
  clear".
- A track that ends in a break which the old timetable rounded shut reports an earlier clearing.
- If a place's old visits are all past, a further one that only the longer new track shows is taken
  for a late storm.

In the first three, the place also gets one of the warnings under "A track that ends too soon" if
its last old clearing is later than the new track's last minute, N. If that was at N or before, it
may get no warning. For example, a town that was 10 to 20, and that a slow storm hasn't reached on a
track from 11 to 20, is told only "now clear". If that track runs from 21 to 30, the old visit is
past, and the town is told nothing.

A place whose number of visits changes gets no lines for its breaks. So a storm that comes back
early there shows only as, say, "3 visits instead of 2", and in the Was and Now columns.

Some other things can't be settled from the input:

- A storm that has already crossed a place can read as "now not reached". A town that was 10 to 20
  is told that if the storm has sped up, and is beyond it when the new track starts at minute 9.
- A short time knows nothing of a clock change. `at 03:15` after `at 2027-03-14 01:45 UTC-06:00` is
  90 minutes later, even if the clocks went forward in between. Write a full time after a change.
- `at 1445` is a bare minute, and not 14:45. So `at 1515` is 70 minutes after it.
- A file that's cut short or badly joined may be accepted. `at 60: 60,60` cut to `at 60: 60,6` is
  still a track point, and a road that has lost its last points is still a road. If a file ends in a
  comment with no line break, the first line of one that's joined to it becomes part of the comment.

## What's proved

A *contact* is an instant of the track at which some point of a place is on the storm's edge or
inside it. Inside means that a ray from the point crosses the outline an odd number of times.
Instants and points may be any fractions. src/cover.stet and src/inside.stet have the definitions.
The proofs are about runs that finish, and rely on Stet's own libraries.

The proofs cover working out the visits and changes. Most of the work on either side is only tested:
reading the names, points and minutes from the files, and printing each place with the right times
and words, such as "earlier" and "later".

**A place's visits**

- The storm's outline, its track and each road join up just the points that were read, in order.
- Every contact is within one of the place's visits, however brief it is.
- Each arrival and each clearing is less than a minute from a contact, and is within the track.
- Visits are in order and don't touch. None runs from one whole minute to the next with no contact
  between them, so separate visits stay separate unless their printed intervals touch.
- The first arrival is marked `<=` just when there's a contact as the track starts, and the last
  clearing is marked `>=` just when there's one as it ends. No other time is marked.

**A place's changes**

- If no change is found, the old and new visits agree at every time after the new track starts.
- A forecast has no changes from itself.
- If any old visit has a printed clearing after the new track's last minute, a change says that the
  track ends too soon, that the place isn't reached by then, or that its clearing time isn't known.
- "The track ends too soon to rule out a visit" is given just when such a place has none of those
  other warnings, and comes last. It's never given if the new track ends at or after the old one's
  last minute.
- The old visits that aren't past are all compared, apart from any at the end that are beyond the
  new track and have no new visit left to pair with. The first of those is reported as such.
- A shift in minutes is the new time minus the old, for the first arrival or the last clearing of
  the visits that are compared. It's given just when that time must have moved, whatever a `<=` or
  `>=` hides. If either time has such a mark, the shift is only given as "at least".
- A place whose breaks are said to have moved is given the visit's number and the exact minutes for
  each break that starts later, and each that ends earlier, and for no others. Where those lines
  come among its changes is only tested.
- A place is "newly in the path" just when it has a visit now, and had none before.
- "Now not reached" needs an old visit that was still to come within the new track, and no new ones.
- A place is never "now clear" if its new timetable starts with `<=`.
- A visit that was due after the new track starts is never past. One that wasn't yet due to clear is
  only past if the place is "now clear".

**The tolerance**

- A place with changes is chosen to be left out just when it meets the three conditions under
  "Leaving out small changes". Exactly when a visit is past or a place is "now clear" is only
  tested. So is that the report counts the chosen places, and lists the rest as usual.
- A chosen place has no changes but exact shifts within the tolerance, and breaks that have moved.
  Each of its new visits lies within an old one that's widened by the tolerance at both ends.
- A place with an old clearing after the new track's last minute is never chosen.
- The heading, the timetable and the places not reached come first, and don't depend on the
  tolerance.

**Clock times**

src/proofs/clock.stet says what a written or printed time means.

- A full time is read as the instant and zone that it gives, and can be read just when its date,
  time and zone exist within the limits above.
- A track point's time is only accepted if it's later than the one before, and of the same kind. A
  short one is then that time of day, in the same zone, less than 12 hours on. A refusal has the
  point's line. Finding the time in a line, and carrying it to the next point, are only tested.
- A previous forecast of the other kind is never accepted.
- Writing a minute as a clock time, such as `00:03+1d`, never changes the instant that it means.
  That goes for the heading's dates, times and zone too, up to the year 9999. That the report writes
  every time in the heading's zone, and counts days from its first date, is only tested.
- The zone that a forecast is reported in has no effect on a place's visits.

**The rows of the report, and the files**

- Each visit that's found gets one row of the timetable, with its own place, times and number, and
  the rows are in order of arrival.
- Unless a tolerance leaves it out, a place with changes has a row for each of its old visits, and
  "(past)" marks just those that count as past. Each of its changes has a row too, in order. The Now
  column is only tested, as is gathering every place's rows into the table.
- The changes begin with "Check the files" just when the previous track doesn't include the new
  track's first minute. Which of the two reasons follows is only tested.
- An accepted file yields as many places, or track points and an outline, as it has lines that
  aren't blank or comments.
- No timetable is printed if reading any of the files has failed.

## What's only tested

The rest is tested and not proved. Most of it is compared with slow models that use none of the
program's code.

- The printed text is right, and each place is printed with its own visits and changes. Whole
  reports for random storms and places are compared with a model's, to the letter.
- Each mark in a report is explained, and only once.
- The right visits are past, and the other changes that give no shift in minutes are right. That
  model has those rules too, and those for an early and a late storm are tried on timetables
  reissued minute by minute.
- Each name, point and minute is read as it's written, every mistake is refused, and a refusal names
  a line that's wrong. Random untidy and mistyped files are compared with a model.
- Tracks that are written in random zones, and printed in another, give the model's report for the
  same bare minutes. Every right track in clock times is accepted, and a wrong `--zone` is refused.
- Whole reports with a tolerance match the model's in both kinds of time, and a wrong `--tolerance`
  is refused.
- The right line is named when a file isn't UTF-8, on random files with each kind of wrong byte.
- No kind of line break hides a line, and names that look the same count as the same.
- An outline is refused just when it touches itself.
- Nothing panics, on damaged files and on the largest numbers.
- A large run, with 100,000 visits from an outline of 4,002 corners, is right in both kinds of time.
  So is another with a tolerance, and 100,000 towns.
- Large jobs take seconds and not minutes. A storm of 1,000 corners crosses 1,000 roads of 200
  points, and 50,000 towns, both on a slow track of 577 points and on one long leg in each of six
  directions.

## Changing the program

Run `stet prove --thorough` to check the proofs, and `stet test --thorough --scripts` to run every
test. NOTES.md has the rules that must always hold.

A run starts in src/main.stet, and goes through these steps:

1. src/input.stet reads the files.
2. src/visits.stet finds each place's visits. src/rejections.stet quickly rules out what's far away,
   and src/contact.stet solves the rest exactly.
3. src/comparison.stet chooses the places to list as changed, using src/changes.stet and
   src/tolerance.stet.
4. src/report.stet lays out what's printed.

A module's tests are beside it. The tests of the whole command are in src/main.tests and
src/command/, by topic, and the scripts in test/ run the built program on large jobs. The slow
models, in src/model*.tests, and some spec functions look like copies of the code that they check.
Keep them separate, since one slip would otherwise change both.
