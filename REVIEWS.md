# Reviews

## 2027-01-08, at f009c45

I found one bug, which is of speed, and no wrong timetable.

### Bug: a long diagonal leg takes minutes where seconds would do

The input is a ragged storm 100 km wide, with 1,000 corners, that moves north-east at 85 km/h for
six hours. The places are 1,000 roads of 200 points each (2.7 MB). Positions are in metres.

    awk 'BEGIN { printf "outline:"; for (i = 0; i < 1000; i++) { r = 50000 + i % 7 * 100
      printf " %d,%d", r * cos(i / 159.155), r * sin(i / 159.155) }; print "" }' > outline
    awk 'BEGIN { for (i = 0; i < 1000; i++) { printf "road R%d:", i; for (k = 0; k < 200; k++)
      printf " %d,%d", i % 25 * 16000 + 75 * k, int(i / 25) * 10000 + k % 3 * 20; print "" } }' > roads
    { cat outline; echo 'at 0: 0,0'; echo 'at 360: 360000,360000'; } > two
    { cat outline; for m in $(seq 0 5 360); do echo "at $m: ${m}000,${m}000"; done; } > by5
    time tmp/main roads two
    time tmp/main roads by5

- **The right answer** is the timetable in seconds. `by5` is the very same motion with a point every
  5 minutes, and gives the same bytes in 10 s. A single leg as long, due east through the middle of
  those roads, takes 1 s.
- **The program** took 157 s on `two`, and 138 s as a release build with nothing else running. Hourly
  points took 31 s. A grid of 100,000 towns on that map took 104 s with `two`, and 6 s with `by5`.
  Smaller jobs are fine: 200 corners and 5,000 towns on such a leg took 1 s.

### For the owner to decide

I saw each of these. README.md or NOTES.md allows them, but they could hurt a user.

1. **"Now clear" for a storm that's still coming.** A town that was 10 to 20, and that a slow storm
   is a minute short of on a track from 11 to 20, is told only "now clear at minute 11". If that
   track runs from 21 to 30, the report says "No changes".
2. **A storm that lingers is said to be early.** A town was 10 to 20 and 60 to 70, and is now <=21
   to 23 and 60 to 70. It's told "arrives at least 39 min earlier", though its first visit just
   clears 3 minutes later. If the new track ends at 50, it's also told "clears 47 min earlier", above
   the warning that the track ends too soon.
3. **A second visit is taken for a late one.** A town had its visit at 10 to 20, and a longer track
   from minute 30 brings the storm back at 100. It's told "arrives 90 min later".
4. **A track that starts or ends in a break shows a shift, though the storm is the same.** A town
   was 10 to 20, with a break at 15 that was rounded shut. A track from 15 gives "arrives 5 min
   later". One that ends at 15 gives "clears 5 min earlier", with the warning.
5. **A previous forecast of the wrong day gives "No changes"**, if the new one reaches nobody. The
   only sign is "-1d" in that line. One that starts later than the new one, as when the files are
   swapped, is also compared without a warning.
6. **Two slips in a forecast can give a false "Not reached", with exit 0.** One is a file that's cut
   short in its last number, so that `at 60: 60,60` reads `at 60: 60,6`. The other is an outline drawn
   at 0,0, with a track that starts far away.
7. **`--tolerance` departs from TICKET.md in one case**, which is the open question in NOTES.md. At
   tolerance 3, a town that was 51 to 61, and is 48 to 59 on a track that ends at 60, is listed with
   its warning. The ticket would leave it out. This errs on the safe side, and I'd keep it.

### What I tried

- About 1,900 random pairs of forecasts, with 8 towns and roads each, against my own model in exact
  fractions. They had storms that stand or turn back, and positions near the 64-bit limit. Each was
  also run with a tolerance, against the ticket's rule, and in clock times with mixed zones around
  leap days and new years. The only difference was number 7 above.
- Wrong and odd values of `--tolerance`, with good and bad files, and the smallest and largest minutes.
- Names that look like keywords, comments or points, control and wide characters, a repeated town,
  UTF-16, stray byte-order marks, and lines that look like clock times. Nothing panicked.
- A link, a pipe, a folder, swapped files and a full disk.

## 2027-01-08, at 22b9605

A second look, where the first didn't go. I found one more bug of speed, and no wrong timetable.

### Bug: a slow, wide storm with many track points takes minutes where seconds would do

The input is a storm 500 km wide, with 1,000 corners, that moves due east at 12 km/h for 48 hours.
The places are 1,000 roads of 200 points each. Positions are in metres.

    awk 'BEGIN { printf "outline:"; for (i = 0; i < 1000; i++) { r = 250000 + i % 7 * 500
      printf " %d,%d", r * cos(i / 159.155), r * sin(i / 159.155) }; print "" }' > outline
    awk 'BEGIN { for (i = 0; i < 1000; i++) { printf "road R%d:", i; for (k = 0; k < 200; k++)
      printf " %d,%d", i % 25 * 16000 + 75 * k, int(i / 25) * 10000 - 200000 + k % 3 * 20
      print "" } }' > roads
    for s in 2880 60 5; do
      { cat outline; for m in $(seq 0 $s 2880); do echo "at $m: $((m * 200)),0"; done; } > by$s
      time tmp/main roads by$s | md5sum
    done

- **The right answer** is the timetable in seconds. All three tracks are the very same motion, and
  give the same bytes. With two points, that takes 3 s.
- **The program** took 31 s with hourly points, and 567 s with a point every 5 minutes (569 s as a
  release build). A grid of 5,000 towns on that map took 0.2 s, 2 s and 19 s. Smaller jobs are fine:
  100 corners, hourly points and those towns took 0.3 s.

Adding track points speeds up the diagonal leg above, but slows this down, so try a fix on both.

### For the owner to decide

I saw each of these. No rule forbids them, but they could hurt a user.

1. **A return that's much earlier can read as good news.** A town was 10 to 20 and 60 to 70, and is
   now 12 to 22 and 32 to 70. It's told "arrives 2 min later" and "the breaks between visits have
   moved". Only the Was and Now columns show that the storm is back 28 minutes sooner.
2. **A tolerance can leave out a town that was due to be clear, and is still under the storm.** One
   that was 10 to 20, and is now <=22 to 25, is only counted at tolerance 5, as the ticket says.
3. **A town that the storm has just crossed is "now not reached".** It was 10 to 20, and the storm
   sped up, so that it's already beyond the town when the new track starts at minute 9.
4. **A short time after the clocks go forward makes the warning late.** With `at 03:15` after
   `at 2027-03-14 01:45 UTC-06:00`, a leg of 30 minutes is read as 90. A town that's reached at 01:55
   is told 02:15.
5. **Clock times without their colon are read as bare minutes.** `at 1445` and `at 1515` make a leg of
   70 minutes, and a town is told 1468 to 1492.
6. **Two slips in the places file lose a warning without a word.** If it's cut short between two
   points of its last road, that road can be "Not reached". If two files are joined by `cat`, and the
   first ends in a comment with no line break, the second's first town is missing from the report.

### What I tried

- 1,500 random storms with 20 places each. Each was also run backward in time, and on a map that was
  skewed and stretched by factors of up to 2^57. The visits always agreed.
- Each of those compared, both ways, with itself less its first or last leg. Nothing odd showed
  beyond the limits that README.md gives.
- 5,000 outlines on a 5 by 5 grid, where edges often touch or line up. They were refused just when my
  own check refused them.
- A million towns, a road of a million points, a track of a million points, an outline of 50,000
  corners, and a name with 200,000 accents. Each took under 10 s and 500 MB.
- A forecast that's renamed over or rewritten while it's read, 1,000 times. Each run gave a whole
  timetable of one version, or refused the file.
- Empty, missing, repeated and shortened options, file names that aren't UTF-8, a closed output, a
  forecast written twice in a file, and the report piped back in. Nothing panicked.
