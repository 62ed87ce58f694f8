# Reviews

## 2027-01-08, at f009c45

I found one bug, which is of speed, and no wrong timetable.

### Bug: a long diagonal leg takes minutes where seconds would do

The input is a ragged storm 100 km wide, with 1,000 corners, that moves north-east at 85 km/h for
six hours. The places are 1,000 roads of 200 points each (2.7 MB). Positions are in metres.

    awk 'BEGIN { printf "outline:"; for (i = 0; i < 1000; i++) { r = 50000 + i % 7 * 100
      printf " %d,%d", r * cos(i / 159.155), r * sin(i / 159.155) }; print "" }' > outline
    awk 'BEGIN { for (i = 0; i < 1000; i++) { printf "road R%d:", i; for (k = 0; k < 200; k++)
      printf " %d,%d", i % 25 * 16000 + 75 * k, int(i / 25) * 10000 + k % 3 * 20; print "" } }' > roads
    { cat outline; echo 'at 0: 0,0'; echo 'at 360: 360000,360000'; } > two
    { cat outline; for m in $(seq 0 5 360); do echo "at $m: ${m}000,${m}000"; done; } > by5
    time tmp/main roads two
    time tmp/main roads by5

- **The right answer** is the timetable in seconds. `by5` is the very same motion with a point every
  5 minutes, and gives the same bytes in 10 s. A single leg as long, due east through the middle of
  those roads, takes 1 s.
- **The program** took 157 s on `two`, and 138 s as a release build with nothing else running. Hourly
  points took 31 s. A grid of 100,000 towns on that map took 104 s with `two`, and 6 s with `by5`.
  Smaller jobs are fine: 200 corners and 5,000 towns on such a leg took 1 s.

### For the owner to decide

I saw each of these. README.md or NOTES.md allows them, but they could hurt a user.

1. **"Now clear" for a storm that's still coming.** A town that was 10 to 20, and that a slow storm
   is a minute short of on a track from 11 to 20, is told only "now clear at minute 11". If that
   track runs from 21 to 30, the report says "No changes".
2. **A storm that lingers is said to be early.** A town was 10 to 20 and 60 to 70, and is now <=21
   to 23 and 60 to 70. It's told "arrives at least 39 min earlier", though its first visit just
   clears 3 minutes later. If the new track ends at 50, it's also told "clears 47 min earlier", above
   the warning that the track ends too soon.
3. **A second visit is taken for a late one.** A town had its visit at 10 to 20, and a longer track
   from minute 30 brings the storm back at 100. It's told "arrives 90 min later".
4. **A track that starts or ends in a break shows a shift, though the storm is the same.** A town
   was 10 to 20, with a break at 15 that was rounded shut. A track from 15 gives "arrives 5 min
   later". One that ends at 15 gives "clears 5 min earlier", with the warning.
5. **A previous forecast of the wrong day gives "No changes"**, if the new one reaches nobody. The
   only sign is "-1d" in that line. One that starts later than the new one, as when the files are
   swapped, is also compared without a warning.
6. **Two slips in a forecast can give a false "Not reached", with exit 0.** One is a file that's cut
   short in its last number, so that `at 60: 60,60` reads `at 60: 60,6`. The other is an outline drawn
   at 0,0, with a track that starts far away.
7. **`--tolerance` departs from TICKET.md in one case**, which is the open question in NOTES.md. At
   tolerance 3, a town that was 51 to 61, and is 48 to 59 on a track that ends at 60, is listed with
   its warning. The ticket would leave it out. This errs on the safe side, and I'd keep it.

### What I tried

- About 1,900 random pairs of forecasts, with 8 towns and roads each, against my own model in exact
  fractions. They had storms that stand or turn back, and positions near the 64-bit limit. Each was
  also run with a tolerance, against the ticket's rule, and in clock times with mixed zones around
  leap days and new years. The only difference was number 7 above.
- Wrong and odd values of `--tolerance`, with good and bad files, and the smallest and largest minutes.
- Names that look like keywords, comments or points, control and wide characters, a repeated town,
  UTF-16, stray byte-order marks, and lines that look like clock times. Nothing panicked.
- A link, a pipe, a folder, swapped files and a full disk.
