#!/bin/sh
# Runs the built program, $PROGRAM, on a large forecast whose timetable can be written down.
set -eu

# A comb with 1,000 teeth, each 2 wide and 10 from the next, that moves east by 1 a minute along a
# track of 301 points. It starts at minute $1.
comb() {
  awk -v start="$1" 'BEGIN {
    printf "outline: 9992,-1 0,-1"
    for (x = 0; x < 10000; x += 10) printf " %d,0 %d,9 %d,9 %d,0", x, x, x + 2, x + 2
    print ""
    for (x = 0; x <= 30000; x += 100) printf "at %d: %d,0\n", start + x, x
  }'
}

comb 0 > forecast
comb -7 > previous
awk 'BEGIN {
  for (i = 0; i < 100; i++) printf "town T%d: %d,5\n", i, 20000 + i
  for (i = 0; i < 10000; i++) printf "town Clear%d: %d,10\n", i, 4 * i
  printf "road Coast:"
  for (y = -500; y <= 500; y++) printf " 15000,%d", y
  print ""
}' > places

"$PROGRAM" places forecast --previous previous > out

# Every tooth visits every town in its path, and the road is never clear between teeth.
awk 'BEGIN {
  for (i = 0; i < 100; i++) {
    for (k = 1; k <= 1000; k++) print 9998 + i + 10 * k, 10000 + i + 10 * k, "town", "T" i, k, "of 1000"
  }
  print "5008 15000 road Coast 1 of 1"
}' | sort > expected
awk '$6 == "of" { $1 = $1; print }' out > timetable
sort -c -s -n -k 1,1 timetable
sort timetable | cmp - expected
[ "$(grep -c '^town  Clear' out)" = 10000 ]
[ "$(grep -c 'arrives 7 min later$' out)" = 101 ]
[ "$(grep -c '  clears 7 min later$' out)" = 101 ]
[ "$(grep -c 'visit [0-9]* clears 7 min later$' out)" = 99900 ]

# Rewrites a forecast in clock times, with minute 0 at 23:50 UTC. All but the first are short.
by_clock() {
  awk '$1 == "at" {
    minute = (1430 + $2) % 1440
    $2 = sprintf(seen++ ? "%02d:%02d:" : "2028-02-20 %02d:%02d UTC:", minute / 60, minute % 60)
  } 1' "$1"
}

# In another zone, every time reads back as the same minute, three weeks on and past a leap day.
by_clock forecast > clock_forecast
by_clock previous > clock_previous
TZ=XYZ-9 "$PROGRAM" places clock_forecast --previous clock_previous --zone UTC+05:45 > out
[ "$(head -n 1 out)" = "Forecast for 2028-02-21 05:35 to 2028-03-13 01:35 UTC+05:45" ]
awk 'function minute(time, part) {
  split(time, part, /[:+d]/)
  return 1440 * part[3] + 60 * part[1] + part[2] - (5 * 60 + 35)
}
$6 == "of" { $1 = minute($1); $2 = minute($2); print }' out | cmp - timetable
[ "$(grep -c 'arrives 7 min later$' out)" = 101 ]

# A mistake in the last file to be read still leaves no timetable.
echo 'at 0: 0,0' >> previous
code=0
"$PROGRAM" places forecast --previous previous > out 2> err || code=$?
[ "$code" = 1 ]
[ ! -s out ]
[ "$(cat err)" = "stormline: previous:303: minute 0 isn't later than minute 29993" ]

# A byte that isn't UTF-8 is found among thousands of towns.
printf 'town \311vry: 30,5\n' >> places
code=0
"$PROGRAM" places forecast > out 2> err || code=$?
[ "$code" = 2 ]
[ ! -s out ]
[ "$(cat err)" = "stormline: places:10102: it isn't UTF-8 text" ]
