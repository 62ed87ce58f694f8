#!/bin/sh
# A timetable of 100,000 visits is right, and so are its changes from a storm 7 minutes earlier.
set -eu
. "$(dirname "$0")/comb.sh"

comb_places > places
comb 0 > forecast
comb -7 > previous
"$PROGRAM" places forecast --previous previous > out

# Every tooth visits every town in its path, and the road is never clear between teeth.
awk 'BEGIN {
  for (i = 0; i < 100; i++) {
    for (k = 1; k <= 1000; k++) print 9998 + i + 10 * k, 10000 + i + 10 * k, "town", "T" i, k, "of 1000"
  }
  print "5008 15000 road Coast 1 of 1"
}' | sort > expected
timetable_rows out > timetable
sort -c -s -n -k 1,1 timetable
sort timetable | cmp - expected
[ "$(grep -c '^town  Clear' out)" = 10000 ]
[ "$(grep -c 'arrives 7 min later$' out)" = 101 ]
[ "$(grep -c '  clears 7 min later$' out)" = 101 ]
[ "$(grep -c 'visit [0-9]* clears 7 min later$' out)" = 99900 ]
