#!/bin/sh
# A storm that's 100 km wide, on one leg of six hours, takes seconds in any direction.
set -eu
. "$(dirname "$0")/maps.sh"

roads 0 > roads
{ round 50000; echo 'at 0: 0,0'; echo 'at 360: 360000,360000'; } > north_east
in_seconds roads north_east > out

# This is the sum of the timetable that comes of trying every edge with every segment.
[ "$(cksum < out)" = "3082133457 20372" ]

# A storm that crosses the middle of the map at $1,$2 a minute, with a point every $3 minutes.
crossing() {
  round 50000 $((200000 - 180 * $1)) $((200000 - 180 * $2))
  for m in $(seq -180 "$3" 180); do echo "at $m: $((200000 + m * $1)),$((200000 + m * $2))"; done
}

{ cat roads; towns 0; } > places
for speed in '1000 1000' '-1000 1000' '-1200 -500' '300 -1300' '0 1000' '-1000 0'; do
  crossing $speed 360 > one_leg
  crossing $speed 120 > three_legs
  in_seconds places one_leg > out
  in_seconds places three_legs > expected
  cmp out expected
done

# A small storm stays within the bounds of long diagonal roads, but never comes near them.
awk 'BEGIN {
  for (i = 0; i < 10000; i++) {
    printf "road D%d:", i
    for (k = 0; k < 30; k++) printf " %d,%d", i + 14000 * k, 14000 * k
    print ""
  }
}' > diagonals
{ round 5000 300000 20000; for m in $(seq 0 500); do echo "at $m: 0,$((100 * m))"; done; } > aside
in_seconds diagonals aside > out
[ "$(grep -c '^road  D' out)" = 10000 ]
