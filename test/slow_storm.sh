#!/bin/sh
# A storm that's 500 km wide, and moves east for 48 hours, takes seconds however many points its
# track has.
set -eu
. "$(dirname "$0")/maps.sh"

# A point every $1 minutes, with a wobble of up to twice $2.
track() { for m in $(seq 0 "$1" 2880); do echo "at $m: $((200 * m)),$((m % 3 * $2))"; done; }

for map in roads highways towns; do
  $map -200000 > $map
  for shape in round diamond; do
    { $shape 250000; track 2880 0; } > ${shape}_two
    { $shape 250000; track 5 0; } > ${shape}_by5
    in_seconds $map ${shape}_two > expected
    in_seconds $map ${shape}_by5 > out
    cmp out expected
  done
done

# This is the sum of the timetable that comes of trying every edge with every segment.
{ round 250000; track 5 100; } > wobble
in_seconds roads wobble > out
[ "$(cksum < out)" = "3065468011 38022" ]
