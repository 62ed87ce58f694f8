#!/bin/sh
# A storm that's 100 km wide, on one leg of six hours, takes seconds in any direction.
set -eu
. "$(dirname "$0")/maps.sh"

roads 0 > roads
{ round 50000; echo 'at 0: 0,0'; echo 'at 360: 360000,360000'; } > north_east
in_seconds roads north_east > out

# This is the sum of the timetable that comes of trying every edge with every segment.
[ "$(cksum < out)" = "3082133457 20372" ]
