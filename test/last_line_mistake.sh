#!/bin/sh
# A mistake at the end of the last file to be read still leaves no timetable.
set -eu
. "$(dirname "$0")/comb.sh"

comb_places > places
comb 0 > forecast
{ comb -7; echo 'at 0: 0,0'; } > previous

code=0
"$PROGRAM" places forecast --previous previous > out 2> err || code=$?
[ "$code" = 1 ]
[ ! -s out ]
[ "$(cat err)" = "stormline: previous:303: minute 0 isn't later than minute 29993" ]
