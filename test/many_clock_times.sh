#!/bin/sh
# In another zone, each time of 100,000 visits reads back as its bare minute, three weeks on and
# past a leap day.
set -eu
. "$(dirname "$0")/comb.sh"

# Rewrites a forecast in clock times, with minute 0 at 23:50 UTC. All but the first are short.
by_clock() {
  awk '$1 == "at" {
    minute = (1430 + $2) % 1440
    $2 = sprintf(seen++ ? "%02d:%02d:" : "2028-02-20 %02d:%02d UTC:", minute / 60, minute % 60)
  } 1'
}

# many_visits.sh checks this timetable.
comb_places > places
comb 0 > forecast
"$PROGRAM" places forecast > bare
timetable_rows bare > expected

by_clock < forecast > clock_forecast
comb -7 | by_clock > clock_previous
TZ=XYZ-9 "$PROGRAM" places clock_forecast --previous clock_previous --zone UTC+05:45 > out
[ "$(head -n 1 out)" = "Forecast for 2028-02-21 05:35 to 2028-03-13 01:35 UTC+05:45" ]
timetable_rows out | awk 'function minute(time, part) {
  split(time, part, /[:+d]/)
  return 1440 * part[3] + 60 * part[1] + part[2] - (5 * 60 + 35)
}
{ $1 = minute($1); $2 = minute($2); print }' | cmp - expected
[ "$(grep -c 'arrives 7 min later$' out)" = 101 ]
