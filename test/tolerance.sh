#!/bin/sh
# Runs the built program, $PROGRAM, with a tolerance, on 100,000 towns and a storm 2.5% faster.
set -eu

square='outline: 0,0 10,0 10,10 0,10'
printf '%s\n' "$square" 'at 0: 0,0' 'at 400: 400,0' > previous
printf '%s\n' "$square" 'at 0: 0,0' 'at 400: 410,0' > forecast

# The towns with a time that has moved by more than 2 minutes also get a file of their own.
awk 'BEGIN {
  for (i = 0; i < 100000; i++) {
    x = 11 + i % 200
    town = "town T" i ": " x ",5"
    print town > "places"
    arrives = int((x - 10) * 40 / 41)
    clears = int((x * 40 + 40) / 41)
    if (x - 10 - arrives > 2 || x - clears > 2) print town > "moved"
    else small++
  }
  print "Left out: " small " places that moved by 2 min or less" > "count"
}'

# Every town is in the timetable, and the changes are what those towns would get with no tolerance.
{
  "$PROGRAM" places forecast
  echo
  "$PROGRAM" moved forecast --previous previous | sed -n '/^Changes from/,$p'
  cat count
} > expected
"$PROGRAM" places forecast --previous previous --tolerance 2 > out
cmp out expected
