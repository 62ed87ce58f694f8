#!/bin/sh
# A byte that isn't UTF-8 is found among thousands of towns.
set -eu
. "$(dirname "$0")/comb.sh"

{ comb_places; printf 'town \311vry: 30,5\n'; } > places
comb 0 > forecast

code=0
"$PROGRAM" places forecast > out 2> err || code=$?
[ "$code" = 2 ]
[ ! -s out ]
[ "$(cat err)" = "stormline: places:10102: it isn't UTF-8 text" ]
