# A large job whose timetable can be written down, for the scripts that need one.

# A comb with 1,000 teeth, each 2 wide and 10 from the next, that moves east by 1 a minute along a
# track of 301 points. It starts at minute $1.
comb() {
  awk -v start="$1" 'BEGIN {
    printf "outline: 9992,-1 0,-1"
    for (x = 0; x < 10000; x += 10) printf " %d,0 %d,9 %d,9 %d,0", x, x, x + 2, x + 2
    print ""
    for (x = 0; x <= 30000; x += 100) printf "at %d: %d,0\n", start + x, x
  }'
}

# 100 towns in the comb's path, 10,000 that it just misses, and a road across it.
comb_places() {
  awk 'BEGIN {
    for (i = 0; i < 100; i++) printf "town T%d: %d,5\n", i, 20000 + i
    for (i = 0; i < 10000; i++) printf "town Clear%d: %d,10\n", i, 4 * i
    printf "road Coast:"
    for (y = -500; y <= 500; y++) printf " 15000,%d", y
    print ""
  }'
}

# The rows of the timetable in the report $1, with one space between their columns.
timetable_rows() { awk '$6 == "of" { $1 = $1; print }' "$1"; }
