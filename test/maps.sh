# Large storms and maps, in metres, for the scripts that test speed.

# A ragged, round outline with 1,000 corners, and a radius of $1. It's around $2,$3, or else 0,0.
round() {
  awk -v radius="$1" -v x="${2:-0}" -v y="${3:-0}" 'BEGIN {
    printf "outline:"
    for (i = 0; i < 1000; i++) {
      r = radius + i % 7 * radius / 500
      printf " %d,%d", x + r * cos(i / 159.155), y + r * sin(i / 159.155)
    }
    print ""
  }'
}

# An outline as wide, with four long, slanting edges.
diamond() { echo "outline: $1,0 0,$1 -$1,0 0,-$1"; }

# Each map is 400 km square, with its south-west corner at 0,$1.

# 1,000 roads of 200 points, each 15 km long.
roads() {
  awk -v south="$1" 'BEGIN {
    for (i = 0; i < 1000; i++) {
      printf "road R%d:", i
      for (k = 0; k < 200; k++) {
        printf " %d,%d", i % 25 * 16000 + 75 * k, south + int(i / 25) * 10000 + k % 3 * 20
      }
      print ""
    }
  }'
}

# 1,000 roads that slant across the map. One in four has 200 points, and the rest have two.
highways() {
  awk -v south="$1" 'BEGIN {
    for (i = 0; i < 1000; i++) {
      printf "road H%d:", i
      for (k = 0; k < 200; k += i % 4 ? 199 : 1) {
        printf " %d,%d", 100 * i + 1500 * k, south + 2000 * k + k % 3 * 20
      }
      print ""
    }
  }'
}

# A grid of 50,000 towns.
towns() {
  awk -v south="$1" 'BEGIN {
    for (i = 0; i < 50000; i++) {
      printf "town T%d: %d,%d\n", i, i % 250 * 1600, south + int(i / 250) * 2000
    }
  }'
}

# Runs the built program, $PROGRAM. A job needs a few seconds, and the rest is for a slow machine.
in_seconds() {
  timeout 60 "$PROGRAM" "$@" || { echo "failed, or took over a minute: $*" >&2; return 1; }
}
