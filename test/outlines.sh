#!/bin/sh
# Reads outlines with very many corners. The time limit catches a check of an outline that compares
# nearly every pair of edges.
set -eu
. "$(dirname "$0")/helpers.sh"

# A circle of radius 2000 with 100,000 corners. A square in it has a side of at most 2828.4.
awk 'BEGIN { print "boundary"; for (i = 0; i < 100000; i++) { angle = i * atan2(0, -1) / 50000
  printf "%.6f,%.6f\n", 2000 * cos(angle), 2000 * sin(angle) } }' > circle
expect_first "2828 x 2828, area 7997584, from -1414,-1414 to 1414,1414" circle --ratio 1:1

# A room whose bottom wall was traced every hundredth of a cell.
awk 'BEGIN { print "boundary 4000,4000 0,4000"
  for (i = 0; i <= 400000; i++) printf "%.2f,0\n", i / 100 }' > traced
expect_first "4000 x 4000, area 16000000, from 0,0 to 4000,4000" traced

# Rough outlines with 400,000 corners are quick whichever way they face. Each is an obstacle that
# leaves the room's lower half clear: a saw with short teeth, or a comb with 2000 long ones.
for turn in 0 45 90 135; do
  for shape in "200000 1" "2000 900"; do
    square 4000 > "rough-$turn"
    echo "obstacle 0,2000 4000,2000 4000,2001 0,2001" >> "rough-$turn"
    echo "$shape" | awk -v turn="$turn" '
      function put(x, y) { printf "%.6f,%.6f\n", 2000 + x * c - y * s, 3000 + x * s + y * c }
      { teeth = $1; depth = $2; steps = 200000 / teeth
        c = cos(turn * atan2(0, -1) / 180); s = sin(turn * atan2(0, -1) / 180)
        print "obstacle"; put(400, -10); put(-400, -10)
        for (i = 0; i < 400000; i++) {
          phase = i % (2 * steps) / steps
          put(i / 500 - 400, depth * (phase < 1 ? phase : 2 - phase))
        } }' >> "rough-$turn"
    expect_first "4000 x 2000, area 8000000, from 0,0 to 4000,2000" "rough-$turn"
  done
done

# Fine slanted combs take the longest.
limit=45

# Takes the number of teeth, the corner to start from, and 1 or -1 for the direction.
comb() {
  square 4000
  awk -v teeth="$1" -v first="$2" -v step="$3" '
    function put(x, y) { corners[n++] = sprintf("%.6f,%.6f", 2000 + x - y, x + y) }
    BEGIN { w = 2000 / teeth
      for (i = 0; i < teeth; i++) {
        x = i * w; put(x, 2000); put(x + w / 2, 2000); put(x + w / 2, 10); put(x + w, 10)
      }
      put(2001, 10); put(2001, 0); put(0, 0); put(0, 5)
      print "obstacle"
      for (i = 0; i < n; i++) print corners[(n + first + i * step) % n] }'
}

expect_comb() {
  comb "$@" > "comb $*"
  expect_first "1000 x 1000, area 1000000, from 0,0 to 1000,1000" "comb $*" --top 1
}

# The first edge is a tooth's tip in the first two, and its side in the last two.
expect_comb 32767 0 1
expect_comb 32767 1 -1
expect_comb 16383 1 1
expect_comb 16383 0 -1
