#!/bin/sh
# Runs the built program, $PROGRAM, on fine slanted combs. None should need more than a few seconds,
# so the time limit only catches a check of the outline that compares nearly every pair of edges.
set -eu

# Takes the number of teeth, the corner to start from, and 1 or -1 for the direction.
write_comb() {
  awk -v teeth="$1" -v first="$2" -v step="$3" '
    function put(x, y) { corners[n++] = sprintf("%.6f,%.6f", 2000 + x - y, x + y) }
    BEGIN { w = 2000 / teeth
      for (i = 0; i < teeth; i++) {
        x = i * w; put(x, 2000); put(x + w / 2, 2000); put(x + w / 2, 10); put(x + w, 10)
      }
      put(2001, 10); put(2001, 0); put(0, 0); put(0, 5)
      print "boundary 0,0 4000,0 4000,4000 0,4000\nobstacle"
      for (i = 0; i < n; i++) print corners[(n + first + i * step) % n] }' > comb
}

expect_comb() {
  write_comb "$@"
  timeout 45 "$PROGRAM" comb --top 1 > out || { echo "$*: failed, or took over 45 s"; exit 1; }
  [ "$(head -n 1 out)" = "1. 1000 x 1000, area 1000000, from 0,0 to 1000,1000" ] \
    || { echo "$*: got $(head -n 1 out)"; exit 1; }
}

# The first edge is a tooth's tip in the first two, and its side in the last two.
expect_comb 32767 0 1
expect_comb 32767 1 -1
expect_comb 16383 1 1
expect_comb 16383 0 -1
