#!/bin/sh
# Makes long lists for crowded plans. The time limit catches work that grows with the results times
# the shapes.
set -eu
. "$(dirname "$0")/helpers.sh"

# Takes a plan, how many results to list, and the last one's entry with its lines joined.
expect_list() {
  run_in_time "$1" --top "$2"
  last=$(tail -n 5 out | tr -s ' \n' ' ')
  if [ "$last" != "$2. $3 " ]; then
    echo "$1: expected $2. $3, but got $last"
    exit 1
  fi
}

# A chessboard of 16 x 16 squares, whose 31,250 white ones are the spaces.
square 4000 > board
awk 'BEGIN { for (y = 0; y < 4000; y += 16) for (x = y % 32; x < 4000; x += 32)
  printf "obstacle %d,%d %d,%d %d,%d %d,%d\n", x, y, x + 16, y, x + 16, y + 16, x, y + 16 }' \
  >> board
expect_list board 31250 "16 x 16, area 256, from 3968,3984 to 3984,4000 \
left: obstacle (line 31250) right: obstacle (line 31251) \
bottom: obstacle (line 31126) top: boundary (line 1)"

# The answers from here on are from a slower search, which tried every shape for every side.

# Scattered points, whose spaces have all proportions.
square 4000 > scatter
awk 'function draw() { seed = seed * 16807 % 2147483647; return seed % 4000 }
  BEGIN { seed = 1
    for (i = 0; i < 30000; i++) { x = draw(); printf "point %d.5,%d.5\n", x, draw() } }' >> scatter
expect_list scatter 100000 "18 x 86, area 1548, from 914,3394 to 932,3480 \
left: point (line 23820) right: point (line 2186) bottom: point (line 2810) top: point (line 26646)"

# Long slanted obstacles, each with a box that holds much of the plan.
stripes 4000 > stripes
expect_list stripes 200000 "2 x 1, area 2, from 50,100 to 52,101 \
left: obstacle (line 989) right: obstacle (line 990) \
bottom: obstacle (line 990) top: obstacle (line 989)"
