#!/bin/sh
# Has the built program, $PROGRAM, list every space of crowded plans. None should need more than a
# few seconds, so the time limit only catches work that grows with the results times the shapes.
set -eu

# Takes a plan, how many spaces it has, and the last one's entry with its lines joined.
expect_list() {
  timeout 30 "$PROGRAM" "$1" --top 1000000 > out || { echo "$1: failed, or took over 30 s"; exit 1; }
  last=$(tail -n 5 out | tr -s ' \n' ' ')
  if [ "$last" != "$2. $3 " ]; then
    echo "$1: expected $2. $3, but got $last"
    exit 1
  fi
}

square="boundary 0,0 4000,0 4000,4000 0,4000"

# A chessboard of 16 x 16 squares, whose 31,250 white ones are the spaces.
echo "$square" > board
awk 'BEGIN { for (y = 0; y < 4000; y += 16) for (x = y % 32; x < 4000; x += 32)
  printf "obstacle %d,%d %d,%d %d,%d %d,%d\n", x, y, x + 16, y, x + 16, y + 16, x, y + 16 }' >> board
expect_list board 31250 "16 x 16, area 256, from 3968,3984 to 3984,4000 \
left: obstacle (line 31250) right: obstacle (line 31251) \
bottom: obstacle (line 31126) top: boundary (line 1)"
