#!/bin/sh
# Runs the built program, $PROGRAM, at full size, on plans whose answers are known. None should need
# more than a few seconds, so the time limit only catches work that grows with the square of a size.
set -eu

expect_first() {
  expected=$1
  shift
  timeout 30 "$PROGRAM" "$@" > out || { echo "$*: failed, or took over 30 s"; exit 1; }
  if [ "$(head -n 1 out)" != "1. $expected" ]; then
    echo "$*: expected $expected, but got $(head -n 1 out)"
    exit 1
  fi
}

# The widest boundary that's allowed.
echo "boundary 10000,0 20000,10000 10000,20000 0,10000" > widest
expect_first "10000 x 10000, area 100000000, from 5000,5000 to 15000,15000" widest
expect_first "3 x 2, area 6, from 9998,9999 to 10001,10001" widest --size 3x2 --center --top 9999

# All of a diamond's spaces have the same middle, so they give one centered rectangle.
[ "$(grep -c from out)" = 2 ]

# A diamond has a space for each even width, and holds a rectangle if width + height <= 4000.
echo "boundary 2000,0 4000,2000 2000,4000 0,2000" > diamond
expect_first "2000 x 2000, area 4000000, from 1000,1000 to 3000,3000" diamond --top 9999
[ "$(grep -c area out)" = 1999 ]
expect_first "2560 x 1440, area 3686400, from 720,1280 to 3280,2720" diamond --ratio 16:9
expect_first "3000 x 1000, area 3000000, from 500,1500 to 3500,2500" diamond --include 3500,2000

# The same diamond at the end of the range of numbers. With its left corner a millionth further in,
# each rectangle that touched a side there loses a column.
far="999998000,-1000000000 1000000000,-999998000 999998000,-999996000"
echo "boundary $far 999996000,-999998000" > far
expect_first "2000 x 2000, area 4000000, from 999997000,-999999000 to 999999000,-999997000" far
echo "boundary $far 999996000.000001,-999998000" > nudged
expect_first "1999 x 2000, area 3998000, from 999997001,-999999000 to 999999000,-999997000" nudged
expect_first "3 x 3, area 9, from 999997998,-999998002 to 999998001,-999997999" far \
  --size 3x3 --center

# Thin diagonal obstacles leave millions of tiny spaces, nearly all tied.
square="boundary 0,0 4000,0 4000,4000 0,4000"
echo "$square" > stripes
awk 'BEGIN { for (x = -4000; x < 4000; x += 4)
  printf "obstacle %d,0 %d,4000 %d.1,4000\n", x, x + 4000, x + 4000 }' >> stripes
expect_first "2 x 1, area 2, from 2,0 to 4,1" stripes
expect_first "1 x 1, area 1, from 2,0 to 3,1" stripes --ratio 1:1 --center

# Points every 10 cells leave long lanes both ways. The upright ones start lowest.
echo "$square" > orchard
awk 'BEGIN { for (x = 5; x < 4000; x += 10) for (y = 5; y < 4000; y += 10)
  printf "point %d.5,%d.5\n", x, y }' >> orchard
expect_first "9 x 4000, area 36000, from 6,0 to 15,4000" orchard

# Centered, the lowest is in the level lane along the bottom, from 0,0 to 4000,5.
expect_first "4 x 2, area 8, from 1998,1 to 2002,3" orchard --size 4x2 --center

# A circle of radius 2000 with 100,000 corners. A square in it has a side of at most 2828.4.
awk 'BEGIN { print "boundary"; for (i = 0; i < 100000; i++) { angle = i * atan2(0, -1) / 50000
  printf "%.6f,%.6f\n", 2000 * cos(angle), 2000 * sin(angle) } }' > circle
expect_first "2828 x 2828, area 7997584, from -1414,-1414 to 1414,1414" circle --ratio 1:1

# A room whose bottom wall was traced every hundredth of a cell.
awk 'BEGIN { print "boundary 4000,4000 0,4000"
  for (i = 0; i <= 400000; i++) printf "%.2f,0\n", i / 100 }' > traced
expect_first "4000 x 4000, area 16000000, from 0,0 to 4000,4000" traced

# Rough outlines with 400,000 corners are quick whichever way they face. Each is an obstacle that
# leaves the room's lower half clear: a saw with short teeth, or a comb with 2000 long ones.
for turn in 0 45 90 135; do
  for shape in "200000 1" "2000 900"; do
    echo "$square" > "rough-$turn"
    echo "obstacle 0,2000 4000,2000 4000,2001 0,2001" >> "rough-$turn"
    echo "$shape" | awk -v turn="$turn" '
      function put(x, y) { printf "%.6f,%.6f\n", 2000 + x * c - y * s, 3000 + x * s + y * c }
      { teeth = $1; depth = $2; steps = 200000 / teeth
        c = cos(turn * atan2(0, -1) / 180); s = sin(turn * atan2(0, -1) / 180)
        print "obstacle"; put(400, -10); put(-400, -10)
        for (i = 0; i < 400000; i++) {
          phase = i % (2 * steps) / steps
          put(i / 500 - 400, depth * (phase < 1 ? phase : 2 - phase))
        } }' >> "rough-$turn"
    expect_first "4000 x 2000, area 8000000, from 0,0 to 4000,2000" "rough-$turn"
  done
done

# README.md's way of joining files keeps a shape after a comment that has no line feed.
printf 'boundary 0,0 10,0 10,10 0,10 # in metres' > room.txt
printf 'obstacle shed: 1,1 9,1 9,9 1,9' > shed.txt
awk 1 room.txt shed.txt | expect_first "10 x 1, area 10, from 0,0 to 10,1"

# Output that can't be written is an error.
if [ -w /dev/full ]; then
  for arguments in "diamond" "diamond --top 9999" "diamond --apart 0" "--help" "-h"; do
    code=0
    "$PROGRAM" $arguments > /dev/full 2> err || code=$?
    [ "$code" = 3 ] || { echo "$arguments: exited with $code on a full disk"; exit 1; }
    grep -q "the output is incomplete" err
  done
fi

# The note on a ratio changes nothing else, even if standard error is closed, has no reader or is
# full. In the second room nothing fits.
mkfifo unread
exec 3<> unread 4> unread 3<&-
for room in "0 160,0 160,100 0,100" "1 80,0 80,50 0,50"; do
  echo "boundary 0,0 ${room#* }" > room
  "$PROGRAM" room --ratio 1.78:1 > expected 2> err || true
  grep -q "only multiples of 89 x 50" err
  for errors in "2>&-" "2>&4" "2> /dev/full"; do
    if [ "$errors" = "2> /dev/full" ] && [ ! -w /dev/full ]; then continue; fi
    code=0
    eval "\"\$PROGRAM\" room --ratio 1.78:1 > out $errors" || code=$?
    [ "$code" = "${room%% *}" ] && cmp expected out \
      || { echo "with $errors: exited with $code, or printed something else"; exit 1; }
  done
done
