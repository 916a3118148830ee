#!/bin/sh
# Lists rectangles on full-size plans whose answers are known. The time limit catches work that
# grows with the square of a size.
set -eu
. "$(dirname "$0")/helpers.sh"

# The widest boundary that's allowed.
diamond 20000 > large_diamond
expect_first "10000 x 10000, area 100000000, from 5000,5000 to 15000,15000" large_diamond
expect_first "3 x 2, area 6, from 9998,9999 to 10001,10001" large_diamond \
  --size 3x2 --center --top 9999

# All of a diamond's spaces have the same middle, so they give one centered rectangle.
[ "$(grep -c from out)" = 2 ]

# A diamond has a space for each even width, and holds a rectangle if width + height <= 4000.
diamond 4000 > diamond
expect_first "2000 x 2000, area 4000000, from 1000,1000 to 3000,3000" diamond --top 9999
[ "$(grep -c area out)" = 1999 ]
expect_first "2560 x 1440, area 3686400, from 720,1280 to 3280,2720" diamond --ratio 16:9
expect_first "3000 x 1000, area 3000000, from 500,1500 to 3500,2500" diamond --include 3500,2000

# The same diamond at the end of the range of numbers. With its left corner a millionth further in,
# each rectangle that touched a side there loses a column.
far="999998000,-1000000000 1000000000,-999998000 999998000,-999996000"
echo "boundary $far 999996000,-999998000" > far
expect_first "2000 x 2000, area 4000000, from 999997000,-999999000 to 999999000,-999997000" far
echo "boundary $far 999996000.000001,-999998000" > nudged
expect_first "1999 x 2000, area 3998000, from 999997001,-999999000 to 999999000,-999997000" nudged
expect_first "3 x 3, area 9, from 999997998,-999998002 to 999998001,-999997999" far \
  --size 3x3 --center

stripes 4000 > stripes
expect_first "2 x 1, area 2, from 2,0 to 4,1" stripes
expect_first "1 x 1, area 1, from 2,0 to 3,1" stripes --ratio 1:1 --center

# An orchard's upright lanes start lowest.
orchard 4000 > orchard
expect_first "9 x 4000, area 36000, from 6,0 to 15,4000" orchard

# Centered, the lowest is in the level lane along the bottom, from 0,0 to 4000,5.
expect_first "4 x 2, area 8, from 1998,1 to 2002,3" orchard --size 4x2 --center
