#!/bin/sh
# Makes layouts on full-size plans. The time limit catches work such as a search for each result.
set -eu
. "$(dirname "$0")/helpers.sh"

# Takes a plan, a gap, how many results to expect and other options. Checks that every two results
# are the gap apart, and that the last line adds them up.
expect_layout() {
  plan=$1 gap=$2 count=$3
  shift 3
  run_in_time "$plan" --apart "$gap" "$@"
  awk -F '[ ,]+' -v gap="$gap" -v count="$count" '
    /^[0-9]/ { n++; l[n] = $8; b[n] = $9; r[n] = $11; t[n] = $12; area += ($11 - $8) * ($12 - $9) }
    { last = $0 }
    END {
      for (j = 2; j <= n; j++) for (i = 1; i < j; i++)
        if (l[j] - r[i] < gap && l[i] - r[j] < gap && b[j] - t[i] < gap && b[i] - t[j] < gap) {
          print "results " i " and " j " are too close"; exit 1
        }
      if (n != count || index(last, "Placed " n ", total area " area ". ") != 1) {
        print "expected " count " results, but got " n " of area " area ", and then " last; exit 1
      }
    }' out || { echo "in $plan $*"; exit 1; }
}

expect_line() {
  grep -qxF "$1" out || { echo "$plan: expected the line $1"; exit 1; }
}

# A square roof takes 22 rows of 34 panels.
square 4000 > roof
expect_layout roof 2 300 --size 113x172 --margin 3 --top 300
expect_line "300. 113 x 172, area 19436, from 3108,1395 to 3221,1567"
expect_line "Placed 300, total area 5830800. More would fit."
expect_layout roof 2 748 --size 113x172 --margin 3 --top 9999
expect_line "Placed 748, total area 14538128. No more would fit beside these."

# The square in a diamond leaves four equal triangles, and the lowest goes first.
diamond 4000 > diamond
expect_layout diamond 0 300 --top 300
expect_line "2. 1000 x 500, area 500000, from 1500,500 to 2500,1000"
expect_line "5. 1000 x 500, area 500000, from 1500,3000 to 2500,3500"

band 4000 > band
expect_layout band 0 300 --top 300
expect_line "2. 2000 x 2000, area 4000000, from 2000,2000 to 4000,4000"
expect_layout band 2 300 --size 113x172 --margin 3 --top 300

stripes 4000 > stripes
expect_layout stripes 1 300 --top 300
expect_line "Placed 300, total area 600. More would fit."

# In an orchard, each upright result cuts all the level lanes.
orchard 4000 > orchard
expect_layout orchard 3 300 --margin 1 --top 300
expect_line "300. 7 x 3998, area 27986, from 2997,1 to 3004,3999"

# These two have more spaces than a layout keeps. slow/layout_memory.sh measures their memory.
limit=90
field > field
expect_layout field 0 300 --top 300
expect_line "Placed 300, total area 106133529. More would fit."

band 20000 > large_band
expect_layout large_band 2 300 --size 113x172 --top 300
expect_line "300. 113 x 172, area 19436, from 3565,522 to 3678,694"
