#!/bin/sh
# Measures the memory that the built program, $PROGRAM, takes for layouts on plans with tens of
# millions of spaces. It needs GNU time, and is run by hand:
#
#   PROGRAM=$PWD/out/freerect slow/layout_memory.sh
set -eu
. "$(dirname "$0")/../test/helpers.sh"

folder=$(mktemp -d)
trap 'rm -r "$folder"' EXIT
cd "$folder"

# Takes the output's checksum and the arguments. The checksums are from a search that kept every
# space in memory.
expect_layout() {
  expected=$1
  shift
  env time -o usage -f '%e %M' "$PROGRAM" "$@" > out
  read -r seconds kibibytes < usage
  megabytes=$((kibibytes * 1024 / 1000000))
  echo "$*: $seconds s, $megabytes MB"
  [ "$megabytes" -lt 1000 ] || { echo "that's 1 GB or more"; exit 1; }
  [ "$(cksum < out | cut -d ' ' -f 1)" = "$expected" ] || { echo "the layout differs"; exit 1; }
}

field > field
expect_layout 3434496517 field --apart 0 --top 1
expect_layout 27525234 field --apart 0 --top 300
expect_layout 3232763165 field --size 113x172 --apart 2 --top 300

# This is as wide and as high as a boundary may be.
band 20000 > band
expect_layout 3226844119 band --apart 0 --top 1
expect_layout 3583101961 band --apart 0 --top 300
expect_layout 1871484424 band --size 113x172 --apart 2 --top 300

# Other conditions, and panels so large that a few rows of them cut into millions of spaces.
expect_layout 647677957 field --ratio 16:9 --apart 2 --margin 7 --top 300
expect_layout 4083750685 band --ratio 1:1 --apart 5 --margin 30 --include 15000,12000 --top 300
expect_layout 2489099638 band --size 500x500 --apart 2 --top 300

stripes 12000 > stripes
expect_layout 4277533321 stripes --apart 1 --top 300
