# What the scripts here and in slow/ share. It has no #! line, so it isn't run as a test itself.

# No run should need more than a few seconds. The time limit is far above that, so that it only
# catches work that grows too fast, and not a slow machine. A script may raise it.
limit=30

# Runs the built program, $PROGRAM, with these arguments, and leaves its output in the file `out`.
run_in_time() {
  timeout "$limit" "$PROGRAM" "$@" > out || { echo "$*: failed, or took over $limit s"; exit 1; }
}

# Takes the first result as it's printed, and then the arguments.
expect_first() {
  expected=$1
  shift
  run_in_time "$@"
  if [ "$(head -n 1 out)" != "1. $expected" ]; then
    echo "$*: expected $expected, but got $(head -n 1 out)"
    exit 1
  fi
}

# Each of the rest prints a plan. The argument, if it takes one, is how many cells it is across.

square() { echo "boundary 0,0 $1,0 $1,$1 0,$1"; }

diamond() { echo "boundary $(($1 / 2)),0 $1,$(($1 / 2)) $(($1 / 2)),$1 0,$(($1 / 2))"; }

# A wide diagonal band has millions of spaces, and one result can cut into most of them.
band() { echo "boundary 0,0 $(($1 / 2)),0 $1,$(($1 / 2)) $1,$1 $(($1 / 2)),$1 0,$(($1 / 2))"; }

# A slanted field of 180 by 60 metres, in cm.
field() { echo "boundary 0,0 13789,11570 9932,16166 -3857,4596"; }

# Thin diagonal obstacles leave millions of tiny spaces, nearly all tied.
stripes() {
  square "$1"
  awk -v size="$1" 'BEGIN { for (x = -size; x < size; x += 4)
    printf "obstacle %d,0 %d,%d %d.1,%d\n", x, x + size, size, x + size, size }'
}

# Points every 10 cells leave long lanes both ways.
orchard() {
  square "$1"
  awk -v size="$1" 'BEGIN { for (x = 5; x < size; x += 10) for (y = 5; y < size; y += 10)
    printf "point %d.5,%d.5\n", x, y }'
}
