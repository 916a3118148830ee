#!/bin/sh
# Checks what a simulated machine can't show of input and output: files that are joined in a pipe,
# output that can't be written, and a standard error that can't be.
set -eu
. "$(dirname "$0")/helpers.sh"

# README.md's way of joining files keeps a shape after a comment that has no line feed.
printf 'boundary 0,0 10,0 10,10 0,10 # in metres' > room.txt
printf 'obstacle shed: 1,1 9,1 9,9 1,9' > shed.txt
awk 1 room.txt shed.txt | expect_first "10 x 1, area 10, from 0,0 to 10,1"

# Output that can't be written is an error.
diamond 4000 > diamond
if [ -w /dev/full ]; then
  for arguments in "diamond" "diamond --top 9999" "diamond --apart 0" "--help" "-h"; do
    code=0
    "$PROGRAM" $arguments > /dev/full 2> err || code=$?
    [ "$code" = 3 ] || { echo "$arguments: exited with $code on a full disk"; exit 1; }
    grep -q "the output is incomplete" err
  done
fi

# The note on a ratio changes nothing else, even if standard error is closed, has no reader or is
# full. In the second room nothing fits.
mkfifo unread
exec 3<> unread 4> unread 3<&-
for room in "0 160,0 160,100 0,100" "1 80,0 80,50 0,50"; do
  echo "boundary 0,0 ${room#* }" > room
  "$PROGRAM" room --ratio 1.78:1 > expected 2> err || true
  grep -q "only multiples of 89 x 50" err
  for errors in "2>&-" "2>&4" "2> /dev/full"; do
    if [ "$errors" = "2> /dev/full" ] && [ ! -w /dev/full ]; then continue; fi
    code=0
    eval "\"\$PROGRAM\" room --ratio 1.78:1 > out $errors" || code=$?
    [ "$code" = "${room%% *}" ] && cmp expected out \
      || { echo "with $errors: exited with $code, or printed something else"; exit 1; }
  done
done
