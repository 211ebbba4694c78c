#!/bin/sh
# Runs the built program, $PROGRAM, on a small deed.
set -eu

printf 'N 300.03\nE 199.96\nS 299.97\nW 200.04\n' > lot
"$PROGRAM" lot --max-gap 0.1 --max-share 1:10000 > out
grep -qx 'Area  59999.9987 sq ft (1.3774 acres)' out

# A report or a description that can't be written doesn't pass for a finished one.
if [ -w /dev/full ]; then
  code=0
  "$PROGRAM" lot --max-gap 0.1 --max-share 1:10000 > /dev/full 2> err || code=$?
  [ "$code" = 4 ]
  grep -q '^traverse: the report is incomplete' err

  code=0
  "$PROGRAM" lot --max-gap 0.1 --max-share 1:10000 --describe > /dev/full 2> err || code=$?
  [ "$code" = 4 ]
  grep -q '^traverse: the description is incomplete' err
fi
