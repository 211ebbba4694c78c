#!/bin/sh
# Runs the built program, $PROGRAM, on the longest perimeter and on deeds of 10,000 legs.
set -eu

# The largest square, from the farthest start.
printf 'N 45 E 250000000\nS 45 E 250000000\nS 45 W 250000000\nN 45 W 250000000\n' > square
"$PROGRAM" square --max-gap 0 --max-share 1:1 --north 1000000000 --east 1000000000 > out
grep -q '^1 .* 1176776695.2966  1176776695.2966$' out

# A comb of 2,500 long, slanting teeth.
awk 'BEGIN {
  for (i = 0; i < 2500; i++) print "N 30 E 1000\nS 60 E 1\nS 30 W 1000\nS 60 E 1"
  print "S 30 W 1\nN 60 W 5000\nN 30 E 1"
}' > comb
"$PROGRAM" comb --max-gap 0 --max-share 1:1 > out
grep -q '^Area  2505000.0000 sq ft' out

# One square, walked 2,500 times. Every leg offends, and each is named once.
awk 'BEGIN { for (i = 0; i < 2500; i++) print "N 10\nE 10\nS 10\nW 10" }' > laps
code=0
"$PROGRAM" laps --max-gap 0 --max-share 1:1 > out || code=$?
[ "$code" = 3 ]
[ "$(grep -c '^  Leg ' out)" = 10000 ]

# Rounding changes neither the square nor the comb, so their descriptions get the same reports.
for deed in square comb; do
  "$PROGRAM" $deed --max-gap 0 --max-share 1:1 --describe > described
  "$PROGRAM" described --max-gap 0 --max-share 1:1 > fed_back
  "$PROGRAM" $deed --max-gap 0 --max-share 1:1 | cmp - fed_back
done

# A comb whose notches stop a ten-millionth short of its back. Every rounding is tried, and touches.
awk 'BEGIN {
  for (i = 0; i < 2500; i++) print "S 60 E 1\nS 30 W 999.9999999\nS 60 E 1\nN 30 E 999.9999999"
  print "S 60 E 1\nS 30 W 1000\nN 60 W 5001\nN 30 E 1000"
}' > thin
code=0
"$PROGRAM" thin --max-gap 0 --max-share 1:1 --describe > out 2> err || code=$?
[ "$code" = 5 ]
[ ! -s out ]

# With a wrong last call, the comb gets a rough area, and the laps get none.
rough_report() {
  code=0
  { sed '$d' "$1"; echo 'N 7'; } |
    "$PROGRAM" --max-gap 0 --max-share 1:1 --north 1000000000 --rough-area > out || code=$?
  [ "$code" = 1 ]
}

rough_report comb
grep -q '^Rough area  2505000.0000 sq ft .* leg 10003 run to the start$' out

rough_report laps
[ "$(grep -c '^Rough area' out)" = 0 ]
[ "$(grep -c '^  Leg ' out)" = 10000 ]

# The calls add up to the longest perimeter, and running the last leg to the start goes beyond it.
printf 'N 500000000\nE 499999993\nS 1\n' > triangle
rough_report triangle
grep -q '^Rough area  124999998250000000.0000 sq ft' out
