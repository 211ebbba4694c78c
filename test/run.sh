#!/bin/sh
# Runs the built program, $PROGRAM, on a small deed.
set -eu

printf 'N 300.03\nE 199.96\nS 299.97\nW 200.04\n' > lot
"$PROGRAM" lot --max-gap 0.1 --max-share 1:10000 > out
grep -qx 'Area  59999.9987 sq ft (1.3774 acres)' out
