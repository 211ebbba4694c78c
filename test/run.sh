#!/bin/sh
# Runs the built program, $PROGRAM, on a small deed.
set -eu

printf 'N 300.03\nE 200\nS 299.97\nW 200\n' > lot
"$PROGRAM" lot > out
grep -q '^Legs  *4$' out
