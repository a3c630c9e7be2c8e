#!/bin/sh
# Runs the built program, $PROGRAM, with the real Python planner. It starts in an empty folder.
set -eu

examples=$(dirname "$0")/../examples
"$PROGRAM" "$examples/trip.json" "$examples/lots.csv" > out
diff "$examples/plans.txt" out

code=0
"$PROGRAM" missing 2> err || code=$?
test "$code" = 2
grep -q 'no such file or folder' err
