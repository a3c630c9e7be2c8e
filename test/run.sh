#!/bin/sh
# Runs the built program, $PROGRAM, with the real Python planner. It starts in an empty folder.
set -eu

examples=$(dirname "$0")/../examples
"$PROGRAM" "$examples/trip.json" "$examples/lots.csv" > out
diff "$examples/plans.txt" out
"$PROGRAM" "$examples/weekend.json" "$examples/weekend_lots.csv" > out
diff "$examples/weekend_plans.txt" out

code=0
"$PROGRAM" missing 2> err || code=$?
test "$code" = 2
grep -q 'no such file or folder' err

# Lost output exits with 3, whether or not there's a plan.
sed 's/1:45/8:01/' "$examples/trip.json" > impossible.json
for trip in "$examples/trip.json" impossible.json; do
  code=0
  "$PROGRAM" "$trip" > /dev/full 2> err || code=$?
  test "$code" = 3
  echo 'sleep-en-route: the output is incomplete: "standard output": the disk is full' | diff - err
done
