#!/bin/sh
# Runs the built program, $PROGRAM, on the example.
set -eu

example=$(dirname "$0")/../example
"$PROGRAM" "$example/berths.csv" "$example/bookings.csv" --absences "$example/absences.csv" > plan
diff "$example/plan.txt" plan

code=0
"$PROGRAM" "$example/berths.csv" missing 2> error || code=$?
test "$code" = 2
grep -q 'no such file or folder' error
