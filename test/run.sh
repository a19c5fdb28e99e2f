#!/bin/sh
# Runs the built program, $PROGRAM, on the example.
set -eu

example=$(dirname "$0")/../example
"$PROGRAM" "$example/berths.csv" "$example/bookings.csv" --absences "$example/absences.csv" > plan
diff "$example/plan.txt" plan

code=0
"$PROGRAM" "$example/berths.csv" missing 2> error || code=$?
test "$code" = 2
grep -q 'no such file or folder' error

# A plan that couldn't be written mustn't pass for a whole one.
if [ -w /dev/full ]; then
  code=0
  "$PROGRAM" "$example/berths.csv" "$example/bookings.csv" > /dev/full 2> error || code=$?
  test "$code" = 3
  grep -q 'the plan is incomplete' error
fi
