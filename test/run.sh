#!/bin/sh
# Runs the built program, $PROGRAM, on the example.
set -eu

example=$(dirname "$0")/../example
"$PROGRAM" "$example/berths.csv" "$example/bookings.csv" --absences "$example/absences.csv" > plan
diff "$example/plan.txt" plan

code=0
"$PROGRAM" "$example/berths.csv" missing 2> error || code=$?
test "$code" = 2
grep -q 'no such file or folder' error

# Saving to a device replaces no plan.
"$PROGRAM" "$example/berths.csv" "$example/bookings.csv" --save /dev/null > plan

# A plan that couldn't be written mustn't pass for a whole one.
if [ -w /dev/full ]; then
  code=0
  "$PROGRAM" "$example/berths.csv" "$example/bookings.csv" > /dev/full 2> error || code=$?
  test "$code" = 3
  grep -q 'the plan is incomplete' error

  # Nor may it replace the saved plan, or leave anything beside it.
  mkdir kept
  code=0
  "$PROGRAM" "$example/berths.csv" "$example/bookings.csv" --save kept/plan.csv \
    > /dev/full 2> error || code=$?
  test "$code" = 3
  test "$(ls -A kept)" = ""

  echo booking,berth,from,to > kept/plan.csv
  code=0
  "$PROGRAM" "$example/berths.csv" "$example/bookings.csv" --save kept/plan.csv \
    --previous kept/plan.csv --today 2027-07-01 > /dev/full 2> error || code=$?
  test "$code" = 3
  test "$(cat kept/plan.csv)" = booking,berth,from,to
  test "$(ls -A kept)" = plan.csv
fi
