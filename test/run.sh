#!/bin/sh
# Runs the built program, $PROGRAM, on the sample and on a very long inventory.
set -eu
sample="$(dirname "$0")/../sample"

payments() { awk '/^Expected payment/ { print $3, $4; exit }' "$1"; }

"$PROGRAM" "$sample/policy.json" "$sample/inventory.csv" > report
test "$(payments report)" = "9,190.00 10,770.00"
grep -q '^Old estimate  *7,950.00  *10,220.00$' report

# 25,000 items in each category. Furniture and Clothing have no category limit, so they bring 6.00
# and 2.00 an item now, and 10.00 each after replacement. The others stop at 3,000.00 and 1,500.00,
# and their excess absorbs the deductible.
sed 's/20000/1000000/' "$sample/policy.json" > policy.json
awk 'BEGIN {
  split("Furniture Electronics Jewelry Clothing", category)
  for (n = 0; n < 100000; n++) print "Item " n "," category[n % 4 + 1] ",10,5,,"
}' > rows

for order in cat tac; do
  { head -n 1 "$sample/inventory.csv"; $order rows; } > long.csv
  "$PROGRAM" policy.json long.csv > report
  test "$(payments report)" = "204,500.00 504,500.00"
  test "$(grep -c 'if bought for 10.00$' report)" = 50000
done

# A report that can't be written is a failure.
if [ -w /dev/full ]; then
  status=0
  "$PROGRAM" "$sample/policy.json" "$sample/inventory.csv" > /dev/full 2> errors || status=$?
  test "$status" = 1
  grep -q '^fire-claim: the report is incomplete' errors
fi
