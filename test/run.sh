#!/bin/sh
# Runs the built program, $PROGRAM, on the sample and on very long inventories.
set -eu
sample="$(dirname "$0")/../sample"

payments() { awk '/^Expected payment/ { print $3, $4; exit }' "$1"; }

"$PROGRAM" "$sample/policy.json" "$sample/inventory.csv" > report
test "$(payments report)" = "9,190.00 10,770.00"
grep -q '^Old estimate  *7,950.00  *10,220.00$' report

"$PROGRAM" --help | grep -q '^  --paid AMOUNT  *all that the insurer has paid'

# 25,000 things in each category. Furniture and Clothing have no category limit, so they bring 6.00
# and 2.00 a thing now, and 10.00 each after replacement. The others stop at 3,000.00 and 1,500.00,
# and their excess absorbs the deductible.
sed 's/20000/1000000/' "$sample/policy.json" > policy.json
awk 'BEGIN {
  split("Furniture Electronics Jewelry Clothing", category)
  for (n = 0; n < 100000; n++) print "Item " n "," category[n % 4 + 1] ",10,5,,"
}' > rows

for order in cat tac; do
  { head -n 1 "$sample/inventory.csv"; $order rows; } > long.csv
  "$PROGRAM" policy.json long.csv > report
  test "$(payments report)" = "204,500.00 504,500.00"
  test "$(grep -c 'if bought for 10.00$' report)" = 50000
done

# The most things that rows of several may hold, and one more on a row of its own. Each is worth 6.00
# now. Every large row has a receipt in hand for 5,000 things at 9.00, with 7 cents over.
sed 's/20000/100000000/' "$sample/policy.json" > policy.json
{
  head -n 1 "$sample/several.csv"
  awk 'BEGIN { for (n = 0; n < 100; n++) print "Books " n ",Furniture,10,5,45000.07,no,9999,5000" }'
  echo "Cups,Furniture,10,5,,,100,"
  echo "Jug,Furniture,10,5,,,1,"
} > most.csv

"$PROGRAM" policy.json most.csv > report
test "$(payments report)" = "5,999,506.00 9,499,517.00"
test "$(grep -c '(5000 of 9999)  *15,000.07  in hand$' report)" = 100
test "$(grep -c '(4999 of 9999)  *19,996.00  if bought for 49,990.00$' report)" = 100

# With 16,000.00 too much paid, only the receipts for 4,999 things release anything alone.
"$PROGRAM" --paid 6015506 policy.json most.csv > report
test "$(payments report)" = "0.00 3,484,011.00"
grep -q '^The insurer has paid 16,000.00 more than is due now.$' report
test "$(grep -c '(4999 of 9999)  *3,996.00  if bought for 49,990.00$' report)" = 100
test "$(grep -c 'already been paid covers it$' report)" = 102

echo "Bowls,Furniture,10,5,,,2," >> most.csv
status=0
"$PROGRAM" policy.json most.csv > report 2> errors || status=$?
test "$status" = 1
test ! -s report
grep -q '^fire-claim: most.csv: line 104: .*quantity' errors

# Every row has the same name, an ignored cell, and one thing's price as its receipt for ten.
{
  echo "$(head -n 1 "$sample/several.csv"),room"
  awk 'BEGIN { for (n = 0; n < 100000; n++) print "Books,Furniture,10,5,10,no,10,,den" }'
} > same.csv

"$PROGRAM" policy.json same.csv > report
test "$(payments report)" = "5,999,500.00 5,999,500.00"
test "$(sed -n 2p report)" = 'Column 9, "room", was ignored.'
test "$(grep -c '^Line .* of 10.00 .* 10 things, which cost 100.00 new.$' report)" = 100000
test "$(grep -o '^Books (10), line [0-9]*, in hand' report | sort -u | wc -l)" -eq 100000
grep -q '^Books (10), line 100001  *Furniture' report

# A report that can't be written is a failure.
if [ -w /dev/full ]; then
  status=0
  "$PROGRAM" "$sample/policy.json" "$sample/inventory.csv" > /dev/full 2> errors || status=$?
  test "$status" = 1
  grep -q '^fire-claim: the report is incomplete' errors
fi
