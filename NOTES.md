# Notes

## Open questions about the spec
- Should rows get their lines if their names differ but are shown alike? Today they don't. That
  happens with a row of one named `Chairs (6)` beside six `Chairs`, and with names that differ only
  in an invisible character or in how an accent was typed.

## Rules that must always hold
Our payment is what's still to come: the total for the claim, less what's already been paid.

1. No payment exceeds any limit that covers it: an item's, its category's or the overall one.
2. The deductible is taken only once, at the place where the policy puts it.
3. The order of the inventory never changes the total.
4. Submitting one line's receipt, for all its things and nothing else, raises our payment by just
   the amount shown, or by nothing if it isn't marked useful. A useful one always raises it.
5. Replacing our belongings never lowers our payment, and nothing is valued above its cost new.
6. The changes that are put down to old shortcuts add up to the gap between the old estimate and
   the new total for the claim.
7. Every line of our list that isn't empty or the header is one line under ITEMS, or the list is
   refused.
8. The figure that the old module first gave us can always be found: it's on its own line, or else
   it's the old estimate for Now.
9. A row of several things gives us the same payments, old estimates, shortcuts and category amounts
   as those things written out one to a row.
10. In each column, what's taken off as already paid and the expected payment add up to the payment
    that we'd be shown without `--paid`.
11. No more is taken off than was paid, and no payment is below zero.
12. Every cell of our rows that isn't blank is read, or the report names its column as ignored.
13. A receipt of 0 gives us just what a blank one does, and no thing's share of a receipt is 0.
14. Rows with the same name can be told apart wherever they're listed, and so can a row's two
    receipts.

## Other rules
The owner has settled these four readings of the spec:
- A receipt is for a replacement, and releases the wear that was held back. It isn't proof that the
  family owned the lost item.
- A receipt that only helps along with others isn't marked useful. The report says what they'd
  release together.
- A deductible that's placed before a limit comes off the amount that the limit then cuts, so what
  later limits cut counts toward it.
- adviser/contents.py stands for the old module. Its wear rates come from the policy file.

And the rest:
- The total for "Now" is all that's due so far, submitted receipts included. Money already paid is
  only subtracted if `--paid` gives it.
- If more was paid than the total for Now, a receipt has to make that up before it releases
  anything, and so do all the receipts together (rule 4).
- A receipt of 0 still has to be a plain number. `0.00` and `-0` mean blank, but `0.000` and `$0`
  are refused.
- Each thing's worn value is rounded to the nearest cent, and half a cent rounds up.
- Where the policy and a category both have an item limit, the lower one holds.
- Category names match in any case. One that's unknown, or listed twice in the policy, is refused.
- An unknown field in the policy is refused, since a misspelled limit would be no limit.
- The inventory needs each of its six columns once, in any order and case. Other columns are
  ignored, apart from quantities and `receipt_covers`, and two rows with the same name are two
  items.
- A quantity or a `receipt_covers` may have leading zeros, so `06` agrees with `6`. No-break spaces
  around one, or around its column's name, count as spaces.
- No-break spaces are trimmed from an ignored column's name too. That name, or a cell in that
  column, is blank if it has only spaces, even no-break or zero-width ones.
- A row whose cells are all blank is ignored, even above the header. Any other needs a cell for
  each column.
- Spaces and line endings at the very end of the inventory are ignored, even a lone carriage return.
- An inventory whose costs, counting every thing, add up to more than 2^63 - 1 cents is refused.
- Two names that differ only in no-break spaces around them are the same name, so both get their
  lines.
- A row's amounts under ITEMS are totals, starred if any of its things was cut.
- Useful receipts are listed with the largest release first. Ties, and receipts that add nothing,
  are in the inventory's order, with a row's receipt in hand before its other one.
- A useful receipt for things that aren't bought yet says "if bought for" the cost new of them all.
- A receipt that adds nothing gets the first reason that stops it: no wear held back, too little
  spent, the deductible, the item's limit, its category's, and then the overall one. But if it would
  raise the total for the claim, the reason is "what's already been paid covers it".
- Shortcuts are undone in the order printed, and one that changed neither payment isn't listed.
- The old estimate, unlike the new one, can change with the order of the inventory. It sees every
  thing separately, and within a row the receipt's things come first.
- The old estimate for Now counts submitted receipts. What the old module gives with every item at
  its worn value gets a line of its own, only when it differs from that, with or without the table.
