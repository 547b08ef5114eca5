# Notes

## Rules that must always hold
The total is what the policy gives for our whole claim. Our payment is what's still to come: the
total, less what's already been paid. A row of our inventory stands for one or more things.

1. No payment exceeds any limit that covers it: a thing's item limit, its category's limit or the
   overall one.
2. The deductible is taken only once, at the place where the policy puts it.
3. The order of the inventory never changes the total.
4. Submitting one receipt, for all its things and nothing else, raises our payment by just the
   amount shown, or by nothing if it isn't marked useful. A useful one always raises it.
5. Replacing our belongings never lowers our payment, and nothing is valued above its cost new.
6. The changes that are put down to old shortcuts add up to the gap between the old estimate and
   the total.
7. Nothing that we wrote is dropped without a word. Unless the inventory is refused, every line of
   it that isn't empty or the header is one line under ITEMS, and every cell of those rows that
   isn't blank is read, or the report names its column as ignored.
8. The first figure that the old module gave us can always be found: it's on its own line, or else
   it's the old estimate for Now.
9. A row of several things gives us the same payments, old estimates, shortcuts and category amounts
   as those things written out one to a row.
10. In each column, what's taken off as already paid and our payment add up to the total. No more is
    taken off than was paid, and no payment is below zero.
11. A receipt of 0 gives us just what a blank one does, and no thing's share of a receipt is 0.
12. Rows with the same name can be told apart wherever they're listed, and so can a row's two
    receipts.

## Other rules
These are the ones that neither SPEC.md nor README.md gives.

**The policy**
- Where the policy and a category both have an item limit, the lower one holds.
- Category names match in any case. One that's listed twice is refused.
- An unknown field is refused, since a misspelled limit would be no limit.

**The inventory**
- It needs each of its first six columns once, in any order and case.
- No-break spaces count as spaces around a quantity, a `receipt_covers`, the name of either's column
  and the name of an ignored column. Around the name of one of the first six, they make it another
  name.
- An ignored column's name, or a cell in that column, is blank if it has only spaces, even no-break
  or zero-width ones.
- A line whose cells are all blank is skipped, even above the header. Any other needs a cell for
  each column.
- Spaces and line endings at the very end of the file are ignored, even a lone carriage return.
- A quantity or a `receipt_covers` may have leading zeros, so `06` agrees with `6`.
- Any plain spelling of zero, such as `0.00` or `-0`, is a receipt of 0.
- An inventory whose costs, counting every thing, add up to more than 2^63 - 1 cents is refused.

**The figures**
- Each thing's worn value is rounded to the nearest cent, and half a cent rounds up.
- The old estimate, unlike the total, can change with the order of the inventory. It sees every
  thing separately, and within a row the receipt's things come first.
- The old estimate for Now counts submitted receipts. The first figure gets a line of its own only
  when it differs from that, with or without the table of shortcuts.

**The report**
- Shortcuts are undone in the order printed, and one that changed neither total isn't listed.
- Useful receipts are listed with the largest release first. Ties, and receipts that add nothing,
  are in the inventory's order, with a row's receipt in hand before its other one.
- A useful receipt for things that aren't bought yet says "if bought for" the cost new of them all.
- If a receipt that adds nothing would raise the total, its reason is "what's already been paid
  covers it". Otherwise it gets the first reason that stops it: no wear held back, too little spent,
  the deductible, the item limit, its category's limit, and then the overall one.
- Two names that differ only in no-break spaces around them are the same name, so both rows get
  their lines.
- A row's amounts under ITEMS are for all its things, and are starred if any of them was cut.
