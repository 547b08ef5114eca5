# Notes

## Open questions about the spec
- **What does a receipt prove?** It's taken to be the receipt for a replacement, which releases the
  wear that was held back. It isn't proof that the family owned the lost item.
- **Is a receipt useful if it only helps along with others?** While the deductible takes the whole
  claim, several receipts may raise the payment though none does alone. None is then marked useful,
  as the spec's words ask, and the report says what they'd release together.
- **What does a deductible that's placed before a limit come off?** It's taken from the amount that
  the limit then cuts, so a loss over that limit absorbs it. That's the reading which doesn't depend
  on the order of the inventory, and it's the best one for the family.
- **Which shortcuts did the old module take?** No module was supplied, so adviser/contents.py was
  written first to stand for it. Its wear rates come from the policy file.
- **Should the old estimate count receipts?** It's the old settlement of each column's losses, so
  that the gap is only the shortcuts'. But the old module's own `estimate` knows only worn values.
  Once a receipt is submitted, a family won't see the figure that they were first given: 7,652.00
  for the sample, where the report has 7,950.00. That figure could have a line of its own.
- **Can a receipt be useful before the thing is bought?** It's listed as useful, for a purchase at
  the cost new, though the report doesn't say that price. A cheaper one may release less, and the
  sample's sofa releases nothing at 1,080.00 or below. Such items could be listed apart.
- **Can a row stand for several things?** Each row is one item, and a `quantity` column is ignored
  like any other, so six chairs count as one. It could be refused, or multiply the row.
- **Is any age too great?** None is refused, so a year such as 2019 in `age_years` quietly gets the
  most wear.

## Rules that must always hold
1. No payment exceeds any limit that covers it: an item's, its category's or the overall one.
2. The deductible is taken only once, at the place where the policy puts it.
3. The order of the inventory never changes the total.
4. A receipt is marked useful only if submitting it would raise the payment, and by the amount shown.
5. Replacing our belongings never lowers our payment, and nothing is valued above its cost new.
6. The changes that are put down to old shortcuts add up to the gap between the old estimate and
   the new one.

## Other rules
- "Now" is all that's due so far, submitted receipts included. Money already paid isn't subtracted.
- A worn value is rounded to the nearest cent, and half a cent rounds up. Nothing else is rounded.
- Where the policy and a category both have an item limit, the lower one holds.
- Category names match in any case. One that's unknown, or listed twice in the policy, is refused.
- An unknown field in the policy is refused, since a misspelled limit would be no limit.
- The inventory needs each of its six columns once, in any order and case. Other columns are
  ignored, and two rows with the same name are two items.
- A row whose cells are all blank is ignored, even above the header. Any other needs a cell for
  each column.
- A quoted cell may have line breaks. But a row is refused if two of its lines each have the commas
  of a whole row, since stray quotes, such as ditto marks, would otherwise hide the rows between.
- An inventory whose costs add up to more than 2^63 - 1 cents is refused.
- Useful receipts are listed with the largest release first, and ties in the inventory's order.
- A receipt that adds nothing gets the first reason that stops it: no wear held back, too little
  spent, the deductible, the item's limit, its category's, and then the overall one.
- Shortcuts are undone in the order printed, and one that changed neither payment isn't listed.
- The old estimate, unlike the new one, can change with the order of the inventory.
