# Notes

## Open questions about the spec
- **What does a receipt prove?** It's taken to be the receipt for a replacement, which releases the
  wear that was held back. It isn't proof that the family owned the lost item.
- **Is a receipt useful if it only helps along with others?** While the deductible takes the whole
  claim, several receipts may raise the payment though none does alone. None is then marked useful,
  as the spec's words ask, and the report says what they'd release together.
- **What does a deductible that's placed before a limit come off?** It's taken from the amount that
  the limit then cuts, so a loss over that limit absorbs it. That's the reading which doesn't depend
  on the order of the inventory, and it's the best one for the family.
- **Which shortcuts did the old module take?** No module was supplied, so adviser/contents.py was
  written first to stand for it. Its wear rates come from the policy file.

## Rules that must always hold
1. No payment exceeds any limit that covers it: an item's, its category's or the overall one.
2. The deductible is taken only once, at the place where the policy puts it.
3. The order of the inventory never changes the total.
4. A receipt is marked useful only if submitting it would raise the payment, and by the amount shown.
5. Replacing our belongings never lowers our payment, and nothing is valued above its cost new.
6. The changes that are put down to old shortcuts add up to the gap between the old estimate and
   the new one.
