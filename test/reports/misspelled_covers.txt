sample/policy.json test/reports/misspelled_covers.csv
PLEASE CHECK
Column 8, "receipt covers", was ignored.
Line 2: the receipt of 380.00 is read as the total for 6 things, which cost 1,200.00 new.

PAYMENT                       Now  After replacement
Value of the belongings  1,008.00           1,008.00
Over item limits             0.00               0.00
Over category limits         0.00               0.00
Over the overall limit       0.00               0.00
Deductible                -500.00            -500.00
Expected payment           508.00             508.00

The deductible of 500.00 is taken once, before the category limits.
Amounts over the limits that follow count toward it, so less may show above.

OLD SHORTCUTS                                  Now  After replacement
Old estimate                                840.00             840.00
Took the deductible from first items only  -332.00            -332.00
Expected payment                            508.00             508.00

Each amount is the change from undoing that shortcut, after those above it.

No receipt would raise the payment by itself.

RECEIPTS THAT WOULD ADD NOTHING NOW  Why
Chairs (6), in hand                  it's for no more than the worn value

CATEGORIES      Limit       Now   After replacement
Furniture        none  1,008.00            1,008.00
Electronics  3,000.00      0.00                0.00
Jewelry      1,500.00      0.00                0.00
Clothing         none      0.00                0.00

ITEMS       Category   Cost new  Worn value       Now   After replacement
Chairs (6)  Furniture  1,200.00    1,008.00  1,008.00            1,008.00

* Cut to its limit. An item's amount is before its category's limit and the deductible.
