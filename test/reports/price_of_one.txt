sample/policy.json test/reports/price_of_one.csv
PLEASE CHECK
Line 2: the receipt of 699.99 is read as the total for 6 things, which cost 1,200.00 new.
Line 4: the receipt of 149.99 is read as the total for 2 things, which cost 200.00 new.
Line 6: the receipt of 0.06 is read as the total for 6 things, which cost 12.00 new.

PAYMENT                       Now  After replacement
Value of the belongings  3,047.04           3,557.03
Over item limits             0.00               0.00
Over category limits         0.00               0.00
Over the overall limit       0.00               0.00
Deductible                -500.00            -500.00
Expected payment         2,547.04           3,057.03

The deductible of 500.00 is taken once, before the category limits.
Amounts over the limits that follow count toward it, so less may show above.

OLD SHORTCUTS                                   Now  After replacement
Old estimate                               2,879.04           3,389.03
Took the deductible from first items only   -332.00            -332.00
Expected payment                           2,547.04           3,057.03

Each amount is the change from undoing that shortcut, after those above it.

USEFUL RECEIPTS   Releases  Receipt
Benches (3 of 4)    360.00  if bought for 900.00
Shelves (3 of 5)    120.00  if bought for 300.00
Shelves (2 of 5)     29.99  in hand

Each amount is for that receipt alone.
All the outstanding receipts together release 509.99.

RECEIPTS THAT WOULD ADD NOTHING NOW  Why
Benches (1 of 4), in hand            it's for no more than the worn value

CATEGORIES      Limit       Now   After replacement
Furniture        none  3,047.04            3,557.03
Electronics  3,000.00      0.00                0.00
Jewelry      1,500.00      0.00                0.00
Clothing         none      0.00                0.00

ITEMS        Category   Cost new  Worn value       Now   After replacement
Chairs (6)   Furniture  1,200.00    1,008.00  1,008.00            1,008.00
Stools (6)   Furniture  1,200.00    1,008.00  1,008.00            1,008.00
Shelves (5)  Furniture    500.00      300.00    300.00              449.99
Benches (4)  Furniture  1,200.00      720.00    720.00            1,080.00
Hooks (6)    Furniture     12.00       11.04     11.04               11.04

* Cut to its limit. An item's amount is before its category's limit and the deductible.
