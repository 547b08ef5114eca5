test/reports/tools.json test/reports/submitted_for_some.csv
PAYMENT                       Now  After replacement
Value of the belongings  1,290.00           1,670.00
Over item limits             0.00               0.00
Over category limits         0.00               0.00
Over the overall limit       0.00               0.00
Deductible                -100.00            -100.00
Expected payment         1,190.00           1,570.00

The deductible of 100.00 is taken once, after all the limits.

The old estimate was the same. No shortcut changed it.
Before any receipt was submitted, the old estimate was 780.00.

USEFUL RECEIPTS  Releases  Receipt
Chairs (3 of 6)    300.00  if bought for 600.00
Lamps (2 of 4)      40.00  in hand
Lamps (2 of 4)      40.00  if bought for 100.00

Each amount is for that receipt alone.
All the outstanding receipts together release 380.00.

CATEGORIES     Limit       Now   After replacement
Furniture       none  1,290.00            1,670.00
Tools       1,000.00      0.00                0.00

ITEMS       Category   Cost new  Worn value     Now   After replacement
Chairs (6)  Furniture  1,200.00      600.00  850.00            1,150.00
Stools (4)  Furniture    320.00      160.00  320.00              320.00
Lamps (4)   Furniture    200.00      120.00  120.00              200.00

* Cut to its limit. An item's amount is before its category's limit and the deductible.
