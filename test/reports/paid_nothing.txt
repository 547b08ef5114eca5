test/reports/furniture.json test/reports/furniture.csv --paid 0
PAYMENT                        Now  After replacement
Value of the belongings   6,444.00          11,080.00
Over item limits         -3,680.00          -8,000.00
Over category limits          0.00               0.00
Over the overall limit        0.00               0.00
Deductible                 -500.00            -500.00
Expected payment          2,264.00           2,580.00

The deductible of 500.00 is taken once, before the overall limit.
Amounts over the limits that follow count toward it, so less may show above.

The old estimate was the same. No shortcut changed it.

USEFUL RECEIPTS  Releases  Receipt
Table              144.00  if bought for 900.00
Chairs (4 of 6)    128.00  if bought for 800.00
Chairs (2 of 6)     44.00  in hand

Each amount is for that receipt alone.
All the outstanding receipts together release 316.00.

RECEIPTS THAT WOULD ADD NOTHING NOW  Why
Piano                                the item is at its limit

CATEGORIES  Limit       Now   After replacement
Furniture    none  2,764.00            3,080.00

ITEMS       Category   Cost new  Worn value       Now   After replacement
Table       Furniture    900.00      756.00    756.00              900.00
Chairs (6)  Furniture  1,200.00    1,008.00  1,008.00            1,180.00
Piano       Furniture  9,000.00    4,680.00  1,000.00*           1,000.00*

* Cut to its limit. An item's amount is before its category's limit and the deductible.
