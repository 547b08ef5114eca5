sample/policy.json test/reports/greatest_age.csv
PAYMENT                       Now  After replacement
Value of the belongings  1,710.00           3,510.00
Over item limits             0.00               0.00
Over category limits         0.00               0.00
Over the overall limit       0.00               0.00
Deductible                -500.00            -500.00
Expected payment         1,210.00           3,010.00

The deductible of 500.00 is taken once, before the category limits.
Amounts over the limits that follow count toward it, so less may show above.

OLD SHORTCUTS                             Now  After replacement
Old estimate                           710.00           2,510.00
Took a deductible in every category   +500.00            +500.00
Expected payment                     1,210.00           3,010.00

Each amount is the change from undoing that shortcut, after those above it.

USEFUL RECEIPTS  Releases  Receipt
Chest, oak       1,400.00  if bought for 2,000.00
Laptop             400.00  in hand

Each amount is for that receipt alone.
All the outstanding receipts together release 1,800.00.

CATEGORIES      Limit       Now   After replacement
Furniture        none    660.00            2,060.00
Electronics  3,000.00  1,050.00            1,450.00
Jewelry      1,500.00      0.00                0.00
Clothing         none      0.00                0.00

ITEMS       Category     Cost new  Worn value       Now   After replacement
Chest, oak  Furniture    2,000.00      600.00    600.00            2,000.00
Lamp        Furniture      100.00       60.00     60.00               60.00
Laptop      Electronics  1,500.00    1,050.00  1,050.00            1,450.00

* Cut to its limit. An item's amount is before its category's limit and the deductible.
