sample/policy.json test/reports/ignored_columns.csv
PLEASE CHECK
Column 7, "Quantity lost", was ignored.
Column 9 was ignored.
Column 10, "Room", was ignored.

PAYMENT                       Now  After replacement
Value of the belongings  1,248.00           2,000.00
Over item limits             0.00               0.00
Over category limits         0.00               0.00
Over the overall limit       0.00               0.00
Deductible                -500.00            -500.00
Expected payment           748.00           1,500.00

The deductible of 500.00 is taken once, before the category limits.
Amounts over the limits that follow count toward it, so less may show above.

OLD SHORTCUTS                                   Now  After replacement
Old estimate                               1,080.00           1,800.00
Took the deductible from first items only   -332.00            -300.00
Expected payment                             748.00           1,500.00

Each amount is the change from undoing that shortcut, after those above it.

USEFUL RECEIPTS  Releases  Receipt
Sofa               720.00  if bought for 1,800.00
Chairs              32.00  if bought for 200.00

Each amount is for that receipt alone.
All the outstanding receipts together release 752.00.

CATEGORIES      Limit       Now   After replacement
Furniture        none  1,248.00            2,000.00
Electronics  3,000.00      0.00                0.00
Jewelry      1,500.00      0.00                0.00
Clothing         none      0.00                0.00

ITEMS   Category   Cost new  Worn value       Now   After replacement
Chairs  Furniture    200.00      168.00    168.00              200.00
Sofa    Furniture  1,800.00    1,080.00  1,080.00            1,800.00

* Cut to its limit. An item's amount is before its category's limit and the deductible.
