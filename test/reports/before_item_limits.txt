test/reports/before_item_limits.json test/reports/before_item_limits.csv
PAYMENT                       Now  After replacement
Value of the belongings  1,100.00           2,000.00
Over item limits          -100.00          -1,000.00
Over category limits         0.00               0.00
Over the overall limit       0.00               0.00
Deductible                -400.00               0.00
Expected payment           600.00           1,000.00

The deductible of 500.00 is taken once, before the item limits.
Amounts over the limits that follow count toward it, so less may show above.

OLD SHORTCUTS                             Now  After replacement
Old estimate                           500.00             500.00
Ignored where the deductible applies  +100.00            +500.00
Expected payment                       600.00           1,000.00

Each amount is the change from undoing that shortcut, after those above it.

USEFUL RECEIPTS  Releases  Receipt
Ring               400.00  if bought for 2,000.00

Each amount is for that receipt alone.
All the outstanding receipts together release 400.00.

CATEGORIES  Limit       Now   After replacement
Jewelry      none  1,000.00            1,000.00

ITEMS  Category  Cost new  Worn value       Now   After replacement
Ring   Jewelry   2,000.00    1,100.00  1,000.00*           1,000.00*

* Cut to its limit. An item's amount is before its category's limit and the deductible.
