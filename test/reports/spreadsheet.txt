sample/policy.json test/reports/spreadsheet.csv
PAYMENT                       Now  After replacement
Value of the belongings  2,360.00           2,900.00
Over item limits             0.00               0.00
Over category limits         0.00               0.00
Over the overall limit       0.00               0.00
Deductible                -500.00            -500.00
Expected payment         1,860.00           2,400.00

The deductible of 500.00 is taken once, before the category limits.
Amounts over the limits that follow count toward it, so less may show above.

OLD SHORTCUTS                             Now  After replacement
Old estimate                         1,360.00           1,900.00
Took a deductible in every category   +500.00            +500.00
Expected payment                     1,860.00           2,400.00

Each amount is the change from undoing that shortcut, after those above it.
Before any receipt was submitted, the old estimate was 740.00.

USEFUL RECEIPTS  Releases  Receipt
Television         540.00  if bought for 1,200.00

Each amount is for that receipt alone.
All the outstanding receipts together release 540.00.

CATEGORIES      Limit       Now   After replacement
Furniture        none  1,700.00            1,700.00
Electronics  3,000.00    660.00            1,200.00
Jewelry      1,500.00      0.00                0.00
Clothing         none      0.00                0.00

ITEMS         Category     Cost new  Worn value       Now   After replacement
Sofa, "grey"  Furniture    1,800.00    1,080.00  1,700.00            1,700.00
Television    Electronics  1,200.00      660.00    660.00            1,200.00

* Cut to its limit. An item's amount is before its category's limit and the deductible.
