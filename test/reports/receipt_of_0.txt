sample/policy.json test/reports/receipt_of_0.csv
PAYMENT                       Now  After replacement
Value of the belongings  2,088.00           3,000.00
Over item limits             0.00               0.00
Over category limits         0.00               0.00
Over the overall limit       0.00               0.00
Deductible                -500.00            -500.00
Expected payment         1,588.00           2,500.00

The deductible of 500.00 is taken once, before the category limits.
Amounts over the limits that follow count toward it, so less may show above.

The old estimate was the same. No shortcut changed it.

USEFUL RECEIPTS  Releases  Receipt
Sofa               720.00  if bought for 1,800.00
Chairs (6)         192.00  if bought for 1,200.00

Each amount is for that receipt alone.
All the outstanding receipts together release 912.00.

CATEGORIES      Limit       Now   After replacement
Furniture        none  2,088.00            3,000.00
Electronics  3,000.00      0.00                0.00
Jewelry      1,500.00      0.00                0.00
Clothing         none      0.00                0.00

ITEMS       Category   Cost new  Worn value       Now   After replacement
Sofa        Furniture  1,800.00    1,080.00  1,080.00            1,800.00
Chairs (6)  Furniture  1,200.00    1,008.00  1,008.00            1,200.00

* Cut to its limit. An item's amount is before its category's limit and the deductible.
