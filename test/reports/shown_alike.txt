sample/policy.json test/reports/shown_alike.csv
PAYMENT                      Now  After replacement
Value of the belongings   360.00             600.00
Over item limits            0.00               0.00
Over category limits        0.00               0.00
Over the overall limit      0.00               0.00
Deductible               -360.00            -500.00
Expected payment            0.00             100.00

The deductible of 500.00 is taken once, before the category limits.
Amounts over the limits that follow count toward it, so less may show above.

OLD SHORTCUTS                                  Now  After replacement
Old estimate                                180.00             300.00
Took the deductible from first items only  -180.00            -200.00
Expected payment                              0.00             100.00

Each amount is the change from undoing that shortcut, after those above it.

No receipt would raise the payment by itself.
All the outstanding receipts together release 100.00.

RECEIPTS THAT WOULD ADD NOTHING NOW  Why
Chairs (2)                           the deductible would still take the whole claim
Chairs (2)                           the deductible would still take the whole claim

CATEGORIES      Limit     Now   After replacement
Furniture        none  360.00              600.00
Electronics  3,000.00    0.00                0.00
Jewelry      1,500.00    0.00                0.00
Clothing         none    0.00                0.00

ITEMS       Category   Cost new  Worn value     Now   After replacement
Chairs (2)  Furniture    300.00      180.00  180.00              300.00
Chairs (2)  Furniture    300.00      180.00  180.00              300.00

* Cut to its limit. An item's amount is before its category's limit and the deductible.
