test/reports/overall_limit.json test/reports/overall_limit.csv
PAYMENT                       Now  After replacement
Value of the belongings  3,500.00           4,550.00
Over item limits             0.00               0.00
Over category limits         0.00               0.00
Over the overall limit    -500.00          -1,550.00
Deductible                -250.00            -250.00
Expected payment         2,750.00           2,750.00

The deductible of 250.00 is taken once, after all the limits.

OLD SHORTCUTS                              Now  After replacement
Old estimate                          3,000.00           3,000.00
Ignored where the deductible applies   -250.00            -250.00
Expected payment                      2,750.00           2,750.00

Each amount is the change from undoing that shortcut, after those above it.

No receipt would raise the payment by itself.

RECEIPTS THAT WOULD ADD NOTHING NOW  Why
Sofa                                 the claim is at the overall limit
Desk, in hand                        the claim is at the overall limit

CATEGORIES  Limit       Now   After replacement
Furniture    none  3,500.00            4,550.00

ITEMS  Category   Cost new  Worn value       Now   After replacement
Sofa   Furniture  4,000.00    3,200.00  3,200.00            4,000.00
Desk   Furniture    600.00      300.00    300.00              550.00

* Cut to its limit. An item's amount is before its category's limit and the deductible.
