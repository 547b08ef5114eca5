test/reports/tools.json test/reports/two_reasons.csv
PLEASE CHECK
Line 4: the receipt of 140.00 is read as the total for 3 things, which cost 300.00 new.

PAYMENT                       Now  After replacement
Value of the belongings  1,910.00           2,510.00
Over item limits          -300.00            -500.00
Over category limits      -200.00            -500.00
Over the overall limit       0.00               0.00
Deductible                -100.00            -100.00
Expected payment         1,310.00           1,410.00

The deductible of 100.00 is taken once, after all the limits.

OLD SHORTCUTS                                   Now  After replacement
Old estimate                               1,460.00           1,860.00
Took the deductible from first items only    -50.00             -50.00
Took a deductible in every category         +100.00            +100.00
Gave each item the whole category limit     -200.00            -500.00
Expected payment                           1,310.00           1,410.00

Each amount is the change from undoing that shortcut, after those above it.

USEFUL RECEIPTS   Releases  Receipt
Shelves (2 of 5)    100.00  if bought for 200.00

Each amount is for that receipt alone.
All the outstanding receipts together release 100.00.

RECEIPTS THAT WOULD ADD NOTHING NOW  Why
Saws (2 of 3), in hand               the item is at its limit
Saws (1 of 3)                        the item is at its limit
Drills (4)                           its category is at its limit
Shelves (3 of 5), in hand            it's for no more than the worn value
Cushions (8)                         no wear was held back

CATEGORIES     Limit       Now   After replacement
Furniture       none    410.00              510.00
Tools       1,000.00  1,000.00*           1,000.00*

ITEMS         Category   Cost new  Worn value     Now   After replacement
Saws (3)      Tools      1,500.00    1,200.00  900.00*             900.00*
Drills (4)    Tools        600.00      300.00  300.00              600.00
Shelves (5)   Furniture    500.00      250.00  250.00              350.00
Cushions (8)  Furniture    160.00      160.00  160.00              160.00

* Cut to its limit. An item's amount is before its category's limit and the deductible.
