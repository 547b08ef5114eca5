sample/policy.json test/reports/same_names.csv
PAYMENT                         Now  After replacement
Value of the belongings   21,312.00          21,944.00
Over item limits         -15,600.00         -15,800.00
Over category limits      -2,794.00          -2,794.00
Over the overall limit         0.00               0.00
Deductible                     0.00               0.00
Expected payment           2,918.00           3,350.00

The deductible of 500.00 is taken once, before the category limits.
Amounts over the limits that follow count toward it, so less may show above.

OLD SHORTCUTS                                  Now  After replacement
Old estimate                              4,712.00           5,144.00
Took a deductible in every category        +500.00            +500.00
Gave each item the whole category limit  -2,794.00          -2,794.00
Ignored where the deductible applies       +500.00            +500.00
Expected payment                          2,918.00           3,350.00

Each amount is the change from undoing that shortcut, after those above it.

USEFUL RECEIPTS  Releases  Receipt
Lamp, line 2       360.00  if bought for 900.00
Lamp, line 4        72.00  if bought for 900.00

Each amount is for that receipt alone.
All the outstanding receipts together release 432.00.

RECEIPTS THAT WOULD ADD NOTHING NOW  Why
Rings (2 of 4), line 5, in hand      it's for no more than the worn value
Rings (2 of 4), line 5               the item is at its limit
lamp                                 no wear was held back

CATEGORIES      Limit       Now   After replacement
Furniture        none  1,418.00            1,850.00
Electronics  3,000.00      0.00                0.00
Jewelry      1,500.00  1,500.00*           1,500.00*
Clothing         none      0.00                0.00

ITEMS              Category    Cost new  Worn value       Now   After replacement
Lamp, line 2       Furniture     900.00      540.00    540.00              900.00
Lamp, line 4       Furniture     900.00      828.00    828.00              900.00
Rings (4), line 5  Jewelry    20,000.00   19,600.00  4,000.00*           4,000.00*
Rings, line 6      Jewelry       300.00      294.00    294.00              294.00
lamp               Furniture      50.00       50.00     50.00               50.00

* Cut to its limit. An item's amount is before its category's limit and the deductible.
