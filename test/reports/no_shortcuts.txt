test/reports/household.json test/reports/no_shortcuts.csv
PAYMENT                       Now  After replacement
Value of the belongings  1,736.38           1,940.50
Over item limits             0.00               0.00
Over category limits         0.00               0.00
Over the overall limit       0.00               0.00
Deductible                -250.00            -250.00
Expected payment         1,486.38           1,690.50

The deductible of 250.00 is taken once, before the overall limit.
Amounts over the limits that follow count toward it, so less may show above.

The old estimate was the same. No shortcut changed it.
Before any receipt was submitted, the old estimate was 1,106.38.

USEFUL RECEIPTS  Releases  Receipt
Table              200.12  if bought for 800.50
Kettle               4.00  in hand

Each amount is for that receipt alone.
All the outstanding receipts together release 204.12.

CATEGORIES  Limit       Now   After replacement
Household    none  1,736.38            1,940.50

ITEMS   Category   Cost new  Worn value       Now   After replacement
Fridge  Household  1,200.00      720.00  1,100.00            1,100.00
Table   Household    800.50      600.38    600.38              800.50
Kettle  Household     40.00       36.00     36.00               40.00

* Cut to its limit. An item's amount is before its category's limit and the deductible.
