test/reports/furniture.json test/reports/overpaid.csv --paid 2300.5
PAYMENT                        Now  After replacement
Value of the belongings   1,990.50           1,990.50
Over item limits              0.00               0.00
Over category limits          0.00               0.00
Over the overall limit        0.00               0.00
Deductible                 -500.00            -500.00
Total for the claim       1,490.50           1,490.50
Already paid             -1,490.50          -1,490.50
Expected payment              0.00               0.00

The deductible of 500.00 is taken once, before the overall limit.
Amounts over the limits that follow count toward it, so less may show above.
The insurer has paid 810.00 more than is due now.

The old estimate was the same as the total. No shortcut changed it.
Before any receipt was submitted, the old estimate was 1,264.00.

No receipt would raise the payment by itself.

CATEGORIES  Limit       Now   After replacement
Furniture    none  1,990.50            1,990.50

ITEMS       Category   Cost new  Worn value       Now   After replacement
Table       Furniture    900.00      756.00    850.50              850.50
Chairs (6)  Furniture  1,200.00    1,008.00  1,140.00            1,140.00

* Cut to its limit. An item's amount is before its category's limit and the deductible.
