sample/policy.json test/reports/paid_past_everything.csv --paid 1500
PAYMENT                       Now  After replacement
Value of the belongings  1,080.00           1,800.00
Over item limits             0.00               0.00
Over category limits         0.00               0.00
Over the overall limit       0.00               0.00
Deductible                -500.00            -500.00
Total for the claim        580.00           1,300.00
Already paid              -580.00          -1,300.00
Expected payment             0.00               0.00

The deductible of 500.00 is taken once, before the category limits.
Amounts over the limits that follow count toward it, so less may show above.
The insurer has paid 920.00 more than is due now.

The old estimate was the same as the total. No shortcut changed it.

No receipt would raise the payment by itself.

RECEIPTS THAT WOULD ADD NOTHING NOW  Why
Sofa                                 what's already been paid covers it

CATEGORIES      Limit       Now   After replacement
Furniture        none  1,080.00            1,800.00
Electronics  3,000.00      0.00                0.00
Jewelry      1,500.00      0.00                0.00
Clothing         none      0.00                0.00

ITEMS  Category   Cost new  Worn value       Now   After replacement
Sofa   Furniture  1,800.00    1,080.00  1,080.00            1,800.00

* Cut to its limit. An item's amount is before its category's limit and the deductible.
