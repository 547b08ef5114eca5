test/reports/fractions.json test/reports/all_checks.csv --paid 1000
PLEASE CHECK
Column 7, "room", was ignored.
Furniture: wear_per_year is read as 0.08%, not as 8%.
Furniture: max_wear is read as 0.70%, not as 70%.
Jewelry: max_wear is read as 1.00%, not as 100%.
Line 3: the receipt of 200.00 is read as the total for 6 things, which cost 1,200.00 new.

PAYMENT                        Now  After replacement
Value of the belongings   2,990.88           2,998.08
Over item limits              0.00               0.00
Over category limits          0.00               0.00
Over the overall limit        0.00               0.00
Deductible                 -500.00            -500.00
Total for the claim       2,490.88           2,498.08
Already paid             -1,000.00          -1,000.00
Expected payment          1,490.88           1,498.08

The deductible of 500.00 is taken once, before the category limits.
Amounts over the limits that follow count toward it, so less may show above.

The old estimate was the same as the total. No shortcut changed it.

USEFUL RECEIPTS  Releases  Receipt
Sofa                 7.20  if bought for 1,800.00

Each amount is for that receipt alone.
All the outstanding receipts together release 7.20.

CATEGORIES  Limit       Now   After replacement
Furniture    none  2,990.88            2,998.08
Jewelry      none      0.00                0.00
Art          none      0.00                0.00

ITEMS       Category   Cost new  Worn value       Now   After replacement
Sofa        Furniture  1,800.00    1,792.80  1,792.80            1,800.00
Chairs (6)  Furniture  1,200.00    1,198.08  1,198.08            1,198.08

* Cut to its limit. An item's amount is before its category's limit and the deductible.
