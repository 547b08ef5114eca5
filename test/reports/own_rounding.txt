sample/policy.json test/reports/own_rounding.csv
PAYMENT                       Now  After replacement
Value of the belongings  6,525.55           8,469.55
Over item limits             0.00          -1,000.00
Over category limits         0.00               0.00
Over the overall limit       0.00               0.00
Deductible                -500.00            -500.00
Expected payment         6,025.55           6,969.55

The deductible of 500.00 is taken once, before the category limits.
Amounts over the limits that follow count toward it, so less may show above.

OLD SHORTCUTS                                   Now  After replacement
Old estimate                               6,015.11           6,956.51
Took the deductible from first items only   -989.51            -986.91
Took a deductible in every category         +999.95            +999.95
Expected payment                           6,025.55           6,969.55

Each amount is the change from undoing that shortcut, after those above it.

USEFUL RECEIPTS  Releases  Receipt
Wardrobes (2)      440.00  if bought for 6,000.00
Laptop             400.00  in hand
Books (40)         104.00  if bought for 519.60

Each amount is for that receipt alone.
All the outstanding receipts together release 944.00.

RECEIPTS THAT WOULD ADD NOTHING NOW  Why
Buttons (9999)                       no wear was held back

CATEGORIES      Limit       Now   After replacement
Furniture        none  4,975.60            5,519.60
Electronics  3,000.00  1,050.00            1,450.00
Jewelry      1,500.00      0.00                0.00
Clothing         none    499.95              499.95

ITEMS           Category     Cost new  Worn value       Now   After replacement
Books (40)      Furniture      519.60      415.60    415.60              519.60
Wardrobes (2)   Furniture    6,000.00    4,560.00  4,560.00            5,000.00*
Laptop          Electronics  1,500.00    1,050.00  1,050.00            1,450.00
Buttons (9999)  Clothing       499.95      499.95    499.95              499.95

* Cut to its limit. An item's amount is before its category's limit and the deductible.
