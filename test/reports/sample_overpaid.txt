sample/policy.json sample/inventory.csv --paid 9600
PAYMENT                        Now  After replacement
Value of the belongings  12,150.00          19,320.00
Over item limits         -2,460.00          -7,100.00
Over category limits       -310.00          -1,450.00
Over the overall limit        0.00               0.00
Deductible                 -190.00               0.00
Total for the claim       9,190.00          10,770.00
Already paid             -9,190.00          -9,600.00
Expected payment              0.00           1,170.00

The deductible of 500.00 is taken once, before the category limits.
Amounts over the limits that follow count toward it, so less may show above.
The insurer has paid 410.00 more than is due now.

OLD SHORTCUTS                                    Now  After replacement
Old estimate                                7,950.00          10,220.00
Took the deductible from first items only    -120.00               0.00
Took a deductible in every category        +1,360.00          +1,500.00
Gave each item the whole category limit      -310.00          -1,450.00
Ignored where the deductible applies         +310.00            +500.00
Total for the claim                         9,190.00          10,770.00

Each amount is the change from undoing that shortcut, after those above it.
Before any receipt was submitted, the old estimate was 7,652.00.

USEFUL RECEIPTS  Releases  Receipt
Sofa               310.00  if bought for 1,800.00
Television          90.00  if bought for 1,200.00
Camera              10.00  if bought for 1,400.00

Each amount is for that receipt alone.
All the outstanding receipts together release 1,170.00.

RECEIPTS THAT WOULD ADD NOTHING NOW  Why
Piano                                the item is at its limit
Laptop, in hand                      what's already been paid covers it
Wedding ring                         the item is at its limit
Watch                                what's already been paid covers it
Winter coats                         what's already been paid covers it
School shoes                         no wear was held back

CATEGORIES      Limit       Now   After replacement
Furniture        none  4,830.00            5,550.00
Electronics  3,000.00  2,690.00            3,000.00*
Jewelry      1,500.00  1,500.00*           1,500.00*
Clothing         none    360.00              720.00

ITEMS         Category     Cost new  Worn value       Now   After replacement
Sofa          Furniture    1,800.00    1,080.00  1,080.00            1,800.00
Piano         Furniture    9,000.00    4,680.00  2,500.00*           2,500.00*
Beds          Furniture    1,400.00      952.00  1,250.00            1,250.00
Laptop        Electronics  1,500.00    1,050.00  1,050.00            1,450.00
Television    Electronics  1,200.00      660.00    660.00            1,200.00
Camera        Electronics  1,400.00      980.00    980.00            1,400.00
Wedding ring  Jewelry      1,600.00    1,280.00  1,000.00*           1,000.00*
Watch         Jewelry        900.00      810.00    810.00              900.00
Winter coats  Clothing       600.00      240.00    240.00              600.00
School shoes  Clothing       120.00      120.00    120.00              120.00

* Cut to its limit. An item's amount is before its category's limit and the deductible.
