item,category,cost_new,age_years,receipt,submitted,quantity,receipt_covers
Table,Furniture,900,2,,,1,
Chairs,Furniture,200,2,380,no,6,2
Piano,Furniture,9000,6,,,,
