item,category,cost_new,age_years,receipt,submitted,quantity,receipt_covers
Table,Furniture,900,2,850.50,yes,1,
Chairs,Furniture,200,2,1140,yes,6,
