item,category,cost_new,age_years,receipt,submitted,Quantity
Table,Furniture,900,2,,,1
Chairs,Furniture,200,2,,,6
