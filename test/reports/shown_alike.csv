item,category,cost_new,age_years,receipt,submitted,qty
Chairs (2),Furniture,300,5,,,
Chairs,Furniture,150,5,,,2
