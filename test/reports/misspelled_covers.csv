item,category,cost_new,age_years,receipt,submitted,quantity,receipt covers
Chairs,Furniture,200,2,380,no,6,2
