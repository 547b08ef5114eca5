item,category,cost_new,age_years,receipt,submitted,qty
Sofa,Furniture,1800,5,0,no,
Chairs,Furniture,200,2,0.00,,6
