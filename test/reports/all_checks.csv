item,category,cost_new,age_years,receipt,submitted,room,qty
Sofa,Furniture,1800,5,,,den,
Chairs,Furniture,200,2,200,yes,,6
