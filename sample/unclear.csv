item,category,cost_new,age_years,receipt,submitted,quantity,Room,
Chairs,Furniture,200,2,200,yes,6,kitchen,
Sofa,Furniture,1800,5,0,no,,den,grey
