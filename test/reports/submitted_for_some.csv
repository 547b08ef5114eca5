item,category,cost_new,age_years,receipt,submitted,Receipt_Covers,Quantity
Chairs,Furniture,200,5,550,yes,3,6
Stools,Furniture,80,5,400,yes,,4
Lamps,Furniture,50,4,100,no,2,4
