item,category,cost_new,age_years,receipt,submitted,Quantity lost,note,, Room 
Chairs,Furniture,200,2,,,6, ,,
Sofa,Furniture,1800,5,,,1,,grey,den
