item,category,cost_new,age_years,receipt,submitted
Sofa,Furniture,4000,2,,
Desk,Furniture,600,5,550,no
