item,category,cost_new,age_years,receipt,submitted
Sofa,Furniture,1800,5,,
