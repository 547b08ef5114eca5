item,category,cost_new,age_years,receipt,submitted,Qty.
Books,Furniture,12.99,2.5,,,40
Wardrobes,Furniture,3000,3,,, 2 
Laptop,Electronics,1500,2,1450,no,
Buttons,Clothing,0.05,0.5,,,9999
