item,category,cost_new,age_years,receipt,submitted,QTY
"Chest, oak",Furniture,2000,999.99,,, 1 
Lamp,Furniture,100,5,50,yes,
Laptop,Electronics,1500,2,1450,no,1
