item,category,cost_new,age_years,receipt,submitted,quantity,receipt_covers
Chairs,Furniture,200,2,699.99,yes,6,
Stools,Furniture,200,2,700,yes,6,
Shelves,Furniture,100,5,149.99,no,5,2
Benches,Furniture,300,5,100,no,4,1
Hooks,Furniture,2,1,0.06,yes,6,
