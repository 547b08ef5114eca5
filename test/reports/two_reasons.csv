item,category,cost_new,age_years,receipt,submitted,qty,receipt_covers,quantity
Saws,Tools,500,2,900,no,3,2,3
Drills,Tools,150,5,,,4,,
Shelves,Furniture,100,5,140,no,5,3,5
Cushions,Furniture,20,0,,,,,8
