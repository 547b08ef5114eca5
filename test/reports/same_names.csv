item,category,cost_new,age_years,receipt,submitted,quantity,receipt_covers
Lamp,Furniture,900,5,,,,

Lamp,Furniture,900,1,,,,
Rings,Jewelry,5000,1,9000,no,4,2
Rings,Jewelry,300,1,290,yes,,
lamp,Furniture,50,0,,,,
