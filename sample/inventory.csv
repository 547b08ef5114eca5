item,category,cost_new,age_years,receipt,submitted
Sofa,Furniture,1800,5,,
Piano,Furniture,9000,6,,
Beds,Furniture,1400,4,1250,yes
Laptop,Electronics,1500,2,1450,no
Television,Electronics,1200,3,,
Camera,Electronics,1400,2,,
Wedding ring,Jewelry,1600,10,,
Watch,Jewelry,900,5,,
Winter coats,Clothing,600,3,,
School shoes,Clothing,120,0,,
