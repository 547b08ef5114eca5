item,category,cost_new,age_years,receipt,submitted
Fridge,Household,1200,4,1100,yes
Table,Household,800.50,2.5,,
Kettle,Household,40,1,45,no
