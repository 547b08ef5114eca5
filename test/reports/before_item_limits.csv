item,category,cost_new,age_years,receipt,submitted
Ring,Jewelry,2000,9,,
