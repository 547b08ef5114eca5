,,,,,
Submitted,Receipt,Age_Years,Cost_New,Category,Item
YES,1700,5,1800,furniture,"Sofa, ""grey"""
,,,,,
,, 3 ,1200,ELECTRONICS,Television
