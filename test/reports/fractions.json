{"overall_limit": 20000, "deductible": 500, "deductible_applies": "before_category_limits", "categories": [{"name": "Furniture", "wear_per_year": 0.08, "max_wear": 0.7}, {"name": "Jewelry", "wear_per_year": 1.01, "max_wear": 1}, {"name": "Art", "wear_per_year": 0, "max_wear": 0}]}