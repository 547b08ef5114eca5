{"overall_limit": 20000, "deductible": 500, "deductible_applies": "before_overall_limit", "item_limit": 1000, "categories": [{"name": "Furniture", "wear_per_year": 8, "max_wear": 70}]}
