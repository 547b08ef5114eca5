{"overall_limit": 10000, "deductible": 500, "deductible_applies": "before_item_limits", "categories": [{"name": "Jewelry", "item_limit": 1000, "wear_per_year": 5}]}
