{"overall_limit": 3000, "deductible": 250, "deductible_applies": "after_limits", "categories": [{"name": "Furniture", "wear_per_year": 10}]}
