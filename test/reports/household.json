{"overall_limit": 10000, "deductible": 250, "deductible_applies": "before_overall_limit", "categories": [{"name": "Household", "wear_per_year": 10, "max_wear": 60}]}
