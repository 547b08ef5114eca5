{
  "overall_limit": 20000,
  "deductible": 500,
  "deductible_applies": "before_category_limits",
  "item_limit": 2500,
  "categories": [
    {"name": "Furniture", "wear_per_year": 8, "max_wear": 70},
    {"name": "Electronics", "limit": 3000, "wear_per_year": 15, "max_wear": 80},
    {"name": "Jewelry", "limit": 1500, "item_limit": 1000, "wear_per_year": 2, "max_wear": 20},
    {"name": "Clothing", "wear_per_year": 20, "max_wear": 80}
  ]
}
