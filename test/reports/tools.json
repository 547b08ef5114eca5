{
  "overall_limit": 10000,
  "deductible": 100,
  "deductible_applies": "after_limits",
  "categories": [
    {
      "name": "Furniture",
      "wear_per_year": 10
    },
    {
      "name": "Tools",
      "limit": 1000,
      "item_limit": 300,
      "wear_per_year": 10
    }
  ]
}
