import ./helpers { Spelling }

fn with_categories(categories: Str) -> Text {
  `{"overall_limit": 20000, "deductible": 500.50, "deductible_applies": "after_limits",`
    + ` "item_limit": 2500, "categories": [`
    + categories
    + `]}`
}

const jewelry = `{"name": "Jewelry", "limit": 1500, "item_limit": 1000, "wear_per_year": 0}`
const art = `{"name": "Art", "item_limit": 9000, "wear_per_year": 0}`
const clothing = `{"name": "Clothing", "wear_per_year": 12.5, "max_wear": 80}`

test "a policy is read" {
  policy = parse(with_categories("{jewelry}, {clothing}"))
  expect policy.overall_limit == 20000 and policy.deductible == 500.50
  expect policy.deductible_applies == :after_limits
  expect policy.categories == [
    Category { name: "Jewelry", item_limit: 1000, limit: 1500, wear_per_year: 0, max_wear: 100 },
    Category { name: "Clothing", item_limit: none, limit: none, wear_per_year: 12.5, max_wear: 80 },
  ]
}

test "a category is found in any case" {
  policy = parse(with_categories("{jewelry}, {clothing}"))
  expect policy.find_category("CLOTHING") == 1
  expect policy.find_category("jewellery") is none
}

test "the lower of two item limits holds" {
  policy = parse(with_categories("{jewelry}, {art}, {clothing}"))
  expect policy.item_limit_in(policy.categories[0]) == 1000
  expect policy.item_limit_in(policy.categories[1]) == 2500
  expect policy.item_limit_in(policy.categories[2]) == 2500

  no_general_limit = Policy { ..policy, item_limit: none }
  expect no_general_limit.item_limit_in(policy.categories[1]) == 9000
  expect no_general_limit.item_limit_in(policy.categories[2]) is none
}

test "a category can't be listed twice" {
  twice = with_categories("{jewelry}, {jewelry.replace("Jewelry", "jewelry")}")
  expect parse(twice) fails RepeatedCategory { name: "jewelry" }
}

test "a mistake in a policy is refused" {
  (right, wrong) = each(
    (`"limit"`, `"limt"`),
    ("1500", "-1"),
    ("1500", "1500.005"),
    ("12.5", "101"),
    ("after_limits", "sometimes"),
    (`"deductible_applies": "after_limits",`, ""),
  )

  source = with_categories("{jewelry}, {clothing}")
  expect parse(source.replace(right, wrong)) fails json.Error { .. }
}

const every_number = `{"overall_limit": #0, "deductible": #1, "item_limit": #2,`
  + ` "deductible_applies": "after_limits", "categories": [{"name": "Art 1.500", "limit": #3,`
  + ` "item_limit": #4, "wear_per_year": #5, "max_wear": #6}]}`

fn numbers_in(policy: Policy) -> [Int?; 7] {
  category = policy.categories[0]
  [
    policy.overall_limit.units,
    policy.deductible.units,
    policy.item_limit?.units,
    category.limit?.units,
    category.item_limit?.units,
    category.wear_per_year.units,
    category.max_wear.units,
  ]
}

test "a number is read if it's plain, with at most two places, and otherwise refused" (
  spelling: Spelling,
  is_quoted: Bool,
) {
  written = if is_quoted { json.quote(spelling.text()) } else { spelling.text() }
  for field in 0..7 {
    var source = every_number.replace("#{field}", written)
    for other in 0..7 { source = source.replace("#{other}", "1") }

    if spelling.hundredths() is some(hundredths) {
      var expected: [Int?; 7] = [100; 7]
      expected[field] = hundredths
      expect numbers_in(parse(source)) == expected
    } else {
      expect parse(source) fails json.Error { .. }
    }
  }
}
