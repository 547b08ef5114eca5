// The lines under PLEASE CHECK: ignored columns, then wear rates, and then receipts.
import random
import ../policy
import ./runs { header, lines_under, report_on, run_on, sample_policy, small_policy, with_column }

const fractions_policy =
  `{"overall_limit": 20000, "deductible": 500, "deductible_applies": "before_category_limits",`
    + `"categories": [{"name": "Furniture", "wear_per_year": 0.08, "max_wear": 0.7},`
    + `{"name": "Jewelry", "wear_per_year": 1.01, "max_wear": 1},`
    + `{"name": "Art", "wear_per_year": 0, "max_wear": 0}]}`

const headings = [
  "",
  "note",
  "Quantity",
  "qty.",
  "Qty:",
  "quantity lost",
  "\u{feff}qty",
  "receipt_covers",
  "receipt covers",
  "receipts",
  "item\u{a0}",
  "cost",
]

type Price = Int where 0 <= it <= 1_000_000_000_000_000_000  // in cents, so that nine can add up

test "a column that's ignored is named, unless its cells are all blank" {
  sheet = with_column("Quantity lost,note,, Room ")
    + "Chairs,Furniture,200,2,,,6, ,,\nSofa,Furniture,1800,5,,,1,,grey,den\n"

  report = report_on(sample_policy, sheet)
  expect lines_under(report, "PLEASE CHECK") == [
    `Column 7, "Quantity lost", was ignored.`,
    "Column 9 was ignored.",
    `Column 10, "Room", was ignored.`,
  ]
}

test "nonsense in any cell is refused or shown, or else its column is named" (seed: u8) {
  var rng = random.new(seed)
  var columns = List<List<Text>>()
  for at, name in header.trim().split(',').list() {
    cell = ["Desk", "furniture", "300", "1", "280", "no"][at]
    columns.push([name, cell, cell])
  }

  var unused = copy headings[..]
  rng.shuffle(edit unused)
  for name in unused[..3] { columns.push([name, "", ""]) }
  rng.shuffle(edit columns)

  row = 1 + rng.below(2)
  at = rng.below(columns.size)
  columns[at][row] = "??"
  sheet = List.filled_by(3, line => columns.map(cells => cells[line]).join(",")).join("\n")
  outcome = run_on(small_policy, "\n{sheet}")
  if outcome.exit_code == 1 {
    expect outcome.refusal().starts_with("lost.csv: line {row + 2}: ")
  } else if columns[at][0] == "item" {
    expect outcome.report().contains("\n??  ")
  } else {
    expect outcome.report().lines().any(line => {
      line == "Column {at + 1} was ignored." or line.starts_with("Column {at + 1}, ")
    })
  }
}

test "wear that looks like a fraction is pointed out, and its figures stay" {
  fractions = sample_policy.replace(`8, "max_wear": 70`, `0.08, "max_wear": 0.7`)
  report = report_on(fractions, header + "Sofa,Furniture,1800,5,,\n")
  expect report.starts_with("""
    PLEASE CHECK
    Furniture: wear_per_year is read as 0.08%, not as 8%.
    Furniture: max_wear is read as 0.70%, not as 70%.

    PAYMENT
    """)

  expect report.contains("Expected payment         1,292.80           1,300.00\n")
}

test "any whole percentage is pointed out if it's written as a fraction, and 1.01 isn't" {
  meant = each(0..=101)
  written = "{meant / 100}.{(meant % 100).zero_pad(2)}"
  (field, fields) =
    each(("wear_per_year", `"wear_per_year": #`), ("max_wear", `"wear_per_year": 5, "max_wear": #`))

  // No row is in this category, and its name isn't safe to show.
  changed = small_policy.replace(`"wear_per_year": 5`, fields.replace("#", written))
  report = report_on(changed.replace("Jewelry", `Art\u001b[2J\n`), header)
  line = "Art\u{fffd}[2J\u{fffd}: {field} is read as {written}%, not as {meant}%."
  checks = if meant is 0 | 101 { "" } else { "PLEASE CHECK\n{line}\n\n" }
  expect report.starts_with("{checks}PAYMENT")
}

test "a receipt that's nearer to one thing's cost is pointed out, but not one that's halfway" {
  sheet = """
    item,category,cost_new,age_years,receipt,submitted,quantity,receipt_covers
    Chairs,Furniture,200,2,699.99,yes,6,
    Stools,Furniture,200,2,700,yes,6,
    Shelves,Furniture,100,5,149.99,no,5,2
    Benches,Furniture,300,5,100,no,4,1
    Hooks,Furniture,2,1,0.06,yes,6,

    """

  report = report_on(sample_policy, sheet)
  expect lines_under(report, "PLEASE CHECK") == [
    "Line 2: the receipt of 699.99 is read as the total for 6 things, which cost 1,200.00 new.",
    "Line 4: the receipt of 149.99 is read as the total for 2 things, which cost 200.00 new.",
    "Line 6: the receipt of 0.06 is read as the total for 6 things, which cost 12.00 new.",
  ]
}

test "a receipt is pointed out from one thing's price to just short of halfway" (extra: Price) {
  for covered in 2..=5 {
    cost = policy.Usd.units(10 + extra / 2 * 2)
    halfway = policy.Usd.units(cost.units / 2 * (covered + 1))
    most = policy.Usd.units(Int.max_value())
    receipts = [cost, halfway - 0.01, halfway, cost * covered, most]
    for at, spent in receipts {
      row = "Chairs,furniture,{cost},2,{spent},{["no", "yes"][covered % 2]},9,{covered}\n"
      report = report_on(small_policy, with_column("qty,receipt_covers") + row)
      expect report.starts_with(if at < 2 { "PLEASE CHECK\nLine 2: " } else { "PAYMENT" })
    }
  }
}

test "a misspelled receipt_covers is pointed out, and so is the receipt that it spoils" {
  sheet = """
    item,category,cost_new,age_years,receipt,submitted,quantity,receipt covers
    Chairs,Furniture,200,2,380,no,6,2

    """

  report = report_on(sample_policy, sheet)
  expect lines_under(report, "PLEASE CHECK") == [
    `Column 8, "receipt covers", was ignored.`,
    "Line 2: the receipt of 380.00 is read as the total for 6 things, which cost 1,200.00 new.",
  ]
}

test "the columns to check come first, then the rates, and then the receipts" {
  sheet = """
    item,category,cost_new,age_years,receipt,submitted,room,qty
    Sofa,Furniture,1800,5,,,den,
    Chairs,Furniture,200,2,200,yes,,6

    """

  report = report_on(fractions_policy, sheet, "--paid 1000")
  expect lines_under(report, "PLEASE CHECK") == [
    `Column 7, "room", was ignored.`,
    "Furniture: wear_per_year is read as 0.08%, not as 8%.",
    "Furniture: max_wear is read as 0.70%, not as 70%.",
    "Jewelry: max_wear is read as 1.00%, not as 100%.",
    "Line 3: the receipt of 200.00 is read as the total for 6 things, which cost 1,200.00 new.",
  ]
}
