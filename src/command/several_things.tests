// Rows that stand for several things, some of which may have been replaced.
import ../model
import ./runs { has_line, lines_under, report_on, sample_policy }

const tools_policy =
  `{"overall_limit": 10000, "deductible": 100, "deductible_applies": "after_limits",`
    + `"categories": [{"name": "Furniture", "wear_per_year": 10},`
    + `{"name": "Tools", "limit": 1000, "item_limit": 300, "wear_per_year": 10}]}`

// The report, apart from the lines that name rows or columns.
fn figures(drawn: model.Case, inventory: Str) -> List<Text> {
  whole = report_on(drawn.policy_file(), inventory, drawn.option())
  report = whole.cut_text("PAYMENT").1 else panic("every report has one")
  above_receipts = report.cut_text("USEFUL RECEIPTS").0.cut_text("No receipt would").0
  categories = report.cut_text("CATEGORIES").1 else panic("every report has them")
  [above_receipts, categories.cut_text("ITEMS").0]
}

test "a row of several has the figures of its things written out one to a row" (
  written: model.Case,
) {
  drawn = written.mended()
  expect figures(drawn, drawn.inventory_file()) == figures(drawn, drawn.written_out_file())
}

test "six chairs don't count as one" {
  sheet = """
    item,category,cost_new,age_years,receipt,submitted,Quantity
    Table,Furniture,900,2,,,1
    Chairs,Furniture,200,2,,,6

    """

  report = report_on(sample_policy, sheet)
  expect has_line(report, "Chairs (6) | Furniture | 1,200.00 | 1,008.00 | 1,008.00 | 1,200.00")
  expect has_line(report, "Expected payment | 1,264.00 | 1,600.00")
}

test "each of a row's things has its own rounding and its own item limit" {
  sheet = """
    item,category,cost_new,age_years,receipt,submitted,Qty.
    Books,Furniture,12.99,2.5,,,40
    Wardrobes,Furniture,3000,3,,, 2 
    Laptop,Electronics,1500,2,1450,no,
    Buttons,Clothing,0.05,0.5,,,9999

    """

  report = report_on(sample_policy, sheet)
  expect lines_under(report, "ITEMS") == [
    "Books (40) | Furniture | 519.60 | 415.60 | 415.60 | 519.60",
    "Wardrobes (2) | Furniture | 6,000.00 | 4,560.00 | 4,560.00 | 5,000.00*",
    "Laptop | Electronics | 1,500.00 | 1,050.00 | 1,050.00 | 1,450.00",
    "Buttons (9999) | Clothing | 499.95 | 499.95 | 499.95 | 499.95",
  ]
}

test "a row has a line for its receipt in hand, and one for the rest" {
  sheet = """
    item,category,cost_new,age_years,receipt,submitted,quantity,receipt_covers
    Table,Furniture,900,2,,,1,
    Chairs,Furniture,200,2,380,no,6,2

    """

  report = report_on(sample_policy, sheet)
  expect lines_under(report, "USEFUL RECEIPTS") == [
    "Table | 144.00 | if bought for 900.00",
    "Chairs (4 of 6) | 128.00 | if bought for 800.00",
    "Chairs (2 of 6) | 44.00 | in hand",
  ]
}

test "a submitted receipt is for its own things, and one in hand wins a tie" {
  sheet = """
    item,category,cost_new,age_years,receipt,submitted,Receipt_Covers,Quantity
    Chairs,Furniture,200,5,550,yes,3,6
    Stools,Furniture,80,5,400,yes,,4
    Lamps,Furniture,50,4,100,no,2,4

    """

  report = report_on(tools_policy, sheet)
  expect has_line(report, "Chairs (6) | Furniture | 1,200.00 | 600.00 | 850.00 | 1,150.00")
  expect lines_under(report, "USEFUL RECEIPTS") == [
    "Chairs (3 of 6) | 300.00 | if bought for 600.00",
    "Lamps (2 of 4) | 40.00 | in hand",
    "Lamps (2 of 4) | 40.00 | if bought for 100.00",
  ]
}

test "each of a row's receipts gets its own reason" {
  sheet = """
    item,category,cost_new,age_years,receipt,submitted,qty,receipt_covers,quantity
    Saws,Tools,500,2,900,no,3,2,3
    Drills,Tools,150,5,,,4,,
    Shelves,Furniture,100,5,140,no,5,3,5
    Cushions,Furniture,20,0,,,,,8

    """

  report = report_on(tools_policy, sheet)
  expect lines_under(report, "RECEIPTS THAT WOULD ADD NOTHING") == [
    "Saws (2 of 3), in hand | the item is at its limit",
    "Saws (1 of 3) | the item is at its limit",
    "Drills (4) | its category is at its limit",
    "Shelves (3 of 5), in hand | it's for no more than the worn value",
    "Cushions (8) | no wear was held back",
  ]
}
