// What --paid does to the report. src/main.tests has how it's read.
import ./runs {
  has_line, header, lines_under, report_on, run_on, sample_inventory, sample_policy, with_column,
}

const furniture_policy =
  `{"overall_limit": 20000, "deductible": 500, "deductible_applies": "before_overall_limit",`
    + `"item_limit": 1000,`
    + `"categories": [{"name": "Furniture", "wear_per_year": 8, "max_wear": 70}]}`

const furniture_sheet = with_column("quantity,receipt_covers")
  + "Table,Furniture,900,2,,,1,\nChairs,Furniture,200,2,380,no,6,2\nPiano,Furniture,9000,6,,,,\n"

// The last three lines of the PAYMENT table.
fn from_the_total_down(report: Str) -> List<Text> {
  copy lines_under(report, "PAYMENT").last_items(3)
}

test "what's been paid comes off last, and the shortcuts still lead to the total" {
  report = report_on(sample_policy, sample_inventory, "--paid 5000")
  expect from_the_total_down(report) == [
    "Total for the claim | 9,190.00 | 10,770.00",
    "Already paid | -5,000.00 | -5,000.00",
    "Expected payment | 4,190.00 | 5,770.00",
  ]

  expect lines_under(report, "OLD SHORTCUTS").last() == "Total for the claim | 9,190.00 | 10,770.00"
}

test "an amount of 0 gives the same report as no option" {
  expect report_on(furniture_policy, furniture_sheet, "--paid 0")
    == report_on(furniture_policy, furniture_sheet)
}

test "a family that's been paid just what's due has only their receipts to come" {
  report = report_on(furniture_policy, furniture_sheet, "--paid 2264.00")
  expect has_line(report, "Expected payment | 0.00 | 316.00")
  expect has_line(report, "All the outstanding receipts together release 316.00.")
  expect not report.contains("more than is due")
}

test "an overpayment gets a line, and no payment is below zero" {
  sheet = with_column("quantity,receipt_covers")
    + "Table,Furniture,900,2,850.50,yes,1,\nChairs,Furniture,200,2,1140,yes,6,\n"

  report = report_on(furniture_policy, sheet, "--paid 2300.5")
  expect has_line(report, "The insurer has paid 810.00 more than is due now.")
  expect from_the_total_down(report) == [
    "Total for the claim | 1,490.50 | 1,490.50",
    "Already paid | -1,490.50 | -1,490.50",
    "Expected payment | 0.00 | 0.00",
  ]
}

test "receipts release only what's left once an overpayment is made up" {
  // They'd raise the total by 144.00, 128.00 and 44.00, and it's 128.00 less than was paid.
  report = report_on(furniture_policy, furniture_sheet, "--paid 2392")
  expect report.contains("""
    USEFUL RECEIPTS  Releases  Receipt
    Table               16.00  if bought for 900.00

    Each amount is for that receipt alone.
    All the outstanding receipts together release 188.00.

    RECEIPTS THAT WOULD ADD NOTHING NOW  Why
    Chairs (2 of 6), in hand             what's already been paid covers it
    Chairs (4 of 6)                      what's already been paid covers it
    Piano                                the item is at its limit
    """)
}

test "an overpayment may cover every receipt, and then nothing is to come" {
  report = report_on(sample_policy, header + "Sofa,Furniture,1800,5,,\n", "--paid 1500")
  expect has_line(report, "Expected payment | 0.00 | 0.00")
  expect has_line(report, "Sofa | what's already been paid covers it")
  expect not report.contains("together")
}
