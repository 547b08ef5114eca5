// The table of old shortcuts, and the first figure that the old module gave.
import ../adviser { Adviser }
import ./runs {
  has_line, header, lines_under, report_on, sample_inventory, sample_policy, small_policy,
  three_rows,
}

test "the shortcuts that mattered lead from the old estimate to the new one" {
  report = report_on(small_policy, header + three_rows)
  expect report.contains("""
    OLD SHORTCUTS                                 Now  After replacement
    Old estimate                             2,610.00           3,900.00
    Took a deductible in every category       +500.00            +100.00
    Gave each item the whole category limit   -310.00               0.00
    Ignored where the deductible applies         0.00            -500.00
    Expected payment                         2,800.00           3,500.00
    """)
}

test "something else in the old module gets its own line" {
  Adviser.settle.answer_next(1250)
  report = report_on(small_policy, header + "Sofa,furniture,3000,4,,\n")
  expect report.contains("""
    OLD SHORTCUTS                          Now  After replacement
    Old estimate                      1,250.00           2,500.00
    Something else in the old module    +50.00               0.00
    Expected payment                  1,300.00           2,500.00
    """)
}

test "the sample's family can find the figure that they were first given" {
  report = report_on(sample_policy, sample_inventory)
  expect lines_under(report, "OLD SHORTCUTS")[0] == "Old estimate | 7,950.00 | 10,220.00"
  expect has_line(report, "Before any receipt was submitted, the old estimate was 7,652.00.")
}

test "the first figure is given when there's no table of shortcuts" {
  plain_policy = `{"overall_limit": 10000, "deductible": 250,`
    + `"deductible_applies": "before_overall_limit",`
    + `"categories": [{"name": "Household", "wear_per_year": 10, "max_wear": 60}]}`

  sheet = """
    item,category,cost_new,age_years,receipt,submitted
    Fridge,Household,1200,4,1100,yes
    Table,Household,800.50,2.5,,
    Kettle,Household,40,1,45,no

    """

  report = report_on(plain_policy, sheet)
  expect report.contains("""
    The old estimate was the same. No shortcut changed it.
    Before any receipt was submitted, the old estimate was 1,106.38.
    """)
}

test "the first figure isn't repeated when a limit hides the submitted receipt" {
  report = report_on(small_policy, header + "Ring,jewelry,1600,2,1600,yes\n")
  expect not report.contains("Before any receipt")
}
