// The lists of useful receipts, and of those that would add nothing.
import ./runs { has_line, header, lines_under, report_on, sample_policy, small_policy, three_rows }

test "the largest release is listed first, and a submitted receipt isn't listed" {
  more = "Stool,furniture,100,5,90,no\nDesk,furniture,100,5,100,yes\n"
  report = report_on(small_policy, header + more + three_rows)
  expect report.contains("""
    USEFUL RECEIPTS  Releases  Receipt
    Sofa               550.00  if bought for 3,000.00
    Stool               40.00  in hand

    Each amount is for that receipt alone.
    All the outstanding receipts together release 550.00.

    RECEIPTS THAT WOULD ADD NOTHING NOW  Why
    Ring                                 the item is at its limit
    Watch                                its category is at its limit

    """)
}

test "receipts that release the same amount keep the inventory's order" {
  tied = "Desk,furniture,400,5,,\nBed,furniture,400,5,,\nSofa,furniture,900,5,,\n"
    + "Table,furniture,400,5,,\n"

  report = report_on(small_policy, header + tied)
  expect report.contains("""
    USEFUL RECEIPTS  Releases  Receipt
    Sofa               450.00  if bought for 900.00
    Desk               200.00  if bought for 400.00
    Bed                200.00  if bought for 400.00
    Table              200.00  if bought for 400.00
    """)
}

test "a useful receipt gives its price, in a list with the greatest age and quantities of 1" {
  sheet = """
    item,category,cost_new,age_years,receipt,submitted,QTY
    "Chest, oak",Furniture,2000,999.99,,, 1 
    Lamp,Furniture,100,5,50,yes,
    Laptop,Electronics,1500,2,1450,no,1

    """

  report = report_on(sample_policy, sheet)
  expect lines_under(report, "USEFUL RECEIPTS")
    == ["Chest, oak | 1,400.00 | if bought for 2,000.00", "Laptop | 400.00 | in hand"]
}

test "a receipt of 0 means that nothing is bought yet" {
  sheet = """
    item,category,cost_new,age_years,receipt,submitted,qty
    Sofa,Furniture,1800,5,0,no,
    Chairs,Furniture,200,2,0.00,,6

    """

  report = report_on(sample_policy, sheet)
  expect lines_under(report, "USEFUL RECEIPTS")
    == ["Sofa | 720.00 | if bought for 1,800.00", "Chairs (6) | 192.00 | if bought for 1,200.00"]
}

test "a single receipt that would add nothing is still listed" {
  report = report_on(small_policy, header + "Ring,jewelry,1600,2,,\n")
  expect report.contains("""
    No receipt would raise the payment by itself.

    RECEIPTS THAT WOULD ADD NOTHING NOW  Why
    Ring                                 the item is at its limit

    CATEGORIES
    """)
}

test "receipts that only help together aren't marked useful, but their total is shown" {
  report = report_on(small_policy, header + "Chair,furniture,300,5,,\n".repeat(2))
  expect report.contains("""
    No receipt would raise the payment by itself.
    All the outstanding receipts together release 100.00.
    """)
}
