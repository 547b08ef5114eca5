// How the report shows the limits and the deductible, under PAYMENT, CATEGORIES and ITEMS.
import ../policy
import ./runs { has_line, header, report_on, small_policy, three_rows }

test "the report follows the money from the belongings to the payment" {
  report = report_on(small_policy, header + three_rows)
  expect report.starts_with("""
    PAYMENT                       Now  After replacement
    Value of the belongings  4,050.00           5,500.00
    Over item limits          -440.00            -600.00
    Over category limits      -310.00            -400.00
    Over the overall limit       0.00            -500.00
    Deductible                -500.00            -500.00
    Expected payment         2,800.00           3,500.00

    The deductible of 500.00 is taken once, after all the limits.
    """)

  expect report.ends_with("""
    CATEGORIES     Limit       Now   After replacement
    Furniture       none  1,800.00            3,000.00
    Jewelry     1,500.00  1,500.00*           1,500.00*

    ITEMS  Category   Cost new  Worn value       Now   After replacement
    Sofa   Furniture  3,000.00    1,800.00  1,800.00            3,000.00
    Ring   Jewelry    1,600.00    1,440.00  1,000.00*           1,000.00*
    Watch  Jewelry      900.00      810.00    810.00              900.00

    * Cut to its limit. An item's amount is before its category's limit and the deductible.

    """)
}

test "a deductible that the limits absorb is explained" {
  report =
    report_on(small_policy.replace("after_limits", "before_category_limits"), header + three_rows)
  expect report.contains("""
    Deductible                -190.00               0.00
    Expected payment         3,110.00           4,000.00

    The deductible of 500.00 is taken once, before the category limits.
    Amounts over the limits that follow count toward it, so less may show above.
    """)
}

test "the report says where the deductible is taken" {
  absorbed = "Amounts over the limits that follow count toward it, so less may show above.\n"
  (placement, words) = each(
    ("before_item_limits", "before the item limits.\n{absorbed}"),
    ("before_category_limits", "before the category limits.\n{absorbed}"),
    ("before_overall_limit", "before the overall limit.\n{absorbed}"),
    ("after_limits", "after all the limits.\n"),
  )

  report = report_on(small_policy.replace("after_limits", placement), header + three_rows)
  expect report.contains("\nThe deductible of 500.00 is taken once, {words}\n")
}

test "a row is marked as cut once its submitted receipt takes it over its limit" {
  rings = "Sent,jewelry,1600,10,1200,yes\nKept,jewelry,1600,10,1200,no\n"
    + "Exact,jewelry,1600,10,1000,yes\n"

  report = report_on(small_policy, header + rings)
  expect report.contains("""
    ITEMS  Category  Cost new  Worn value       Now   After replacement
    Sent   Jewelry   1,600.00      800.00  1,000.00*           1,000.00*
    Kept   Jewelry   1,600.00      800.00    800.00            1,000.00*
    Exact  Jewelry   1,600.00      800.00  1,000.00            1,000.00
    """)
}

test "an empty inventory pays nothing, by either method" {
  report = report_on(small_policy, header)
  expect report.contains("Expected payment         0.00               0.00\n")
  expect report.contains("The old estimate was the same. No shortcut changed it.\n")
}

test "the largest total that's accepted is settled to the cent" {
  most = "92233720368547758.07"
  placement = each(policy.Placement.all)
  unlimited = small_policy.replace("4000", most).replace("after_limits", placement.name)
  costly = "Hall,furniture,92233720368547758.06,5,,\nPin,jewelry,0.01,0,{most},yes\n"
  report = report_on(unlimited, header + costly)
  expect has_line(
    report,
    "Expected payment | 46,116,860,184,273,379.04 | 92,233,720,368,547,258.07",
  )
  expect report.contains(
    "Hall             46,116,860,184,273,879.03  if bought for 92,233,720,368,547,758.06\n"
  )
}
