// How rows are named in the report, so that each can be told from the others.
import ../model
import ./runs { header, lines_under, report_on, sample_policy, small_policy, with_column }

// The first cell of each line of one of the report's tables.
fn names_under(report: Str, heading: Str) -> List<Text> {
  lines_under(report, heading).map(line => Text(line.cut_text(" | ").0))
}

fn are_distinct(names: [Text]) -> Bool { Set.of(names).size == names.size }

test "rows with the same name have their lines, and a receipt in hand says so" {
  sheet = """
    item,category,cost_new,age_years,receipt,submitted,quantity,receipt_covers
    Lamp,Furniture,900,5,,,,

    Lamp,Furniture,900,1,,,,
    Rings,Jewelry,5000,1,9000,no,4,2
    Rings,Jewelry,300,1,290,yes,,
    lamp,Furniture,50,0,,,,

    """

  report = report_on(sample_policy, sheet)
  expect names_under(report, "USEFUL RECEIPTS") == ["Lamp, line 2", "Lamp, line 4"]
  expect names_under(report, "RECEIPTS THAT WOULD ADD NOTHING")
    == ["Rings (2 of 4), line 5, in hand", "Rings (2 of 4), line 5", "lamp"]
  expect names_under(report, "ITEMS")
    == ["Lamp, line 2", "Lamp, line 4", "Rings (4), line 5", "Rings, line 6", "lamp"]
}

test "a no-break space around a name doesn't make it another name" {
  sheet = header + "Lamp,furniture,900,5,,\nLamp\u{a0},furniture,900,1,,\n"
  expect names_under(report_on(small_policy, sheet), "ITEMS")
    == ["Lamp, line 2", "Lamp\u{a0}, line 3"]
}

test "names that differ get no lines, even if they're shown alike" {
  sheet = with_column("qty") + "Chairs (2),Furniture,300,5,,,\nChairs,Furniture,150,5,,,2\n"
  expect names_under(report_on(sample_policy, sheet), "ITEMS") == ["Chairs (2)", "Chairs (2)"]
}

test "no two rows or receipts in a list go by the same name" (written: model.Case) {
  drawn = written.mended()
  report = report_on(drawn.policy_file(), drawn.inventory_file(), drawn.option())
  expect names_under(report, "ITEMS").size == drawn.rows.size
  expect are_distinct(names_under(report, "ITEMS"))
  expect are_distinct(names_under(report, "RECEIPTS THAT WOULD ADD NOTHING"))

  // Here, it's the last cell that says which of a row's receipts is in hand.
  useful = lines_under(report, "USEFUL RECEIPTS")
  expect are_distinct(useful.map(line => "{line.cut_text(" | ").0} {line.ends_with("in hand")}"))
}

test "a row's name can't take over the terminal" {
  report = report_on(small_policy, header + "\"So\u{1b}[2J\tfa\",furniture,3000,4,,\n")
  expect report.contains("So\u{fffd}[2J\u{fffd}fa")
}
