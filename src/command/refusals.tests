// What the command says when it gives no report: for a mistake in the policy, then for one in the
// inventory, and then for an impossible answer from the adviser's module.
import ../adviser { Adviser }
import ../policy
import ./runs {
  header, refusal_of, sample_inventory, sample_policy, small_policy, three_rows, with_column,
}

const open_quote =
  "a quote isn't closed on this line (remove a stray quote, or put the cell on one line)"

test "a mistake in the policy names its file and field" {
  expect refusal_of(small_policy.replace("1500", "-1"), header)
    == `policy.json: "categories[1].limit": can't be negative`
}

test "a misspelled field isn't taken for no limit" {
  misspelled = sample_policy.replace(`"limit": 3000`, `"limt": 3000`)
  expect refusal_of(misspelled, sample_inventory)
    == `policy.json: "categories[1]": line 8: limt isn't allowed here. Did you mean limit?`
}

test "a category that's listed twice is named" {
  expect refusal_of(small_policy.replace("Jewelry", "FURNITURE"), header)
    == "policy.json: the category FURNITURE is listed twice"
}

test "a point between thousands isn't taken for a decimal point in the policy" {
  expect refusal_of(small_policy.replace("1500", "1.500"), header + three_rows)
    == `policy.json: "categories[1].limit": must be a plain number with at most two`
      + " decimal places"
}

test "a missing column is named" {
  expect refusal_of(small_policy, header.replace("age_years", "age"))
    == "lost.csv: line 1: there's no column named age_years"
}

test "a mistake in the inventory names its file and line" {
  (row, message) = each(
    (",furniture,300,1,,", "item can't be blank"),
    ("Bed,furniture,$300,1,,", "cost_new must be a plain number with at most two decimal places"),
    ("Bed,furniture,300,-1,,", "age_years can't be negative"),
    ("Bike,sports,300,1,,", "the policy has no category named sports"),
    (
      "Bed\rBike,furniture,300,1,,",
      "no cell can hold a carriage return, even in quotes (a line has to end in LF or CRLF)",
    ),
    ("Bed,furniture,300,1,300,maybe", "submitted must be yes, no or blank, and not maybe"),
    ("Bed,furniture,300,1,,yes", "a submitted receipt needs its amount"),
    ("Bed,furniture,92233720368542258.08,1,,", "the costs are too large to add up"),
  )

  expect refusal_of(small_policy, "{header}{three_rows}{row}\n") == "lost.csv: line 5: {message}"
}

test "a category that the policy lacks is named as it was written" {
  expect refusal_of(sample_policy, header + "Sofa,Furniture,1800,5,,\nBike,Sports,300,1,,\n")
    == "lost.csv: line 3: the policy has no category named Sports"
}

test "a point between thousands isn't taken for a decimal point in the inventory" {
  expect refusal_of(small_policy, header + "Sofa,furniture,3.000,4,,\n")
    == "lost.csv: line 2: cost_new must be a plain number with at most two decimal places"
}

test "a year isn't taken for an age" {
  sheet = header + "Television,Electronics,1200,3,,\nSofa,Furniture,1800,2019,,\n"
  expect refusal_of(sample_policy, sheet)
    == "lost.csv: line 3: age_years must be below 1000, since it's an age and not a year"
}

test "ditto marks can't hide the rows between them" {
  noted = with_column("room")
    + "Sofa,furniture,3000,4,,,Lounge\nChair,furniture,400,4,,,\"\n"
    + "Piano,furniture,2000,1,,,\"\n"

  expect refusal_of(small_policy, noted) == "lost.csv: line 3: {open_quote}"
}

test "a row is one line, so a quote can't hide another row" {
  (sheet, line) = each(
    (
      with_column("room")
        + "Sofa,Furniture,1800,5,,,\"\nTelevision,Electronics,1200,3,,\"\n"
        + "Laptop,Electronics,1500,2,,,den\n",
      2,
    ),
    (
      with_column("room,\"note")
        + "Sofa,Furniture,1800,5,,,den,grey\nTelevision,Electronics,1200,3,,,\",55 inch\n",
      1,
    ),
    (
      with_column("note")
        + "Television,Electronics,1200,3,,,\nSofa,Furniture,1800,5,,,\"grey\nthree seats\"\n",
      3,
    ),
  )

  expect refusal_of(sample_policy, sheet) == "lost.csv: line {line}: {open_quote}"
}

test "a mistake in a quantity names its file and line" {
  (sheet, message) = each(
    (
      with_column("quantity") + "Curtains,Furniture,80,2,,,2.5\n",
      "a quantity must be a whole number from 1 to 9999, or blank",
    ),
    (
      with_column("quantity,qty") + "Chairs,Furniture,200,2,,,6,4\n",
      "the quantity columns don't agree",
    ),
  )

  expect refusal_of(sample_policy, sheet) == "lost.csv: line 2: {message}"
}

test "a mistake in receipt_covers names its file and line" {
  (listed, message) = each(
    (
      "Table,Furniture,900,2,850,no,,1\nChairs,Furniture,200,2,1330,no,6,7\n",
      "line 3: receipt_covers must be a whole number from 1 to the row's quantity, or blank",
    ),
    (
      "Chairs,Furniture,200,2,,,6,2\n",
      "line 2: receipt_covers must be blank if there's no receipt",
    ),
  )

  expect refusal_of(sample_policy, with_column("quantity,receipt_covers") + listed)
    == "lost.csv: {message}"
}

test "a receipt that would make a thing free is refused" {
  (listed, message) = each(
    (
      "Table,Furniture,900,2,0,no,\nSofa,Furniture,1800,5,0,yes,\n",
      "line 3: a submitted receipt needs its amount",
    ),
    (
      "Chairs,Furniture,200,2,0.05,no,6\n",
      "line 2: a receipt must be at least a cent for each thing that it covers",
    ),
  )

  expect refusal_of(sample_policy, with_column("quantity") + listed) == "lost.csv: {message}"
}

test "nothing is printed if the adviser's module goes wrong" {
  Adviser.worn_value.answer_next(5000)
  expect refusal_of(small_policy, header + three_rows)
    == "the adviser's module failed: its value for Sofa isn't between zero and the cost new"
}

test "nothing is printed if the old estimate is negative" {
  Adviser.settle.answer_next(-0.01)
  expect refusal_of(small_policy, header + three_rows)
    == "the adviser's module failed: its estimate is negative"
}

test "nothing is printed if the first figure is negative" {
  for answer in [policy.Usd(2500), 2500, -0.01] { Adviser.settle.answer_next(answer) }
  expect refusal_of(small_policy, header + "Sofa,furniture,3000,4,3000,yes\n")
    == "the adviser's module failed: its estimate is negative"
}
