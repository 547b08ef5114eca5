import random
import system { FakeDisk, FakeEnv, FakeLog, FakeStdout }
import ./helpers { Spelling }
import ./model

const header = "item,category,cost_new,age_years,receipt,submitted\n"

const policy_file =
  `{"overall_limit": 4000, "deductible": 500, "deductible_applies": "after_limits",`
    + `"categories": [{"name": "Furniture", "wear_per_year": 10},`
    + `{"name": "Jewelry", "limit": 1500, "item_limit": 1000, "wear_per_year": 5}]}`

const rows = "Sofa,furniture,3000,4,,\nRing,jewelry,1600,2,,\nWatch,jewelry,900,2,,\n"

with Env = FakeEnv.new(),
  Fs, Disk = FakeDisk.new(),
  Log = FakeLog.new(),
  Stdout, Console = FakeStdout.new()

fn run_on(policy_text: Str, inventory_text: Str, command: Str = "policy.json lost.csv") -> u8 {
  Fs.files["policy.json"] = copy policy_text.bytes
  Fs.files["lost.csv"] = copy inventory_text.bytes
  Env.arguments = command.split(' ').map(word => Text(word))
  main()
}

fn printed() -> Text { Stdout.out.utf8_lossy() }

// The cells of each line of one of the report's tables.
fn lines_under(heading: Str) -> List<List<Text>> {
  report = model.with_bars(printed())
  rest = report.cut_text("\n{heading} | ").1 else return []
  rest.cut_text("\n\n").0.lines()[1..].map(line => line.split_text(" | ").map(cell => Text(cell)))
}

fn are_distinct(names: [Text]) -> Bool { Set.of(names).size == names.size }

test "no two rows or receipts in a list go by the same name" (written: model.Case) {
  drawn = written.mended()
  expect run_on(drawn.policy_file(), drawn.inventory_file(), "policy.json lost.csv{drawn.option()}")
    == 0
  expect lines_under("ITEMS").size == drawn.rows.size
  expect are_distinct(lines_under("ITEMS").map(cells => cells[0]))
  expect are_distinct(lines_under("RECEIPTS THAT WOULD ADD NOTHING NOW").map(cells => cells[0]))

  // Here, it's the last cell that says which of a row's receipts is in hand.
  expect are_distinct(lines_under("USEFUL RECEIPTS")
    .map(cells => { "{cells[0]} {cells[2] == "in hand"}" }))
}

test "an item's name can't take over the terminal" {
  expect run_on(policy_file, header + "\"So\u{1b}[2J\tfa\",furniture,3000,4,,\n") == 0
  expect printed().contains("So\u{fffd}[2J\u{fffd}fa")
}

test "a wrong command line exits with 2" {
  Env.arguments = ["policy.json"]
  expect main() == 2 and printed() == ""
}

test "a missing file is reported" {
  Env.arguments = ["policy.json", "lost.csv"]
  expect main() == 1
  expect Log.lines == ["fire-claim: policy.json: no such file or folder"]
}

const sample_policy: Str = embed "../sample/policy.json"

fn with_column(name: Str) -> Text { header.replace("\n", ",{name}\n") }

const sample_inventory: Str = embed "../sample/inventory.csv"

test "the amount paid is spelled like an amount in the files" (spelling: Spelling) {
  expect Amount.read(spelling.text())?.value.units == spelling.hundredths()
}

test "a wrong amount paid, or a second one, is a wrong command line" {
  command = each(
    "policy.json lost.csv --paid 1,200",
    "policy.json lost.csv --paid 1.200",
    "policy.json lost.csv --paid 1 200",
    "policy.json lost.csv --paid -5",
    "policy.json lost.csv --paid=-0.01",
    "policy.json lost.csv --paid $5",
    "policy.json lost.csv --paid 92233720368547758.08",
    "policy.json lost.csv --paid=",
    "policy.json lost.csv --paid",
    "--paid policy.json lost.csv",
    "--paid 100 policy.json lost.csv --paid 200",
    "policy.json lost.csv --paid 0 --paid 0",
  )

  expect run_on(policy_file, header + rows, command) == 2 and printed() == ""
  expect Log.lines[0].contains("paid")
}

test "a column that's ignored is named, unless its cells are all blank" {
  sheet = with_column("Quantity lost,note,, Room ")
    + "Chairs,Furniture,200,2,,,6, ,,\nSofa,Furniture,1800,5,,,1,,grey,den\n"

  expect run_on(sample_policy, sheet) == 0
  expect printed() == """
    PLEASE CHECK
    Column 7, "Quantity lost", was ignored.
    Column 9 was ignored.
    Column 10, "Room", was ignored.

    PAYMENT                       Now  After replacement
    Value of the belongings  1,248.00           2,000.00
    Over item limits             0.00               0.00
    Over category limits         0.00               0.00
    Over the overall limit       0.00               0.00
    Deductible                -500.00            -500.00
    Expected payment           748.00           1,500.00

    The deductible of 500.00 is taken once, before the category limits.
    Amounts over the limits that follow count toward it, so less may show above.

    OLD SHORTCUTS                                   Now  After replacement
    Old estimate                               1,080.00           1,800.00
    Took the deductible from first items only   -332.00            -300.00
    Expected payment                             748.00           1,500.00

    Each amount is the change from undoing that shortcut, after those above it.

    USEFUL RECEIPTS  Releases  Receipt
    Sofa               720.00  if bought for 1,800.00
    Chairs              32.00  if bought for 200.00

    Each amount is for that receipt alone.
    All the outstanding receipts together release 752.00.

    CATEGORIES      Limit       Now   After replacement
    Furniture        none  1,248.00            2,000.00
    Electronics  3,000.00      0.00                0.00
    Jewelry      1,500.00      0.00                0.00
    Clothing         none      0.00                0.00

    ITEMS   Category   Cost new  Worn value       Now   After replacement
    Chairs  Furniture    200.00      168.00    168.00              200.00
    Sofa    Furniture  1,800.00    1,080.00  1,080.00            1,800.00

    * Cut to its limit. An item's amount is before its category's limit and the deductible.

    """
}

const headings = [
  "",
  "note",
  "Quantity",
  "qty.",
  "Qty:",
  "quantity lost",
  "\u{feff}qty",
  "receipt_covers",
  "receipt covers",
  "receipts",
  "item\u{a0}",
  "cost",
]

test "nonsense in any cell is refused or shown, or else its column is named" (seed: u8) {
  var rng = random.new(seed)
  var columns = List<List<Text>>()
  for at, name in header.trim().split(',').list() {
    cell = ["Desk", "furniture", "300", "1", "280", "no"][at]
    columns.push([name, cell, cell])
  }

  var unused = copy headings[..]
  rng.shuffle(edit unused)
  for name in unused[..3] { columns.push([name, "", ""]) }
  rng.shuffle(edit columns)

  row = 1 + rng.below(2)
  at = rng.below(columns.size)
  columns[at][row] = "??"
  sheet = List.filled_by(3, line => columns.map(cells => cells[line]).join(",")).join("\n")
  if run_on(policy_file, "\n{sheet}") == 1 {
    expect Log.lines[0].starts_with("fire-claim: lost.csv: line {row + 2}: ")
  } else if columns[at][0] == "item" {
    expect printed().contains("\n??  ")
  } else {
    expect printed().lines().any(line => {
      line == "Column {at + 1} was ignored." or line.starts_with("Column {at + 1}, ")
    })
  }
}

test "wear that looks like a fraction is pointed out, and its figures stay" {
  fractions = sample_policy.replace(`8, "max_wear": 70`, `0.08, "max_wear": 0.7`)
  expect run_on(fractions, header + "Sofa,Furniture,1800,5,,\n") == 0
  expect printed().starts_with("""
    PLEASE CHECK
    Furniture: wear_per_year is read as 0.08%, not as 8%.
    Furniture: max_wear is read as 0.70%, not as 70%.

    PAYMENT
    """)

  expect printed().contains("Expected payment         1,292.80           1,300.00\n")
}

test "any whole percentage is pointed out if it's written as a fraction, and 1.01 isn't" {
  meant = each(0..=101)
  written = "{meant / 100}.{(meant % 100).zero_pad(2)}"
  (field, fields) =
    each(("wear_per_year", `"wear_per_year": #`), ("max_wear", `"wear_per_year": 5, "max_wear": #`))

  // No row is in this category, and its name isn't safe to show.
  changed = policy_file.replace(`"wear_per_year": 5`, fields.replace("#", written))
  expect run_on(changed.replace("Jewelry", `Art\u001b[2J\n`), header) == 0
  line = "Art\u{fffd}[2J\u{fffd}: {field} is read as {written}%, not as {meant}%."
  checks = if meant is 0 | 101 { "" } else { "PLEASE CHECK\n{line}\n\n" }
  expect printed().starts_with("{checks}PAYMENT")
}

test "rows with the same name have their lines, and a receipt in hand says so" {
  sheet = """
    item,category,cost_new,age_years,receipt,submitted,quantity,receipt_covers
    Lamp,Furniture,900,5,,,,

    Lamp,Furniture,900,1,,,,
    Rings,Jewelry,5000,1,9000,no,4,2
    Rings,Jewelry,300,1,290,yes,,
    lamp,Furniture,50,0,,,,

    """

  expect run_on(sample_policy, sheet) == 0
  expect printed() == """
    PAYMENT                         Now  After replacement
    Value of the belongings   21,312.00          21,944.00
    Over item limits         -15,600.00         -15,800.00
    Over category limits      -2,794.00          -2,794.00
    Over the overall limit         0.00               0.00
    Deductible                     0.00               0.00
    Expected payment           2,918.00           3,350.00

    The deductible of 500.00 is taken once, before the category limits.
    Amounts over the limits that follow count toward it, so less may show above.

    OLD SHORTCUTS                                  Now  After replacement
    Old estimate                              4,712.00           5,144.00
    Took a deductible in every category        +500.00            +500.00
    Gave each item the whole category limit  -2,794.00          -2,794.00
    Ignored where the deductible applies       +500.00            +500.00
    Expected payment                          2,918.00           3,350.00

    Each amount is the change from undoing that shortcut, after those above it.

    USEFUL RECEIPTS  Releases  Receipt
    Lamp, line 2       360.00  if bought for 900.00
    Lamp, line 4        72.00  if bought for 900.00

    Each amount is for that receipt alone.
    All the outstanding receipts together release 432.00.

    RECEIPTS THAT WOULD ADD NOTHING NOW  Why
    Rings (2 of 4), line 5, in hand      it's for no more than the worn value
    Rings (2 of 4), line 5               the item is at its limit
    lamp                                 no wear was held back

    CATEGORIES      Limit       Now   After replacement
    Furniture        none  1,418.00            1,850.00
    Electronics  3,000.00      0.00                0.00
    Jewelry      1,500.00  1,500.00*           1,500.00*
    Clothing         none      0.00                0.00

    ITEMS              Category    Cost new  Worn value       Now   After replacement
    Lamp, line 2       Furniture     900.00      540.00    540.00              900.00
    Lamp, line 4       Furniture     900.00      828.00    828.00              900.00
    Rings (4), line 5  Jewelry    20,000.00   19,600.00  4,000.00*           4,000.00*
    Rings, line 6      Jewelry       300.00      294.00    294.00              294.00
    lamp               Furniture      50.00       50.00     50.00               50.00

    * Cut to its limit. An item's amount is before its category's limit and the deductible.

    """
}

test "a no-break space around a name doesn't make it another name" {
  expect run_on(policy_file, header + "Lamp,furniture,900,5,,\nLamp\u{a0},furniture,900,1,,\n") == 0
  expect lines_under("ITEMS").map(cells => cells[0]) == ["Lamp, line 2", "Lamp\u{a0}, line 3"]
}

test "a receipt that's nearer to one thing's cost is pointed out, but not one that's halfway" {
  sheet = """
    item,category,cost_new,age_years,receipt,submitted,quantity,receipt_covers
    Chairs,Furniture,200,2,699.99,yes,6,
    Stools,Furniture,200,2,700,yes,6,
    Shelves,Furniture,100,5,149.99,no,5,2
    Benches,Furniture,300,5,100,no,4,1
    Hooks,Furniture,2,1,0.06,yes,6,

    """

  expect run_on(sample_policy, sheet) == 0
  expect printed() == """
    PLEASE CHECK
    Line 2: the receipt of 699.99 is read as the total for 6 things, which cost 1,200.00 new.
    Line 4: the receipt of 149.99 is read as the total for 2 things, which cost 200.00 new.
    Line 6: the receipt of 0.06 is read as the total for 6 things, which cost 12.00 new.

    PAYMENT                       Now  After replacement
    Value of the belongings  3,047.04           3,557.03
    Over item limits             0.00               0.00
    Over category limits         0.00               0.00
    Over the overall limit       0.00               0.00
    Deductible                -500.00            -500.00
    Expected payment         2,547.04           3,057.03

    The deductible of 500.00 is taken once, before the category limits.
    Amounts over the limits that follow count toward it, so less may show above.

    OLD SHORTCUTS                                   Now  After replacement
    Old estimate                               2,879.04           3,389.03
    Took the deductible from first items only   -332.00            -332.00
    Expected payment                           2,547.04           3,057.03

    Each amount is the change from undoing that shortcut, after those above it.

    USEFUL RECEIPTS   Releases  Receipt
    Benches (3 of 4)    360.00  if bought for 900.00
    Shelves (3 of 5)    120.00  if bought for 300.00
    Shelves (2 of 5)     29.99  in hand

    Each amount is for that receipt alone.
    All the outstanding receipts together release 509.99.

    RECEIPTS THAT WOULD ADD NOTHING NOW  Why
    Benches (1 of 4), in hand            it's for no more than the worn value

    CATEGORIES      Limit       Now   After replacement
    Furniture        none  3,047.04            3,557.03
    Electronics  3,000.00      0.00                0.00
    Jewelry      1,500.00      0.00                0.00
    Clothing         none      0.00                0.00

    ITEMS        Category   Cost new  Worn value       Now   After replacement
    Chairs (6)   Furniture  1,200.00    1,008.00  1,008.00            1,008.00
    Stools (6)   Furniture  1,200.00    1,008.00  1,008.00            1,008.00
    Shelves (5)  Furniture    500.00      300.00    300.00              449.99
    Benches (4)  Furniture  1,200.00      720.00    720.00            1,080.00
    Hooks (6)    Furniture     12.00       11.04     11.04               11.04

    * Cut to its limit. An item's amount is before its category's limit and the deductible.

    """
}

test "a misspelled receipt_covers is pointed out, and so is the receipt that it spoils" {
  sheet = """
    item,category,cost_new,age_years,receipt,submitted,quantity,receipt covers
    Chairs,Furniture,200,2,380,no,6,2

    """

  expect run_on(sample_policy, sheet) == 0
  expect printed() == """
    PLEASE CHECK
    Column 8, "receipt covers", was ignored.
    Line 2: the receipt of 380.00 is read as the total for 6 things, which cost 1,200.00 new.

    PAYMENT                       Now  After replacement
    Value of the belongings  1,008.00           1,008.00
    Over item limits             0.00               0.00
    Over category limits         0.00               0.00
    Over the overall limit       0.00               0.00
    Deductible                -500.00            -500.00
    Expected payment           508.00             508.00

    The deductible of 500.00 is taken once, before the category limits.
    Amounts over the limits that follow count toward it, so less may show above.

    OLD SHORTCUTS                                  Now  After replacement
    Old estimate                                840.00             840.00
    Took the deductible from first items only  -332.00            -332.00
    Expected payment                            508.00             508.00

    Each amount is the change from undoing that shortcut, after those above it.

    No receipt would raise the payment by itself.

    RECEIPTS THAT WOULD ADD NOTHING NOW  Why
    Chairs (6), in hand                  it's for no more than the worn value

    CATEGORIES      Limit       Now   After replacement
    Furniture        none  1,008.00            1,008.00
    Electronics  3,000.00      0.00                0.00
    Jewelry      1,500.00      0.00                0.00
    Clothing         none      0.00                0.00

    ITEMS       Category   Cost new  Worn value       Now   After replacement
    Chairs (6)  Furniture  1,200.00    1,008.00  1,008.00            1,008.00

    * Cut to its limit. An item's amount is before its category's limit and the deductible.

    """
}

const fractions_policy =
  `{"overall_limit": 20000, "deductible": 500, "deductible_applies": "before_category_limits",`
    + `"categories": [{"name": "Furniture", "wear_per_year": 0.08, "max_wear": 0.7},`
    + `{"name": "Jewelry", "wear_per_year": 1.01, "max_wear": 1},`
    + `{"name": "Art", "wear_per_year": 0, "max_wear": 0}]}`

test "the columns to check come first, then the rates, and then the receipts" {
  sheet = """
    item,category,cost_new,age_years,receipt,submitted,room,qty
    Sofa,Furniture,1800,5,,,den,
    Chairs,Furniture,200,2,200,yes,,6

    """

  expect run_on(fractions_policy, sheet, "policy.json lost.csv --paid 1000") == 0
  expect printed() == """
    PLEASE CHECK
    Column 7, "room", was ignored.
    Furniture: wear_per_year is read as 0.08%, not as 8%.
    Furniture: max_wear is read as 0.70%, not as 70%.
    Jewelry: max_wear is read as 1.00%, not as 100%.
    Line 3: the receipt of 200.00 is read as the total for 6 things, which cost 1,200.00 new.

    PAYMENT                        Now  After replacement
    Value of the belongings   2,990.88           2,998.08
    Over item limits              0.00               0.00
    Over category limits          0.00               0.00
    Over the overall limit        0.00               0.00
    Deductible                 -500.00            -500.00
    Total for the claim       2,490.88           2,498.08
    Already paid             -1,000.00          -1,000.00
    Expected payment          1,490.88           1,498.08

    The deductible of 500.00 is taken once, before the category limits.
    Amounts over the limits that follow count toward it, so less may show above.

    The old estimate was the same as the total. No shortcut changed it.

    USEFUL RECEIPTS  Releases  Receipt
    Sofa                 7.20  if bought for 1,800.00

    Each amount is for that receipt alone.
    All the outstanding receipts together release 7.20.

    CATEGORIES  Limit       Now   After replacement
    Furniture    none  2,990.88            2,998.08
    Jewelry      none      0.00                0.00
    Art          none      0.00                0.00

    ITEMS       Category   Cost new  Worn value       Now   After replacement
    Sofa        Furniture  1,800.00    1,792.80  1,792.80            1,800.00
    Chairs (6)  Furniture  1,200.00    1,198.08  1,198.08            1,198.08

    * Cut to its limit. An item's amount is before its category's limit and the deductible.

    """
}

type Price = Int where 0 <= it <= 1_000_000_000_000_000_000  // in cents, so that nine can add up

test "a receipt is pointed out from one thing's price to just short of halfway" (extra: Price) {
  for covered in 2..=5 {
    cost = policy.Usd.units(10 + extra / 2 * 2)
    halfway = policy.Usd.units(cost.units / 2 * (covered + 1))
    most = policy.Usd.units(Int.max_value())
    receipts = [cost, halfway - 0.01, halfway, cost * covered, most]
    for at, spent in receipts {
      Stdout.out.clear()
      row = "Chairs,furniture,{cost},2,{spent},{["no", "yes"][covered % 2]},9,{covered}\n"
      expect run_on(policy_file, with_column("qty,receipt_covers") + row) == 0
      expect printed().starts_with(if at < 2 { "PLEASE CHECK\nLine 2: " } else { "PAYMENT" })
    }
  }
}

const readme: Str = embed "../README.md"
const sample_several: Str = embed "../sample/several.csv"
const sample_unclear: Str = embed "../sample/unclear.csv"

// The indented blocks under one of README.md's headings.
fn examples_under(heading: Str) -> List<Text> {
  section = readme.cut_text("### {heading}").1 else panic("it has that section")
  blocks = section.cut_text("\n##").0.split_text("\n\n").filter(block => block.starts_with("    "))
  blocks.map(block => block.lines().map(line => "{line.trim_start()}\n").join(""))
}

test "README.md's examples of what's been paid run as shown" {
  blocks = examples_under("What's already been paid")
  [command, shown] = blocks[each(0, 2)..].first_items(2) else panic("it shows two commands")
  Fs.files["sample/policy.json"] = copy sample_policy.bytes
  Fs.files["sample/inventory.csv"] = copy sample_inventory.bytes
  Env.arguments = command.trim_prefix("tmp/main").words().map(word => Text(word))
  expect main() == 0 and printed().contains(shown)
}

test "README.md's example of several things runs as shown" {
  [sheet, command, receipts, items] = examples_under("Several things on a row")
    else panic("it shows the file, the command and two tables")

  expect sheet == sample_several and command == "tmp/main sample/policy.json sample/several.csv\n"
  expect run_on(sample_policy, sheet) == 0
  expect printed().contains(receipts) and printed().contains(items)
}

test "README.md's example of what to check runs as shown" {
  [sheet, command, checks, wear] = examples_under("Please check")
    else panic("it shows the file, the command, its lines and one more")

  expect sheet == sample_unclear and command == "tmp/main sample/policy.json sample/unclear.csv\n"
  expect run_on(sample_policy, sheet) == 0 and printed().starts_with("{checks}\nPAYMENT")

  Stdout.out.clear()
  expect run_on(sample_policy.replace(": 8,", ": 0.08,"), sheet) == 0
  expect printed().starts_with(checks.replace("Line 2", "{wear}Line 2"))
}
