import system { FakeDisk, FakeEnv, FakeLog, FakeStdout }
import ./helpers { Spelling }
import ./model

const header = "item,category,cost_new,age_years,receipt,submitted\n"

const policy_file =
  `{"overall_limit": 4000, "deductible": 500, "deductible_applies": "after_limits",`
    + `"categories": [{"name": "Furniture", "wear_per_year": 10},`
    + `{"name": "Jewelry", "limit": 1500, "item_limit": 1000, "wear_per_year": 5}]}`

const rows = "Sofa,furniture,3000,4,,\nRing,jewelry,1600,2,,\nWatch,jewelry,900,2,,\n"

with Env = FakeEnv.new(),
  Fs, Disk = FakeDisk.new(),
  Log = FakeLog.new(),
  Stdout, Console = FakeStdout.new()

fn run_on(policy_text: Str, inventory_text: Str, command: Str = "policy.json lost.csv") -> u8 {
  Fs.files["policy.json"] = copy policy_text.bytes
  Fs.files["lost.csv"] = copy inventory_text.bytes
  Env.arguments = command.split(' ').map(word => Text(word))
  main()
}

fn printed() -> Text { Stdout.out.utf8_lossy() }

// The cells of each line of one of the report's tables.
fn lines_under(heading: Str) -> List<List<Text>> {
  report = model.with_bars(printed())
  rest = report.cut_text("\n{heading} | ").1 else return []
  rest.cut_text("\n\n").0.lines()[1..].map(line => line.split_text(" | ").map(cell => Text(cell)))
}

fn are_distinct(names: [Text]) -> Bool { Set.of(names).size == names.size }

test "no two rows or receipts in a list go by the same name" (written: model.Case) {
  drawn = written.mended()
  expect run_on(drawn.policy_file(), drawn.inventory_file(), "policy.json lost.csv{drawn.option()}")
    == 0
  expect lines_under("ITEMS").size == drawn.rows.size
  expect are_distinct(lines_under("ITEMS").map(cells => cells[0]))
  expect are_distinct(lines_under("RECEIPTS THAT WOULD ADD NOTHING NOW").map(cells => cells[0]))

  // Here, it's the last cell that says which of a row's receipts is in hand.
  expect are_distinct(lines_under("USEFUL RECEIPTS")
    .map(cells => { "{cells[0]} {cells[2] == "in hand"}" }))
}

test "an item's name can't take over the terminal" {
  expect run_on(policy_file, header + "\"So\u{1b}[2J\tfa\",furniture,3000,4,,\n") == 0
  expect printed().contains("So\u{fffd}[2J\u{fffd}fa")
}

test "a wrong command line exits with 2" {
  Env.arguments = ["policy.json"]
  expect main() == 2 and printed() == ""
}

test "a missing file is reported" {
  Env.arguments = ["policy.json", "lost.csv"]
  expect main() == 1
  expect Log.lines == ["fire-claim: policy.json: no such file or folder"]
}

const sample_policy: Str = embed "../sample/policy.json"

fn with_column(name: Str) -> Text { header.replace("\n", ",{name}\n") }

const sample_inventory: Str = embed "../sample/inventory.csv"

test "the amount paid is spelled like an amount in the files" (spelling: Spelling) {
  expect Amount.read(spelling.text())?.value.units == spelling.hundredths()
}

test "a wrong amount paid, or a second one, is a wrong command line" {
  command = each(
    "policy.json lost.csv --paid 1,200",
    "policy.json lost.csv --paid 1.200",
    "policy.json lost.csv --paid 1 200",
    "policy.json lost.csv --paid -5",
    "policy.json lost.csv --paid=-0.01",
    "policy.json lost.csv --paid $5",
    "policy.json lost.csv --paid 92233720368547758.08",
    "policy.json lost.csv --paid=",
    "policy.json lost.csv --paid",
    "--paid policy.json lost.csv",
    "--paid 100 policy.json lost.csv --paid 200",
    "policy.json lost.csv --paid 0 --paid 0",
  )

  expect run_on(policy_file, header + rows, command) == 2 and printed() == ""
  expect Log.lines[0].contains("paid")
}

test "rows with the same name have their lines, and a receipt in hand says so" {
  sheet = """
    item,category,cost_new,age_years,receipt,submitted,quantity,receipt_covers
    Lamp,Furniture,900,5,,,,

    Lamp,Furniture,900,1,,,,
    Rings,Jewelry,5000,1,9000,no,4,2
    Rings,Jewelry,300,1,290,yes,,
    lamp,Furniture,50,0,,,,

    """

  expect run_on(sample_policy, sheet) == 0
  expect printed() == """
    PAYMENT                         Now  After replacement
    Value of the belongings   21,312.00          21,944.00
    Over item limits         -15,600.00         -15,800.00
    Over category limits      -2,794.00          -2,794.00
    Over the overall limit         0.00               0.00
    Deductible                     0.00               0.00
    Expected payment           2,918.00           3,350.00

    The deductible of 500.00 is taken once, before the category limits.
    Amounts over the limits that follow count toward it, so less may show above.

    OLD SHORTCUTS                                  Now  After replacement
    Old estimate                              4,712.00           5,144.00
    Took a deductible in every category        +500.00            +500.00
    Gave each item the whole category limit  -2,794.00          -2,794.00
    Ignored where the deductible applies       +500.00            +500.00
    Expected payment                          2,918.00           3,350.00

    Each amount is the change from undoing that shortcut, after those above it.

    USEFUL RECEIPTS  Releases  Receipt
    Lamp, line 2       360.00  if bought for 900.00
    Lamp, line 4        72.00  if bought for 900.00

    Each amount is for that receipt alone.
    All the outstanding receipts together release 432.00.

    RECEIPTS THAT WOULD ADD NOTHING NOW  Why
    Rings (2 of 4), line 5, in hand      it's for no more than the worn value
    Rings (2 of 4), line 5               the item is at its limit
    lamp                                 no wear was held back

    CATEGORIES      Limit       Now   After replacement
    Furniture        none  1,418.00            1,850.00
    Electronics  3,000.00      0.00                0.00
    Jewelry      1,500.00  1,500.00*           1,500.00*
    Clothing         none      0.00                0.00

    ITEMS              Category    Cost new  Worn value       Now   After replacement
    Lamp, line 2       Furniture     900.00      540.00    540.00              900.00
    Lamp, line 4       Furniture     900.00      828.00    828.00              900.00
    Rings (4), line 5  Jewelry    20,000.00   19,600.00  4,000.00*           4,000.00*
    Rings, line 6      Jewelry       300.00      294.00    294.00              294.00
    lamp               Furniture      50.00       50.00     50.00               50.00

    * Cut to its limit. An item's amount is before its category's limit and the deductible.

    """
}

test "a no-break space around a name doesn't make it another name" {
  expect run_on(policy_file, header + "Lamp,furniture,900,5,,\nLamp\u{a0},furniture,900,1,,\n") == 0
  expect lines_under("ITEMS").map(cells => cells[0]) == ["Lamp, line 2", "Lamp\u{a0}, line 3"]
}

const readme: Str = embed "../README.md"
const sample_several: Str = embed "../sample/several.csv"
const sample_unclear: Str = embed "../sample/unclear.csv"

// The indented blocks under one of README.md's headings.
fn examples_under(heading: Str) -> List<Text> {
  section = readme.cut_text("### {heading}").1 else panic("it has that section")
  blocks = section.cut_text("\n##").0.split_text("\n\n").filter(block => block.starts_with("    "))
  blocks.map(block => block.lines().map(line => "{line.trim_start()}\n").join(""))
}

test "README.md's examples of what's been paid run as shown" {
  blocks = examples_under("What's already been paid")
  [command, shown] = blocks[each(0, 2)..].first_items(2) else panic("it shows two commands")
  Fs.files["sample/policy.json"] = copy sample_policy.bytes
  Fs.files["sample/inventory.csv"] = copy sample_inventory.bytes
  Env.arguments = command.trim_prefix("tmp/main").words().map(word => Text(word))
  expect main() == 0 and printed().contains(shown)
}

test "README.md's example of several things runs as shown" {
  [sheet, command, receipts, items] = examples_under("Several things on a row")
    else panic("it shows the file, the command and two tables")

  expect sheet == sample_several and command == "tmp/main sample/policy.json sample/several.csv\n"
  expect run_on(sample_policy, sheet) == 0
  expect printed().contains(receipts) and printed().contains(items)
}

test "README.md's example of what to check runs as shown" {
  [sheet, command, checks, wear] = examples_under("Please check")
    else panic("it shows the file, the command, its lines and one more")

  expect sheet == sample_unclear and command == "tmp/main sample/policy.json sample/unclear.csv\n"
  expect run_on(sample_policy, sheet) == 0 and printed().starts_with("{checks}\nPAYMENT")

  Stdout.out.clear()
  expect run_on(sample_policy.replace(": 8,", ": 0.08,"), sheet) == 0
  expect printed().starts_with(checks.replace("Line 2", "{wear}Line 2"))
}
