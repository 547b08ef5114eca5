// README.md's examples have to run as shown.
import ./runs { report_on, run_in_project, sample_policy }

const readme: Str = embed "../../README.md"
const sample_several: Str = embed "../../sample/several.csv"
const sample_unclear: Str = embed "../../sample/unclear.csv"

// The indented blocks under one of README.md's headings.
fn examples_under(heading: Str) -> List<Text> {
  section = readme.cut_text("# {heading}\n").1 else panic("it has that section")
  blocks = section.cut_text("\n##").0.split_text("\n\n").filter(block => block.starts_with("    "))
  blocks.map(block => block.lines().map(line => "{line.trim_start()}\n").join(""))
}

fn report_from(command: Str) -> Text {
  expect command.starts_with("tmp/main ")
  run_in_project(command.trim_prefix("tmp/main ")).report()
}

test "README.md's first example runs as shown, and begins with the payment" {
  blocks = examples_under("A first run")
  [commands, payment, _, _, _] = blocks else panic("it shows the commands and four parts")
  expect commands.starts_with("stet build\n") and payment.contains("Expected payment")

  report = report_from(commands.trim_prefix("stet build\n"))
  expect report.starts_with(payment)
  for shown in blocks[2..] { expect report.contains(shown) }
}

test "README.md's examples of what's been paid run as shown" {
  blocks = examples_under("What's already been paid")
  [command, shown] = blocks[each(0, 2)..].first_items(2) else panic("it shows two commands")
  expect report_from(command).contains(shown)
}

test "README.md's example of several things runs as shown" {
  [sheet, command, receipts, items] = examples_under("Several things on a row")
    else panic("it shows the file, the command and two tables")

  expect sheet == sample_several and command == "tmp/main sample/policy.json sample/several.csv\n"
  report = report_from(command)
  expect report.contains(receipts) and report.contains(items)
}

test "README.md's example of what to check runs as shown" {
  [sheet, command, checks, wear] = examples_under("Please check")
    else panic("it shows the file, the command, its lines and one more")

  expect sheet == sample_unclear and command == "tmp/main sample/policy.json sample/unclear.csv\n"
  expect report_from(command).starts_with("{checks}\nPAYMENT")
  expect report_on(sample_policy.replace(": 8,", ": 0.08,"), sheet)
    .starts_with(checks.replace("Line 2", "{wear}Line 2"))
}
