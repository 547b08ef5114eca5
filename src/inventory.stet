// The family's list of lost belongings, and the CSV file that gives it.
import csv
import ./policy { Money, Policy, Usd }

pub type Years = Decimal(2)
pub type Age = Years where it >= 0, "can't be negative"

// The receipt for an item's replacement, with what was spent on it.
pub type Receipt = not_bought | in_hand(Money) | submitted(Money)

pub data Item {
  name: Text,
  category: Size,  // a position in the policy's list
  cost_new: Money,
  age: Age,
  receipt: Receipt,
}

type Name = Text where not it.is_empty(), "can't be blank"

data Row {
  item: Name,
  category: Name,
  cost_new: Money,
  age_years: Age,
  receipt: Money?,
  submitted: Text,
}

Row is csv.Csv

pub data Mistake { line: Size, problem: Problem }

pub type Problem =
  | missing_column(Text)
  | unknown_category(Text)
  | not_yes_or_no(Text)
  | submitted_without_amount
  | total_too_large

Mistake is Shown {
  fn text(self) -> LogLine {
    problem: LogLine = match @problem {
      :missing_column(name) => "there's no column named {name}"
      :unknown_category(name) => "the policy has no category named {name}"
      :not_yes_or_no(word) => "submitted must be yes, no or blank, and not {word}"
      :submitted_without_amount => "a submitted receipt needs its amount"
      :total_too_large => "the costs are too large to add up"
    }

    "line {@line}: {problem}"
  }
}

fn Row.to_item(self, policy: Policy) -> Item {
  category = policy.find_category(@category) else fail Problem.unknown_category(@category)
  receipt: Receipt = match @submitted.lower_ascii() {
    "yes" => :submitted(@receipt else fail Problem.submitted_without_amount)
    "no" | "" => if @receipt is some(spent) { :in_hand(spent) } else { :not_bought }
    else => fail Problem.not_yes_or_no(@submitted)
  }

  Item { name: @item, category, cost_new: @cost_new, age: @age_years, receipt }
}

const filler = ascii_set(", \t\r")

// The reader skips an empty line, but would refuse one with a stray space or comma for having the
// wrong number of cells. So those are emptied, which keeps the numbers of the lines after them.
fn without_filler_lines(text: Str) -> Text {
  var kept = "", is_in_quotes = false
  for line in text.split('\n') {
    if is_in_quotes or not line.trim_chars(filler).is_empty() { kept.add(line) }
    kept.push('\n')
    if line.count("\"") % 2 == 1 { is_in_quotes = not is_in_quotes }
  }

  kept
}

pub fn parse(text: Str, policy: Policy) -> List<Item> {
  lines = without_filler_lines(text)
  var reader = csv.named_reader(lines, ',')
  reader.rename_columns(name => name.trim().lower_ascii())
  for column in csv.column_names<Row>() {
    if not reader.names.has(column) { fail Mistake { line: 1, problem: :missing_column(column) } }
  }

  var items = List<Item>(), total = Usd(0)
  while reader.next() {
    if reader.row.all(cell => cell.is_blank()) { continue }
    line = reader.line
    row = reader.decode<Row>(csv.RecordOptions { trim_cells: true })
    items.push(row.to_item(policy) catch problem { fail Mistake { line, problem } })

    // No later sum is more than this one, so none of them can overflow.
    total = total.checked_add(row.cost_new) else fail Mistake { line, problem: :total_too_large }
  }

  items
}
