// The family's list of lost belongings, and the CSV file that gives it.
import csv
import ./numbers
import ./policy { Money, Policy, Usd }

pub type Years = Decimal(2)
pub type Age = Years where it >= 0, "can't be negative"

// The receipt for an item's replacement, with what was spent on it.
pub type Receipt = not_bought | in_hand(Money) | submitted(Money)

pub data Item {
  name: Text,
  category: Size,  // a position in the policy's list
  cost_new: Money,
  age: Age,
  receipt: Receipt,
}

pub type Column = item | category | cost_new | age_years | receipt | submitted

pub data Mistake { line: Size, problem: Problem }

pub type Problem =
  | missing_column(Text)
  | joined_rows
  | blank(Column)
  | not_a_number(Column)
  | negative(Column)
  | unknown_category(Text)
  | not_yes_or_no(Text)
  | submitted_without_amount
  | total_too_large

Mistake is Shown {
  fn text(self) -> LogLine {
    problem: LogLine = match @problem {
      :missing_column(name) => "there's no column named {name}"
      :joined_rows =>
        "a quote joins this row to a later one (remove a stray quote, or put the cell on one line)"
      :blank(column) => "{column} can't be blank"
      :not_a_number(column) => "{column} must be a plain number with at most two decimal places"
      :negative(column) => "{column} can't be negative"
      :unknown_category(name) => "the policy has no category named {name}"
      :not_yes_or_no(word) => "submitted must be yes, no or blank, and not {word}"
      :submitted_without_amount => "a submitted receipt needs its amount"
      :total_too_large => "the costs are too large to add up"
    }

    "line {@line}: {problem}"
  }
}

// `positions` has the place of each Column among the cells.
data Row { cells: [Text], positions: [Size] }

fn Row.cell(self, column: Column) -> Str { @cells[@positions[Int(column)]].trim() }

fn Row.required(self, column: Column) -> Str {
  if @cell(column) == "" { fail Problem.blank(column) }
  @cell(column)
}

fn Row.number<D: Decimal>(self, column: Column) -> D {
  written = @required(column)
  if not numbers.is_plain(written) { fail Problem.not_a_number(column) }
  number = D.read(written) else fail Problem.not_a_number(column)
  if number.units < 0 { fail Problem.negative(column) }
  number
}

fn Row.receipt(self) -> Receipt {
  spent: Money? = if @cell(:receipt) == "" { none } else { @number<Usd>(:receipt) }
  match @cell(:submitted).lower_ascii() {
    "yes" => :submitted(spent else fail Problem.submitted_without_amount)
    "no" | "" => if spent is some(amount) { :in_hand(amount) } else { :not_bought }
    else => fail Problem.not_yes_or_no(@cell(:submitted))
  }
}

fn Row.to_item(self, policy: Policy) -> Item {
  category = @required(:category)
  Item {
    name: @required(:item),
    category: policy.find_category(category) else fail Problem.unknown_category(category),
    cost_new: @number<Usd>(:cost_new),
    age: @number<Years>(:age_years),
    receipt: @receipt(),
  }
}

// Two stray quotes, such as ditto marks, make one cell of all the rows between them. A cell may
// really have line breaks, but then it's rare for two of its row's lines to have a row's commas.
fn has_joined_rows(cells: [Text]) -> Bool {
  cells.join(",").lines().count(line => line.count(",") >= cells.size - 1) > 1
}

// Moves to the next row that isn't empty, and returns whether there is one.
fn next_row(edit reader: csv.Reader) -> Bool {
  while reader.next() {
    if reader.row.all(cell => cell.is_blank()) { continue }
    if has_joined_rows(reader.row) { fail Mistake { line: reader.line, problem: :joined_rows } }
    return true
  }

  false
}

fn find_columns(header: [Text], line: Size) -> List<Size> {
  names = header.map(name => name.trim().lower_ascii())
  Column.all.map(column => {
    if names.count(name => name == column.name) > 1 {
      fail csv.ParseError { line, kind: :duplicate_column }
    }

    names.find(column.name) else fail Mistake { line, problem: :missing_column(column.name) }
  })
}

// csv.named_reader won't do here, since it would take an empty row for the header, and refuse a
// short empty row or two unused columns with the same name.
pub fn parse(text: Str, policy: Policy) -> List<Item> {
  var reader = csv.reader(text.trim_end(), ',')  // A last, empty row may end in a lone CR.
  if not next_row(edit reader) { fail Mistake { line: 1, problem: :missing_column("item") } }
  width = reader.row.size
  positions = find_columns(reader.row, reader.line)

  var items = List<Item>(), total = Usd(0)
  while next_row(edit reader) {
    line = reader.line
    if reader.row.size != width { fail csv.ParseError { line, kind: :wrong_cell_count } }
    row = Row { cells: reader.row, positions }
    item = row.to_item(policy) catch problem { fail Mistake { line, problem } }

    // No later sum is more than this one, so none of them can overflow.
    total = total.checked_add(item.cost_new) else fail Mistake { line, problem: :total_too_large }
    items.push(item)
  }

  items
}
