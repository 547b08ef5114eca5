// Reads an inventory from its CSV file, or says what's wrong with the file and on which line.
import csv
import unicode
import ./inventory { Age, IgnoredColumn, Inventory, Quantity, Receipt, Row, Share, Years }
import ./numbers
import ./policy { Policy, Usd }
import ./terms

const max_grouped_things = 1_000_000  // in all the rows of two or more

// The columns that every inventory has.
pub type Column = item | category | cost_new | age_years | receipt | submitted

pub data Mistake { line: Size, problem: Problem }

pub type Problem =
  | missing_column(Text)
  | open_quote
  | carriage_return
  | blank(Column)
  | not_a_number(Column)
  | negative(Column)
  | year_for_age
  | unknown_category(Text)
  | not_yes_or_no(Text)
  | submitted_without_amount
  | receipt_too_small
  | not_a_quantity
  | quantities_differ
  | too_many_things
  | covers_twice
  | covers_out_of_range
  | covers_without_receipt
  | total_too_large

Mistake is Shown {
  fn text(self) -> LogLine {
    problem: LogLine = match @problem {
      :missing_column(name) => "there's no column named {name}"
      :open_quote =>
        "a quote isn't closed on this line (remove a stray quote, or put the cell on one line)"
      :carriage_return =>
        "no cell can hold a carriage return, even in quotes (a line has to end in LF or CRLF)"
      :blank(column) => "{column} can't be blank"
      :not_a_number(column) => "{column} must be a plain number with at most two decimal places"
      :negative(column) => "{column} can't be negative"
      :year_for_age => "age_years must be below 1000, since it's an age and not a year"
      :unknown_category(name) => "the policy has no category named {name}"
      :not_yes_or_no(word) => "submitted must be yes, no or blank, and not {word}"
      :submitted_without_amount => "a submitted receipt needs its amount"
      :receipt_too_small => "a receipt must be at least a cent for each thing that it covers"
      :not_a_quantity => "a quantity must be a whole number from 1 to 9999, or blank"
      :quantities_differ => "the quantity columns don't agree"
      :too_many_things =>
        "rows with a quantity of two or more can't hold over 1,000,000 things in all"
      :covers_twice => "there's more than one column named receipt_covers"
      :covers_out_of_range =>
        "receipt_covers must be a whole number from 1 to the row's quantity, or blank"
      :covers_without_receipt => "receipt_covers must be blank if there's no receipt"
      :total_too_large => "the costs are too large to add up"
    }

    "line {@line}: {problem}"
  }
}

data Header {
  width: Size,
  positions: List<Size>,   // the place of each Column among the cells
  quantities: List<Size>,  // the places of any columns that count a row's things
  receipt_covers: Size?,
  others: List<OtherColumn>,
}

data OtherColumn { at: Size, name: Text, is_filled: Bool = false }

// One line of the file, below the header.
data Line { number: Size, cells: [Text], header: read Header }

fn Line.cell(self, column: Column) -> Str { @cells[@header.positions[Int(column)]].trim() }

fn Line.required(self, column: Column) -> Str {
  if @cell(column) == "" { fail Problem.blank(column) }
  @cell(column)
}

fn Line.decimal<D: Decimal>(self, column: Column) -> D {
  written = @required(column)
  if not numbers.is_plain(written) { fail Problem.not_a_number(column) }
  number = D.read(written) else fail Problem.not_a_number(column)
  if number.units < 0 { fail Problem.negative(column) }
  number
}

fn read_quantity(written: Str) -> Quantity? {
  Quantity.of(try unicode.trim(written).parse_digits(10))
}

fn Line.quantity(self) -> Quantity {
  var agreed: Quantity? = none
  for at in @header.quantities {
    if @cells[at].is_blank() { continue }
    quantity = read_quantity(@cells[at]) else fail Problem.not_a_quantity
    if agreed is some(earlier) and earlier != quantity { fail Problem.quantities_differ }
    agreed = quantity
  }

  agreed else 1
}

fn Line.is_submitted(self) -> Bool {
  match @cell(:submitted).lower_ascii() {
    "yes" => true
    "no" | "" => false
    else => fail Problem.not_yes_or_no(@cell(:submitted))
  }
}

fn Line.receipt(self, quantity: Quantity) -> Receipt? {
  // Spreadsheets put 0 for "not bought yet", so that means the same as a blank.
  spent = if @cell(:receipt) == "" { Usd(0) } else { @decimal<Usd>(:receipt) }
  is_submitted = @is_submitted()
  count = if @header.receipt_covers is some(at) { @cells[at][..] } else { "" }
  if spent == 0 {
    if is_submitted { fail Problem.submitted_without_amount }
    if not count.is_blank() { fail Problem.covers_without_receipt }
    return none
  }

  covers = if count.is_blank() {
    quantity
  } else {
    read_quantity(count) else fail Problem.covers_out_of_range
  }

  if covers > quantity { fail Problem.covers_out_of_range }
  if spent.units < covers { fail Problem.receipt_too_small }
  Receipt { spent, covers, is_submitted }
}

fn Line.to_row(self, policy: Policy) -> Row {
  quantity = @quantity()
  category = @required(:category)
  Row {
    line: @number,
    name: @required(:item),
    category: policy.find_category(category) else fail Problem.unknown_category(category),
    cost_new: @decimal<Usd>(:cost_new),
    age: Age.of(@decimal<Years>(:age_years)) else fail Problem.year_for_age,
    quantity,
    receipt: @receipt(quantity),
  }
}

// A row is one line. Each is read by itself, so that a stray quote, such as a ditto mark, can't
// make one cell of the rows below it.
fn split_cells(written: Str, line: Size) -> List<Text> {
  claim if succeeds {
    result.all(cell => cell.is_blank()) == is_empty_line(written)
  }

  if written.has('\r') { fail Mistake { line, problem: :carriage_return } }

  var reader = csv.reader_with_blank_lines(written, ',')
  _ = reader.next() catch e {
    if e.kind is :unclosed_quote { fail Mistake { line, problem: :open_quote } }
    fail csv.ParseError { line, kind: e.kind }
  }

  reader.row
}

fn read_header(cells: [Text], line: Size) -> Header {
  names = cells.map(name => name.trim().lower_ascii())
  positions: List<Size> = Column.all.map(column => {
    if names.count(name => name == column.name) > 1 {
      fail csv.ParseError { line, kind: :duplicate_column }
    }

    names.find(column.name) else fail Mistake { line, problem: :missing_column(column.name) }
  })

  // Missing one of these would give no error, so even no-break spaces are trimmed from its name.
  var quantities = List<Size>(), receipt_covers: Size? = none, others = List<OtherColumn>()
  for at, name in names {
    match unicode.trim(name) {
      "quantity" | "qty" | "qty." => quantities.push(at)
      "receipt_covers" if receipt_covers is none => receipt_covers = at
      "receipt_covers" => fail Mistake { line, problem: :covers_twice }
      else => if not positions.has(at) {
        others.push(OtherColumn { at, name: unicode.trim(cells[at]) })
      }
    }
  }

  Header { width: cells.size, positions, quantities, receipt_covers, others }
}

fn Header.note_filled(edit self, cells: [Text]) {
  for edit other in @others {
    if not cells[other.at].is_blank() { other.is_filled = true }
  }
}

fn Header.ignored(self) -> List<IgnoredColumn> {
  filled = @others.filter(other => other.is_filled)
  filled.map(other => IgnoredColumn { number: other.at + 1, name: other.name })
}

spec fn is_empty_line(written: Str) -> Bool {
  every cell in csv.cells_of(written, ',') {
    every n in utf8_chars(cell) { is_blank_char(n) }
  }
}

spec fn is_free(share: Share) -> Bool {
  match share {
    :not_bought => false
    :in_hand(spent) | :submitted(spent) => spent == 0
  }
}

fn plus_cost(total: Usd, row: Row) -> Usd? {
  total.checked_add(Usd.units(try row.cost_new.units.checked_mul(row.quantity)))
}

pub fn parse(text: Str, policy: Policy) -> Inventory {
  // There's a row for each line that isn't empty, apart from the header.
  claim if succeeds {
    result.rows.size + 1 == text.trim_end().lines().count(written => not is_empty_line(written))
  }

  // No two rows have the same line.
  claim if succeeds {
    every at in 1..result.rows.size { result.rows[at - 1].line < result.rows[at].line }
  }

  claim if succeeds {
    result.rows.sum(row => if row.quantity > 1 { row.quantity } else { 0 }) <= 1_000_000
  }

  claim if succeeds {
    result.rows.sum(row => row.cost_new.units * row.quantity) <= Int.max_value()
  }

  // No thing is taken to have been replaced for nothing.
  claim if succeeds {
    every row in result.rows {
      every at in 0..row.quantity { not is_free(terms.share_of(row, at)) }
    }
  }

  var found: Header? = none, rows = List<Row>(), total = Usd(0), grouped_things = 0
  for at, written in text.trim_end().lines() {  // The last line may end in a lone CR.
    invariant rows.size + Int(found is not none)
      == text.trim_end().lines()[..at].count(above => not is_empty_line(above))

    line = at + 1
    cells = split_cells(written, line)
    if cells.all(cell => cell.is_blank()) { continue }
    edit header = found else {
      found = read_header(cells, line)
      continue
    }

    if cells.size != header.width { fail csv.ParseError { line, kind: :wrong_cell_count } }
    header.note_filled(cells)
    row = Line { number: line, cells, header }.to_row(policy) catch problem {
      fail Mistake { line, problem }
    }

    if row.quantity > 1 { grouped_things += row.quantity }
    if grouped_things > max_grouped_things { fail Mistake { line, problem: :too_many_things } }

    // No later sum is more than this one, so none of them can overflow.
    total = plus_cost(total, row) else fail Mistake { line, problem: :total_too_large }
    rows.push(row)
  }

  header = found else fail Mistake { line: 1, problem: :missing_column("item") }
  Inventory { rows, ignored: header.ignored() }
}
