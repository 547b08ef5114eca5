// Reads an inventory from its CSV file, or says what's wrong with the file and on which line.
import csv
import unicode
import ./inventory { Age, IgnoredColumn, Inventory, Quantity, Receipt, Row, Share, Years }
import ./numbers
import ./policy { Policy, Usd }
import ./terms

const max_grouped_things = 1_000_000  // in all the rows of two or more

// The columns that every inventory has.
pub type Column = item | category | cost_new | age_years | receipt | submitted

pub data Mistake { line: Size, problem: Problem }

pub type Problem =
  | missing_column(Text)
  | open_quote
  | carriage_return
  | blank(Column)
  | not_a_number(Column)
  | negative(Column)
  | year_for_age
  | unknown_category(Text)
  | not_yes_or_no(Text)
  | submitted_without_amount
  | receipt_too_small
  | not_a_quantity
  | quantities_differ
  | too_many_things
  | covers_twice
  | covers_out_of_range
  | covers_without_receipt
  | costs_too_large

Mistake is Shown {
  fn text(self) -> LogLine {
    problem: LogLine = match @problem {
      :missing_column(name) => "there's no column named {name}"
      :open_quote =>
        "a quote isn't closed on this line (remove a stray quote, or put the cell on one line)"
      :carriage_return =>
        "no cell can hold a carriage return, even in quotes (a line has to end in LF or CRLF)"
      :blank(column) => "{column} can't be blank"
      :not_a_number(column) => "{column} must be a plain number with at most two decimal places"
      :negative(column) => "{column} can't be negative"
      :year_for_age => "age_years must be below 1000, since it's an age and not a year"
      :unknown_category(name) => "the policy has no category named {name}"
      :not_yes_or_no(word) => "submitted must be yes, no or blank, and not {word}"
      :submitted_without_amount => "a submitted receipt needs its amount"
      :receipt_too_small => "a receipt must be at least a cent for each thing that it covers"
      :not_a_quantity => "a quantity must be a whole number from 1 to 9999, or blank"
      :quantities_differ => "the quantity columns don't agree"
      :too_many_things =>
        "rows with a quantity of two or more can't hold over 1,000,000 things in all"
      :covers_twice => "there's more than one column named receipt_covers"
      :covers_out_of_range =>
        "receipt_covers must be a whole number from 1 to the row's quantity, or blank"
      :covers_without_receipt => "receipt_covers must be blank if there's no receipt"
      :costs_too_large => "the costs are too large to add up"
    }

    "line {@line}: {problem}"
  }
}

// What a cell of the header says that its column holds.
type Heading = required(Column) | quantity | receipt_covers | other

fn read_heading(cell: Str) -> Heading {
  name = cell.trim().lower_ascii()
  if Column.from_name(name) is some(column) { return :required(column) }

  // A file that lacks a required column is refused, but one of these would just be ignored. So they
  // are also recognized with no-break spaces around them, which `trim` leaves.
  match unicode.trim(name) {
    "quantity" | "qty" | "qty." => :quantity
    "receipt_covers" => :receipt_covers
    else => :other
  }
}

// Where each column is among a line's cells.
data Header {
  line: Size,
  width: Size,
  required: List<Size>,    // one for each Column
  quantities: List<Size>,  // any number of columns may count a row's things
  receipt_covers: Size?,
  ignored: List<IgnoredColumn>,
}

fn positions_of(wanted: Heading, headings: [Heading]) -> List<Size> {
  var positions = List<Size>()
  for position, heading in headings {
    if heading == wanted { positions.push(position) }
  }

  positions
}

fn read_header(cells: [Text], line: Size) -> Header {
  headings = cells.map(cell => read_heading(cell))
  required: List<Size> = Column.all.map(column => {
    positions = positions_of(:required(column), headings)
    if positions.size > 1 { fail csv.ParseError { line, kind: :duplicate_column } }
    positions.first() else fail Mistake { line, problem: :missing_column(column.name) }
  })

  covers = positions_of(:receipt_covers, headings)
  if covers.size > 1 { fail Mistake { line, problem: :covers_twice } }

  Header {
    line,
    width: cells.size,
    required,
    quantities: positions_of(:quantity, headings),
    receipt_covers: covers.first(),
    ignored: positions_of(:other, headings)
      .map(position => IgnoredColumn { position, name: unicode.trim(cells[position]) }),
  }
}

// One line of the file, below the header.
data Line { number: Size, cells: [Text], header: read Header }

fn Line.cell(self, column: Column) -> Str { @cells[@header.required[Int(column)]].trim() }

fn Line.required(self, column: Column) -> Str {
  if @cell(column) == "" { fail Problem.blank(column) }
  @cell(column)
}

fn Line.decimal<D: Decimal>(self, column: Column) -> D {
  written = @required(column)
  if not numbers.is_plain(written) { fail Problem.not_a_number(column) }
  number = D.read(written) else fail Problem.not_a_number(column)
  if number.units < 0 { fail Problem.negative(column) }
  number
}

fn read_quantity(written: Str) -> Quantity? {
  Quantity.of(try unicode.trim(written).parse_digits(10))
}

fn Line.quantity(self) -> Quantity {
  var agreed: Quantity? = none
  for at in @header.quantities {
    if @cells[at].is_blank() { continue }
    quantity = read_quantity(@cells[at]) else fail Problem.not_a_quantity
    if agreed is some(earlier) and earlier != quantity { fail Problem.quantities_differ }
    agreed = quantity
  }

  agreed else 1
}

fn Line.is_submitted(self) -> Bool {
  match @cell(:submitted).lower_ascii() {
    "yes" => true
    "no" | "" => false
    else => fail Problem.not_yes_or_no(@cell(:submitted))
  }
}

fn read_covers(written: Str, quantity: Quantity) -> Quantity {
  covers = read_quantity(written) else fail Problem.covers_out_of_range
  if covers > quantity { fail Problem.covers_out_of_range }
  covers
}

fn Line.receipt(self, quantity: Quantity) -> Receipt? {
  // Spreadsheets put 0 for "not bought yet", so that means the same as a blank.
  spent = if @cell(:receipt) == "" { Usd(0) } else { @decimal<Usd>(:receipt) }
  is_submitted = @is_submitted()
  count = if @header.receipt_covers is some(at) { @cells[at][..] } else { "" }
  if spent == 0 {
    if is_submitted { fail Problem.submitted_without_amount }
    if not count.is_blank() { fail Problem.covers_without_receipt }
    return none
  }

  covers = if count.is_blank() { quantity } else { read_covers(count, quantity) }
  if spent.units < covers { fail Problem.receipt_too_small }
  Receipt { spent, covers, is_submitted }
}

fn Line.to_row(self, policy: Policy) -> Row {
  quantity = @quantity()
  category = @required(:category)
  Row {
    line: @number,
    name: @required(:item),
    category: policy.find_category(category) else fail Problem.unknown_category(category),
    cost_new: @decimal<Usd>(:cost_new),
    age: Age.of(@decimal<Years>(:age_years)) else fail Problem.year_for_age,
    quantity,
    receipt: @receipt(quantity),
  }
}

fn read_row(cells: [Text], line: Size, header: Header, policy: Policy) -> Row {
  if cells.size != header.width { fail csv.ParseError { line, kind: :wrong_cell_count } }
  listed = Line { number: line, cells, header }
  listed.to_row(policy) catch problem { fail Mistake { line, problem } }
}

spec fn is_empty_line(written: Str) -> Bool {
  every cell in csv.cells_of(written, ',') {
    every n in utf8_chars(cell) { is_blank_char(n) }
  }
}

// Returns a line's cells, or none if they're all blank. Each line is read by itself, so that a
// stray quote, such as a ditto mark, can't make one cell of the rows below it.
fn split_cells(written: Str, line: Size) -> List<Text>? {
  claim if succeeds { (result is none) == is_empty_line(written) }

  if written.has('\r') { fail Mistake { line, problem: :carriage_return } }

  var reader = csv.reader_with_blank_lines(written, ',')
  _ = reader.next() catch e {
    if e.kind is :unclosed_quote { fail Mistake { line, problem: :open_quote } }
    fail csv.ParseError { line, kind: e.kind }
  }

  if reader.row.all(cell => cell.is_blank()) { return none }
  reader.row
}

// The header is the first line that isn't empty.
fn find_header(lines: [Str]) -> Header {
  claim if succeeds {
    result.line <= lines.size
      and lines[..result.line].count(written => not is_empty_line(written)) == 1
  }

  for at, written in lines {
    cells = split_cells(written, at + 1) else continue
    return read_header(cells, at + 1)
  }

  fail Mistake { line: 1, problem: :missing_column("item") }
}

// The two sums over all the rows that have a limit.
data Tally { grouped_things: Int = 0, cost_new: Usd = 0 }

fn Tally.add(edit self, row: Row) {
  if row.quantity > 1 { @grouped_things += row.quantity }
  if @grouped_things > max_grouped_things { fail Problem.too_many_things }

  // No later sum is more than this one, so none of them can overflow.
  cents = row.cost_new.units.checked_mul(row.quantity) else fail Problem.costs_too_large
  @cost_new = @cost_new.checked_add(Usd.units(cents)) else fail Problem.costs_too_large
}

// Marks the position of each of these columns whose cell isn't blank.
fn mark_filled(edit is_filled: [Bool], columns: [IgnoredColumn], cells: [Text]) {
  for column in columns {
    if not cells[column.position].is_blank() { is_filled[column.position] = true }
  }
}

spec fn is_free(share: Share) -> Bool {
  match share {
    :not_bought => false
    :in_hand(spent) | :submitted(spent) => spent == 0
  }
}

pub fn parse(text: Str, policy: Policy) -> Inventory {
  // There's a row for each line that isn't empty, apart from the header.
  claim if succeeds {
    result.rows.size + 1 == text.trim_end().lines().count(written => not is_empty_line(written))
  }

  // No two rows have the same line.
  claim if succeeds {
    every at in 1..result.rows.size { result.rows[at - 1].line < result.rows[at].line }
  }

  claim if succeeds {
    result.rows.sum(row => if row.quantity > 1 { row.quantity } else { 0 }) <= 1_000_000
  }

  claim if succeeds {
    result.rows.sum(row => row.cost_new.units * row.quantity) <= Int.max_value()
  }

  // No thing is taken to have been replaced for nothing.
  claim if succeeds {
    every row in result.rows {
      every at in 0..row.quantity { not is_free(terms.share_of(row, at)) }
    }
  }

  lines = text.trim_end().lines()  // The last line may end in a lone CR.
  header = find_header(lines)
  var rows = List<Row>(), tally = Tally {}, is_filled = List.filled(header.width, false)
  for at in header.line..lines.size {
    invariant rows.size + 1 == lines[..at].count(above => not is_empty_line(above))
    invariant rows.all(row => row.line <= at)
    invariant tally.cost_new.units == rows.sum(row => row.cost_new.units * row.quantity)

    cells = split_cells(lines[at], at + 1) else continue
    row = read_row(cells, at + 1, header, policy)
    tally.add(row) catch problem { fail Mistake { line: row.line, problem } }
    rows.push(row)
    mark_filled(edit is_filled, header.ignored, cells)
  }

  Inventory { rows, ignored: header.ignored.filter(column => is_filled[column.position]) }
}
