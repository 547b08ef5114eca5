import ./helpers { Spelling, furniture, household, in_hand, jewelry, submitted }
import ./sheets { Layout }

const heading = "item,category,cost_new,age_years,receipt,submitted"
const desk_row = "Desk,furniture,300.25,1.5,280,yes"

fn rows_in(sheet: Str) -> List<Row> { parse(sheet, household()).rows }
fn parse_rows(lines: Str) -> List<Row> { rows_in("{heading}\n{lines}") }

// The row that's read from `written`, once for each of these lines.
fn on_lines(written: Str, lines: [Size]) -> List<Row> {
  lines.map(line => Row { ..parse_rows(written)[0], line })
}

// The rows, or else the words that refuse them.
fn answer_to(sheet: Str) -> Text {
  rows = rows_in(sheet) catch e { return "{e}" }
  "{rows}"
}

test "an inventory is read" {
  rows = parse_rows("\"Sofa, blue\",furniture,1200.50,2.5,,\nRing,JEWELRY,900,0,850,no\n")
  expect rows == [
    Row {
      line: 2,
      name: "Sofa, blue",
      category: furniture,
      cost_new: 1200.50,
      age: 2.5,
      receipt: none,
    },
    Row { line: 3, name: "Ring", category: jewelry, cost_new: 900, age: 0, receipt: in_hand(850) },
  ]

  expect parse_rows("") == []
}

test "a spreadsheet's extra columns, spaces and empty rows are accepted" {
  sheet = "\u{feff}Room,Item,Category,Cost_New,Age_Years,Receipt,Submitted\r\n,,,,,,\r\n"
    + "Hall, Desk , Furniture , 300 ,1,280,Yes\r\n"

  expect rows_in(sheet) == [
    Row {
      line: 3,
      name: "Desk",
      category: furniture,
      cost_new: 300,
      age: 1,
      receipt: submitted(280),
    },
  ]
}

test "the columns may be in any order" {
  sheet = "submitted,receipt,age_years,cost_new,category,item\nyes,280,1,300,furniture,Desk\n"
  expect rows_in(sheet) == parse_rows("Desk,furniture,300,1,280,yes\n")
}

test "an empty row is ignored, however many cells it has" {
  empty = each("", "  ", "\t\r", ",,", " , ", ",,,,,", ",,,,,,,,", `"","","","","",""`)
  desk = "Desk,furniture,300,1,,\n"
  expect parse_rows("{empty}\n{desk}{empty}\n{desk}{empty}") == on_lines(desk, [3, 5])
  expect parse_rows("{empty}\nRing,jewelry,900,1,,yes\n") fails Mistake { line: 3, .. }
}

test "an empty row is ignored above the header, and if its cells are quoted" {
  header = "{heading}\r\n"
  desk = "Desk,furniture,300,1,,\r\n"
  start = each("\u{feff},,,,,\r\n{header}", "\"\",\"\"\r\n{header}", "{header}\"\",\"\"\r\n")
  expect rows_in(start + desk) == on_lines(desk, [3])
}

test "other columns are ignored even if they have the same name" {
  sheet = "photo,item,category,cost_new,age_years,receipt,submitted,{each("photo", "Photo")}\n"
    + "a.jpg,Desk,furniture,300,1,,,b.jpg\n"

  expect rows_in(sheet) == parse_rows("Desk,furniture,300,1,,\n")
}

test "a column that's used can't be there twice" {
  sheet = "{heading},{each("cost_new", " Cost_New")}\n"
  expect parse(sheet, household()) fails csv.ParseError { line: 1, kind: :duplicate_column }
}

test "quoted cells may hold commas and doubled quotes" {
  rows = parse_rows("\"55\"\" set , of two\",furniture,300,1,,\n , \n")
  expect rows.map(row => row.name) == ["55\" set , of two"]
}

test "a row that isn't empty needs a cell for each column" {
  written = each("Desk,furniture,300,1", "Desk,furniture,1,300,1,,", ",,x")
  expect parse_rows(written) fails csv.ParseError { line: 2, kind: :wrong_cell_count }
}

test "a mistake is refused with its line" {
  (written, problem) = each(
    ("Ring,jewellery,900,1,,", Problem.unknown_category("jewellery")),
    ("Ring,jewelry,900,1,,yes", Problem.submitted_without_amount),
    ("Ring,jewelry,900,1,900,maybe", Problem.not_yes_or_no("maybe")),
    ("Ring,jewelry,92233720368547758.07,1,,", Problem.costs_too_large),
  )

  expect parse_rows("Desk,furniture,300,1,,\n{written}\n") fails Mistake { line: 3, problem }
}

test "a cell that doesn't fit its column is refused" {
  (written, problem) = each(
    (",jewelry,900,1,,", Problem.blank(:item)),
    ("Ring, ,900,1,,", Problem.blank(:category)),
    ("Ring,jewelry,,1,,", Problem.blank(:cost_new)),
    ("Ring,jewelry,-900,1,,", Problem.negative(:cost_new)),
    ("Ring,jewelry,9.999,1,,", Problem.not_a_number(:cost_new)),
    ("Ring,jewelry,900,,,", Problem.blank(:age_years)),
    ("Ring,jewelry,900,-1,,", Problem.negative(:age_years)),
    ("Ring,jewelry,900,1,-5,", Problem.negative(:receipt)),
    ("Ring,jewelry,900,1,lost,", Problem.not_a_number(:receipt)),
  )

  expect parse_rows(written) fails Mistake { line: 2, problem }
}

test "a misspelled column is refused, even with no rows" {
  header = "item,category,cost_new,age_years,reciept,submitted\n"
  expect parse(header, household()) fails Mistake { line: 1, problem: :missing_column("receipt") }
  expect parse("", household()) fails Mistake { line: 1, problem: :missing_column("item") }
}

test "a no-break space is trimmed from the name of any column but the first six" {
  expect parse(heading.replace("item", "item\u{a0}"), household()) fails Mistake {
    line: 1,
    problem: :missing_column("item"),
  }

  listed = parse("{heading},item\u{a0},qty\u{a0}\n{desk_row},Oak,2", household())
  expect listed.ignored == [IgnoredColumn { position: 6, name: "item" }]
  expect listed.rows[0].quantity == 2
}

test "a missing column is reported on the header's own line" {
  sheet = "\n,,,\nitem,category,cost_new,age,receipt,submitted\n"
  expect parse(sheet, household()) fails Mistake { line: 3, problem: :missing_column("age_years") }
}

test "a sheet's layout never changes the rows that are read" (layout: Layout) {
  sheet = layout.sheet([heading, desk_row, "Ring,jewelry,900,0,,", desk_row])
  desk = Row {
    line: sheet.lines[1],
    name: "Desk",
    category: furniture,
    cost_new: 300.25,
    age: 1.5,
    receipt: submitted(280),
  }

  ring = Row {
    line: sheet.lines[2],
    name: "Ring",
    category: jewelry,
    cost_new: 900,
    age: 0,
    receipt: none,
  }

  expect rows_in(sheet.text) == [desk, ring, Row { ..desk, line: sheet.lines[3] }]
}

test "a mistake is reported on its own line, whatever the layout" (layout: Layout) {
  in_header = layout.sheet([heading.replace("age_years", "age"), desk_row])
  header_line = in_header.lines[0]
  expect parse(in_header.text, household()) fails Mistake {
    line: header_line,
    problem: :missing_column("age_years"),
  }

  in_row = layout.sheet([heading, desk_row, "Bike,sports,300,1,,"])
  row_line = in_row.lines[2]
  expect parse(in_row.text, household()) fails Mistake {
    line: row_line,
    problem: :unknown_category("sports"),
  }
}

test "a number is read if it's plain, with at most two places, and otherwise refused" (
  spelling: Spelling,
) {
  for column in [Column.cost_new, :age_years, :receipt] {
    var cells: List<Text> = ["Ring", "jewelry", "1", "1", "1", "no"]
    cells[Int(column)] = spelling.text()
    written = cells.join(",")
    if spelling.hundredths() is some(hundredths) {
      [row] = parse_rows(written) else panic("there's one row")
      var expected = [100; 3]
      expected[Int(column) - Int(Column.cost_new)] = hundredths
      [cost, age, spent] = expected
      expect row.cost_new.units == cost and row.age.units == age
      expect row.receipt == if spent == 0 { none } else { in_hand(Usd.units(spent)) }
    } else {
      expect parse_rows(written) fails Mistake { line: 2, problem: :not_a_number(column) }
    }
  }
}

type AgeInHundredths = Int where 0 <= it <= 300_000

test "an age is read if it's below 1000, and otherwise refused" (drawn: AgeInHundredths) {
  for hundredths in [drawn, 99_999, 100_000, Int.max_value()] {
    written = "Desk,furniture,300,{Years.units(hundredths)},,"
    if hundredths < 100_000 {
      expect parse_rows(written).map(row => row.age.units) == [hundredths]
    } else {
      expect answer_to("{heading}\n{written}").starts_with("line 2: age_years must be below 1000")
    }
  }
}

test "stray quotes never lose a row without a word" {
  var lines = List.filled_by(4, at => {
    "Hall,Chair,furniture,{at + 1},1,,,worn".split(',').map(cell => "{cell}")
  })

  // Each of two goes in any row's room, name or note. The last kind is quoted properly.
  for _ in 0..2 {
    lines[each(0..4)][each(0, 1, 7)] = each(`"`, `"Big`, `32"`, `"Big, red"`)
  }

  has_stray_quote = lines.any(cells => cells.any(cell => cell.count("\"") == 1))

  sheet = "room,{heading},note\n" + lines.map(cells => cells.join(",")).join("\n")
  rows = rows_in(sheet) catch _ {
    expect has_stray_quote
    return
  }

  expect rows.map(row => row.cost_new) == [1, 2, 3, 4]
}

test "a stray quote can't join the first row to the header" {
  sheet = "{heading},\"note\n{desk_row},32\"\n{desk_row},\n"
  expect parse(sheet, household()) fails Mistake { line: 1, problem: :open_quote }
}

test "a cell's second line is refused, however few commas it has" {
  sheet = "{heading},note\n{desk_row},\"In it:\n{each("a", " , ", "a, b, c, d, e, f, g")}\""
  expect parse(sheet, household()) fails Mistake { line: 2, problem: :open_quote }
}

test "a quote that's out of place is reported on its own line" {
  (room, kind) =
    each((`32"`, csv.ErrorKind.bare_quote), (`"Big"den`, csv.ErrorKind.text_after_quote))
  sheet = "{heading},room\n\n{desk_row},{room}\n"
  expect parse(sheet, household()) fails csv.ParseError { line: 3, kind }
}

// What someone may type in the first or last column, neither of which is used.
table TypedCell | text: Str           | is_sound: Bool {
  nothing       | ""                  | true
  word          | "den"               | true
  quoted        | `"a 32"" set, red"` | true
  ditto         | `"`                 | false
  opening       | `"Big`              | false
  inches        | `32"`               | false
}

type Slip = lacks_a_cell | has_an_extra_cell

// The header is typed in the same way.
data Typed { first: TypedCell, last: TypedCell, slip: Slip?, is_empty: Bool }

fn Typed.is_sound(self) -> Bool { @first.is_sound and @last.is_sound and @slip is none }

fn Typed.line(self, cells: Str) -> Text {
  middle = match @slip {
    none => "{cells}"
    some(:lacks_a_cell) => "{cells.cut_last(',').0}"
    some(:has_an_extra_cell) => "{cells},"
  }

  "{@first.text},{middle},{@last.text}\n"
}

test "every line below the header is one row, or the inventory is refused" (
  top: Typed,
  lines: [Typed; 3],
) {
  var sheet = top.line(heading), costs = List<Usd>(), is_sound = top.is_sound()
  for at, written in lines {
    if written.is_empty {
      sheet += ",,\n"
      continue
    }

    sheet += written.line("Chair,furniture,{at},1,,")
    costs.push(Usd(1) * at)
    is_sound = is_sound and written.is_sound()
  }

  rows = rows_in(sheet) catch _ {
    expect not is_sound
    return
  }

  expect rows.map(row => row.cost_new) == costs
}

test "a line break in any cell is refused, on the line where its row begins" (layout: Layout) {
  lines = ["{heading},room", "{desk_row},den", "{desk_row},hall"]
  for at, written in lines {
    for position in 0..7 {
      for line_break in ["\n", "\r", "\r\n"] {
        var cells = written.split(',').map(cell => "{cell}"), broken = lines.map(sound => "{sound}")
        cells[position] = " {line_break}{cells[position]}"
        broken[at] = cells.join(",")
        sheet = layout.sheet(broken.map(text => text[..]))
        message = answer_to(sheet.text)
        expect message.starts_with("line {sheet.lines[at]}: ") and message.contains("quote")
      }
    }
  }
}

test "a line break is refused in a row that's otherwise empty" {
  var lines: List<Text> = [heading, desk_row]
  at = each(0..=2)
  lines.insert(at, each("\"\n\"", "\"\r\"", ",\" \r\n\",", ",,,,,\"\n\n\"", ",\r,"))
  message = answer_to(lines.join("\n"))
  expect message.starts_with("line {at + 1}: ") and message.contains("quote")
}

test "a stray quote is blamed on its own line, whatever comes after it" {
  later = each("", "den", `"`, `"Big`, `"Big"`, `",3"2`, "\"\rden")
  sheet = "{heading},room\n{desk_row},\"\n{desk_row},den\n{desk_row},{later}\n"
  expect answer_to(sheet).starts_with("line 2: a quote isn't closed")
}

table Label | name: Str       | is_quantity: Bool {
  lower     | "quantity"      | true
  capital   | "Quantity"      | true
  short     | "qty"           | true
  shouted   | "QTY"           | true
  dotted    | "Qty."          | true
  padded    | " qUANTITY "    | true
  pasted    | "Qty\u{a0}"     | true
  longer    | "quantity left" | false
  count     | "count"         | false
  room      | "room"          | false
}

// A blank cell has 0 things, and one that's refused has none.
table CountCell | cell: Str              | things: Int? {
  blank         | ""                     | 0
  spaces        | " \t"                  | 0
  one           | "1"                    | 1
  padded        | " 1 "                  | 1
  pasted        | "1\u{a0}"              | 1
  leading_zero  | "01"                   | 1
  six           | "6"                    | 6
  eleven        | "11"                   | 11
  most          | "9999"                 | 9999
  too_many      | "10000"                | none
  huge          | "18446744073709551617" | none
  zero          | "0"                    | none
  decimal       | "1.0"                  | none
  signed        | "+1"                   | none
  negative      | "-1"                   | none
  spaced        | "1 1"                  | none
  arabic        | "\u{666}"              | none
  words         | "1 pair"               | none
}

test "a row is read just when its quantities are blank or the same whole number" (
  layout: Layout,
  columns: [(Label, CountCell); 3],
) {
  names = columns.map(((label, _)) => label.name).join(",")
  counts = columns.map(((_, count)) => count.cell).join(",")
  sheet = layout.sheet(["{heading},{names}", "{desk_row},1,,1", "{desk_row},{counts}"])
  given = columns
    .filter(((label, count)) => label.is_quantity and count.things != 0)
    .map(((_, count)) => count.things)

  if given.all(things => things is not none and things == given[0]) {
    desk = Row { ..parse_rows(desk_row)[0], line: sheet.lines[1] }
    quantity = if given is [some(things), ..] { things } else { 1 }
    desks = Row {
      ..desk,
      line: sheet.lines[2],
      quantity,
      receipt: submitted(280, covers: quantity),
    }

    expect rows_in(sheet.text) == [desk, desks]
  } else {
    message = answer_to(sheet.text)
    expect message.starts_with("line {sheet.lines[2]}: ") and message.contains("quantity")
  }
}

test "receipt_covers is read just when it's blank, or counts things that a receipt bought" (
  layout: Layout,
) {
  name = each("receipt_covers", " Receipt_COVERS\u{a0}")
  receipt = each(",", "280,", "0,no", "0.06,no", "280,yes")
  is_bought = receipt != "," and receipt != "0,no"
  count = each(CountCell.all)
  written = "Desks,furniture,300,1,{receipt},6,{count.cell}"
  sheet = layout.sheet(["{heading},qty,{name}", written])
  if count.things is some(things) and (things == 0 or (things <= 6 and is_bought)) {
    [row] = rows_in(sheet.text) else panic("there's one row")
    expect row.quantity == 6
    expect row.bought() == if not is_bought { 0 } else if things == 0 { 6 } else { things }
  } else {
    expect answer_to(sheet.text).starts_with("line {sheet.lines[1]}: receipt_covers must be")
  }
}

test "a receipt of 0 gives just what a blank one does, whatever else is on its row" {
  zero = each("0", "0.0", "0.00", "000", ".0", "0.", "+0", "-0", "-0.00", " 0 ", `"0"`)
  rest = "{each("", "no", "yes", "maybe")},{each("", "1", "6")},{each("", "1", "7", "x")}"
  start = "{heading},qty,receipt_covers\nDesks,furniture,300,1"
  expect answer_to("{start},{zero},{rest}") == answer_to("{start},,{rest}")
}

test "receipt_covers can only be 1 in a list with no quantities" {
  top = "{heading},receipt_covers\n"
  expect rows_in("{top}{desk_row},1").map(row => row.bought()) == [1]
  expect parse("{top}{desk_row},2", household()) fails Mistake {
    line: 2,
    problem: :covers_out_of_range,
  }
}

test "receipt_covers can't be there twice, even with no rows" {
  expect answer_to("\n{heading},receipt_covers,Receipt_Covers\n")
    == "line 2: there's more than one column named receipt_covers"
}

test "rows of two or more hold up to 1,000,000 things, and rows of one don't count" {
  full = "{heading},qty\n{desk_row},1\n" + "{desk_row},9999\n".repeat(100)
  expect rows_in("{full}{desk_row},100\n{desk_row},1\n{desk_row},\n").size == 104
  expect parse("{full}{desk_row},101\n", household()) fails Mistake {
    line: 103,
    problem: :too_many_things,
  }

  expect answer_to("{full}{desk_row},99\n{desk_row},2\n{desk_row},2\n")
    == "line 104: rows with a quantity of two or more can't hold over 1,000,000 things in all"
}

test "the costs that have to add up are those of every thing" {
  // Seven of these cost 2^63 - 1 cents.
  halls = "{heading},qty\nHalls,furniture,13176245766935394.01,1,,,"
  expect rows_in("{halls}7").size == 1
  expect parse("{halls}{each(8, 9999)}", household()) fails Mistake {
    line: 2,
    problem: :costs_too_large,
  }

  expect parse("{halls}7\nPin,jewelry,0.01,1,,,", household()) fails Mistake {
    line: 3,
    problem: :costs_too_large,
  }
}
