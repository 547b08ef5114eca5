// Writes an inventory in the many ways that people and spreadsheets lay one out.
import random

pub type Few = Int where 0 <= it <= 9

pub table Blank | cell: Str {
  nothing       | ""
  spaces        | " \t "
  quoted        | `""`
}

pub data EmptyRow { blank: Blank, commas: Few }

// A column that the command doesn't use.
pub table ExtraColumn | heading: Str   | cell: Str {
  photo               | "Photo"        | "1.jpg"
  unnamed             | ""             | ""
  note                | "note"         | "red, with a 5\" scratch"
  dated               | "Date, bought" | "May, , or June"
}

pub data Layout {
  has_byte_order_mark: Bool,
  is_crlf: Bool,
  quotes_every_cell: Bool,
  ends_last_line: Bool,
  extra_columns: [ExtraColumn?; 3],
  column_order: u8,                   // a seed
  empty_rows: List<(Few, EmptyRow)>,  // each goes above that row, where the header is row 0
}

// `lines` has the line that each row starts on.
pub data Sheet { text: Text, lines: List<Int> }

fn Layout.written(self, cell: Str) -> Text {
  is_plain =
    not @quotes_every_cell and not cell.has(',') and not cell.has('"') and not cell.has('\n')
  if is_plain { cell } else { "\"{cell.replace("\"", "\"\"")}\"" }
}

// `rows` begins with the header, and has no commas inside its cells.
pub fn Layout.sheet(self, rows: [Str]) -> Sheet {
  ending = if @is_crlf { "\r\n" } else { "\n" }
  var text = if @has_byte_order_mark { "\u{feff}" } else { "" }, lines = List<Int>()
  for at in 0..=rows.size {
    for (above, empty) in @empty_rows {
      if min(above, rows.size) != at { continue }
      text += List.filled(empty.commas + 1, empty.blank.cell).join(",") + ending
    }

    row = rows.get(at) else break
    var cells = row.split(',').map(cell => @written(cell))
    for slot in @extra_columns {
      extra = slot else continue
      cells.push(@written(if at == 0 { extra.heading } else { extra.cell }))
    }

    var rng = random.new(@column_order)
    rng.shuffle(edit cells)
    lines.push(text.count("\n") + 1)
    text += cells.join(",") + ending
  }

  Sheet { text: if @ends_last_line { text } else { text.trim_suffix(ending) }, lines }
}
