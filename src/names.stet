// Finds the rows that can't be told apart by their names, so that the report can give their lines.
import unicode
import ./inventory { Row }

pub type RepeatedNames { keys: Set<Text> }

// A no-break space around a name wouldn't tell it apart.
fn key_of(row: Row) -> Str { unicode.trim(row.name) }

pub fn RepeatedNames.new(rows: [Row]) -> RepeatedNames {
  var seen = Set<Text>(), keys = Set<Text>()
  for row in rows {
    key = key_of(row)
    if not seen.add(key) { keys.add(key) }
  }

  RepeatedNames { keys }
}

// Whether another row has this one's name.
pub fn RepeatedNames.has(self, row: Row) -> Bool { @keys.has(key_of(row)) }
