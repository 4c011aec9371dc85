// What the organizer's lists share. The star list and the target list are both CSV files whose
// first row names the columns, and whose other rows are each something at a place in the sky.

import csv
import unicode
import ./angles
import ./sky { Position }

pub data Mistake { line: Int, message: Text }

// How one kind of list differs from the other.
pub data Layout {
  noun: Str,    // what each row is, for messages
  detail: Str,  // the name of the one column that the other kind doesn't have
  needs_name_column: Bool = false,
  most_rows: Size? = none,
}

// A row whose place has been read. The name is empty if it has none.
pub data Row { line: Int, name: Str, position: Position, detail: Str }

// Right ascension comes in either unit. The column's name says which, since a value such as 12
// could be either.
table RightAscensionUnit | column: Str | full_circle: F64 | expected: Str {
  hours                  | "ra"        | 24.0             | "hours from 0 to 24 (for degrees, call the column ra_deg)"
  degrees                | "ra_deg"    | 360.0            | "degrees from 0 to 360"
}

// Where each value is in a row.
data Columns {
  count: Int,
  name: Int?,
  right_ascension: Int,
  unit: RightAscensionUnit,
  declination: Int,
  detail: Int,
}

// Returns an item for each row after the header, or fails at the first mistake.
pub fn read<T: Owned>(text: Str, layout: Layout, parse: fn(Row) -> T fails Mistake) -> List<T> {
  // A named reader won't do, since it refuses a repeated name even among the ignored columns.
  var reader = csv.reader(text, ','), items = List<T>()

  // An empty file leaves the row empty, so its columns are reported missing.
  _ = advance(edit reader)
  refuse_swallowed_rows(reader.row, layout.noun, reader.line)
  columns = find_columns(reader.row, layout, reader.line)
  spec rows = csv.table_of(reader.remaining(), ',').size
  while advance(edit reader) {
    invariant items.size + csv.table_of(reader.remaining(), ',').size == rows
    invariant reader.separator_byte() == ',' and not reader.is_exact()
    invariant if layout.most_rows is some(most) { items.size <= most }

    if layout.most_rows is some(most) and items.size == most {
      fail Mistake { line: reader.line, message: "a wheel has {most} {layout.noun}s at most" }
    }

    refuse_swallowed_rows(reader.row, layout.noun, reader.line)
    items.push(parse(read_row(reader.row, columns, reader.line)))
  }

  if items.is_empty() {
    fail Mistake { line: reader.line, message: "the list has no {layout.noun}s" }
  }

  items
}

// Reads the next row, or returns false if there's none.
fn advance(edit reader: csv.Reader) -> Bool {
  reader.next() catch e { fail Mistake { line: e.line, message: "{e.kind.message()}" } }
}

// Two stray quotes, such as ditto marks, make one cell of all that's between them. That's good CSV,
// but unlike a long note, it leaves a row with several lines that each have a whole row's commas.
fn refuse_swallowed_rows(cells: [Text], noun: Str, line: Int) {
  if not cells.any(cell => cell.has('\n')) { return }
  if cells.join(",").lines().count(part => part.count(",") >= cells.size - 1) > 1 {
    fail Mistake { line, message: "a quote runs on into another {noun}'s line" }
  }
}

fn find_columns(header: [Text], layout: Layout, line: Int) -> Columns {
  names = header.map(name => name.trim().lower_ascii())
  for name in ["name", "ra", "ra_deg", "dec", layout.detail] {
    if names.count(other => other == name) > 1 {
      fail Mistake { line, message: "two columns are called {name}" }
    }
  }

  unit = RightAscensionUnit.all.first_where(each_unit => names.has(each_unit.column)) else :hours
  Columns {
    count: header.size,
    right_ascension: required_column(names, unit.column, line),
    unit,
    declination: required_column(names, "dec", line),
    detail: required_column(names, layout.detail, line),
    name: if layout.needs_name_column {
      required_column(names, "name", line)
    } else {
      names.find("name")
    },
  }
}

fn required_column(names: [Text], name: Str, line: Int) -> Int {
  names.find(name) else fail Mistake { line, message: "no column is called {name}" }
}

fn read_row(cells: [Text], columns: Columns, line: Int) -> Row {
  claim if succeeds { result.position.is_on_sky() }

  if cells.size != columns.count {
    fail Mistake { line, message: "a row has a different number of cells than the header" }
  }

  unit = columns.unit
  in_units = angles.parse_between(cells[columns.right_ascension].trim(), 0.0, unit.full_circle)
    else fail Mistake { line, message: "{unit.column} has to be {unit.expected}" }
  declination = angles.parse_between(cells[columns.declination].trim(), -90.0, 90.0)
    else fail Mistake { line, message: "dec has to be degrees from -90 to 90" }
  Row {
    line,
    name: if columns.name is some(at) { unicode.trim(cells[at]) } else { "" },
    position: Position { right_ascension: in_units * (360.0 / unit.full_circle), declination },
    detail: cells[columns.detail].trim(),
  }
}
