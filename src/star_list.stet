// Reads the organizer's star list, a CSV file whose first row names its columns.

import csv
import unicode
import ./angles
import ./sky { Position, Star }

pub data Mistake { line: Int, message: Text }

// Right ascension comes in either unit. The column's name says which, since a value such as 12
// could be either.
table RightAscensionUnit | column: Str | full_circle: F64 | expected: Str {
  hours                  | "ra"        | 24.0             | "hours from 0 to 24 (for degrees, call the column ra_deg)"
  degrees                | "ra_deg"    | 360.0            | "degrees from 0 to 360"
}

// Where each value is in a row.
data Columns {
  count: Int,
  name: Int?,
  right_ascension: Int,
  unit: RightAscensionUnit,
  declination: Int,
  magnitude: Int,
}

// Each row after the header has become a star, and each star is on the sky.
spec fn is_read_in_full(text: [u8], stars: [Star]) -> Bool {
  stars.size == csv.table_of(csv.without_bom(text, true), ',').size - 1
    and every star in stars { star.position.is_on_sky() }
}

pub fn parse(text: Str) -> List<Star> {
  claim if succeeds { is_read_in_full(text, result) }

  read_rows(text) catch csv.ParseError(e) {
    fail Mistake { line: e.line, message: "{e.kind.message()}" }
  }
}

fn read_rows(text: Str) -> List<Star> {
  claim if succeeds { is_read_in_full(text, result) }

  // A named reader won't do, since it refuses a repeated name even among the ignored columns.
  var reader = csv.reader(text, ','), stars = List<Star>()
  _ = reader.next()  // An empty file leaves the row empty, so its columns are reported missing.
  refuse_swallowed_rows(reader.row, reader.line)
  columns = find_columns(reader.row, reader.line)
  spec rows = csv.table_of(reader.remaining(), ',').size
  while reader.next() {
    invariant stars.size + csv.table_of(reader.remaining(), ',').size == rows
    invariant reader.separator_byte() == ',' and not reader.is_exact()
    invariant every star in stars { star.position.is_on_sky() }

    refuse_swallowed_rows(reader.row, reader.line)
    stars.push(parse_star(reader.row, columns, reader.line))
  }

  if stars.is_empty() {
    fail Mistake { line: reader.line, message: "the list has no stars" }
  }

  stars
}

// Two stray quotes, such as ditto marks, make one cell of all that's between them. That's good CSV,
// but unlike a long note, it leaves a row with several lines that each have a whole row's commas.
fn refuse_swallowed_rows(row: [Text], line: Int) {
  if not row.any(cell => cell.has('\n')) { return }
  if row.join(",").lines().count(part => part.count(",") >= row.size - 1) > 1 {
    fail Mistake { line, message: "a quote runs on into another star's line" }
  }
}

fn find_columns(header: [Text], line: Int) -> Columns {
  names = header.map(name => name.trim().lower_ascii())
  for name in ["name", "ra", "ra_deg", "dec", "mag"] {
    if names.count(other => other == name) > 1 {
      fail Mistake { line, message: "two columns are called {name}" }
    }
  }

  unit = RightAscensionUnit.all.first_where(each_unit => names.has(each_unit.column)) else :hours
  Columns {
    count: header.size,
    name: names.find("name"),
    right_ascension: required_column(names, unit.column, line),
    unit,
    declination: required_column(names, "dec", line),
    magnitude: required_column(names, "mag", line),
  }
}

fn required_column(names: [Text], name: Str, line: Int) -> Int {
  names.find(name) else fail Mistake { line, message: "no column is called {name}" }
}

fn parse_star(row: [Text], columns: Columns, line: Int) -> Star {
  claim if succeeds { result.position.is_on_sky() }

  if row.size != columns.count {
    fail Mistake { line, message: "a row has a different number of cells than the header" }
  }

  unit = columns.unit
  in_units = angles.parse_between(row[columns.right_ascension].trim(), 0.0, unit.full_circle)
    else fail Mistake { line, message: "{unit.column} has to be {unit.expected}" }
  declination = angles.parse_between(row[columns.declination].trim(), -90.0, 90.0)
    else fail Mistake { line, message: "dec has to be degrees from -90 to 90" }
  magnitude = parse_magnitude(row[columns.magnitude])
    else fail Mistake { line, message: "mag has to be a number from -30 to 30" }

  Star {
    name: if columns.name is some(at) { unicode.trim(row[at]) } else { "" },
    position: Position { right_ascension: in_units * (360.0 / unit.full_circle), declination },
    magnitude,
  }
}

fn parse_magnitude(cell: Str) -> sky.Magnitude? {
  sky.to_magnitude(try cell.trim().replace("−", "-").to_float())
}
