// Reads the organizer's star list, a CSV file whose first row names its columns. The target list
// follows the same rules, so it's read with the same parts.

import csv
import unicode
import ./angles
import ./sky { Position, Star }

pub data Mistake { line: Int, message: Text }

// Right ascension comes in either unit. The column's name says which, since a value such as 12
// could be either.
pub table RightAscensionUnit | column: Str | full_circle: F64 | expected: Str {
  hours                      | "ra"        | 24.0             | "hours from 0 to 24 (for degrees, call the column ra_deg)"
  degrees                    | "ra_deg"    | 360.0            | "degrees from 0 to 360"
}

// Where each value is in a row. The detail is a star's magnitude, or a target's kind.
pub data Columns {
  count: Int,
  name: Int?,
  right_ascension: Int,
  unit: RightAscensionUnit,
  declination: Int,
  detail: Int,
}

// Each row after the header has become a star, and each star is on the sky.
spec fn is_read_in_full(text: [u8], stars: [Star]) -> Bool {
  stars.size == csv.table_of(csv.without_bom(text, true), ',').size - 1
    and every star in stars { star.position.is_on_sky() }
}

pub fn parse(text: Str) -> List<Star> {
  claim if succeeds { is_read_in_full(text, result) }

  read_rows(text) catch csv.ParseError(e) {
    fail Mistake { line: e.line, message: "{e.kind.message()}" }
  }
}

fn read_rows(text: Str) -> List<Star> {
  claim if succeeds { is_read_in_full(text, result) }

  // A named reader won't do, since it refuses a repeated name even among the ignored columns.
  var reader = csv.reader(text, ','), stars = List<Star>()
  _ = reader.next()  // An empty file leaves the row empty, so its columns are reported missing.
  refuse_swallowed_rows(reader.row, "star", reader.line)
  columns = find_columns(reader.row, "mag", reader.line)
  spec rows = csv.table_of(reader.remaining(), ',').size
  while reader.next() {
    invariant stars.size + csv.table_of(reader.remaining(), ',').size == rows
    invariant reader.separator_byte() == ',' and not reader.is_exact()
    invariant every star in stars { star.position.is_on_sky() }

    refuse_swallowed_rows(reader.row, "star", reader.line)
    stars.push(parse_star(reader.row, columns, reader.line))
  }

  if stars.is_empty() {
    fail Mistake { line: reader.line, message: "the list has no stars" }
  }

  stars
}

// Two stray quotes, such as ditto marks, make one cell of all that's between them. That's good CSV,
// but unlike a long note, it leaves a row with several lines that each have a whole row's commas.
pub fn refuse_swallowed_rows(row: [Text], noun: Str, line: Int) {
  if not row.any(cell => cell.has('\n')) { return }
  if row.join(",").lines().count(part => part.count(",") >= row.size - 1) > 1 {
    fail Mistake { line, message: "a quote runs on into another {noun}'s line" }
  }
}

pub fn find_columns(header: [Text], detail: Str, line: Int) -> Columns {
  names = header.map(name => name.trim().lower_ascii())
  for name in ["name", "ra", "ra_deg", "dec", detail] {
    if names.count(other => other == name) > 1 {
      fail Mistake { line, message: "two columns are called {name}" }
    }
  }

  unit = RightAscensionUnit.all.first_where(each_unit => names.has(each_unit.column)) else :hours
  Columns {
    count: header.size,
    name: names.find("name"),
    right_ascension: required_column(names, unit.column, line),
    unit,
    declination: required_column(names, "dec", line),
    detail: required_column(names, detail, line),
  }
}

fn required_column(names: [Text], name: Str, line: Int) -> Int {
  names.find(name) else fail Mistake { line, message: "no column is called {name}" }
}

fn parse_star(row: [Text], columns: Columns, line: Int) -> Star {
  claim if succeeds { result.position.is_on_sky() }

  position = parse_position(row, columns, line)
  magnitude = parse_magnitude(row[columns.detail])
    else fail Mistake { line, message: "mag has to be a number from -30 to 30" }
  Star { name: name_in(row, columns), position, magnitude }
}

// This also checks the row's size, so it comes before any other cell is read.
pub fn parse_position(row: [Text], columns: Columns, line: Int) -> Position {
  claim if succeeds { result.is_on_sky() }

  if row.size != columns.count {
    fail Mistake { line, message: "a row has a different number of cells than the header" }
  }

  unit = columns.unit
  in_units = angles.parse_between(row[columns.right_ascension].trim(), 0.0, unit.full_circle)
    else fail Mistake { line, message: "{unit.column} has to be {unit.expected}" }
  declination = angles.parse_between(row[columns.declination].trim(), -90.0, 90.0)
    else fail Mistake { line, message: "dec has to be degrees from -90 to 90" }
  Position { right_ascension: in_units * (360.0 / unit.full_circle), declination }
}

pub fn name_in(row: [Text], columns: Columns) -> Str {
  if columns.name is some(at) { unicode.trim(row[at]) } else { "" }
}

fn parse_magnitude(cell: Str) -> sky.Magnitude? {
  sky.to_magnitude(try cell.trim().replace("−", "-").to_float())
}
