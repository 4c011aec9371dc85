// Reads the club's targets. The list is like a star list, with `kind` in place of `mag`.

import csv
import ./sky { Target, TargetKind }
import ./star_list { Columns, Mistake }

pub const most_targets = 120

// Each row after the header has become a target, and each target has a name and is on the sky.
spec fn is_read_in_full(text: [u8], targets: [Target]) -> Bool {
  targets.size == csv.table_of(csv.without_bom(text, true), ',').size - 1
    and 1 <= targets.size <= 120
    and every target in targets { target.name.size > 0 and target.position.is_on_sky() }
}

pub fn parse(text: Str) -> List<Target> {
  claim if succeeds { is_read_in_full(text, result) }

  read_rows(text) catch csv.ParseError(e) {
    fail Mistake { line: e.line, message: "{e.kind.message()}" }
  }
}

fn read_rows(text: Str) -> List<Target> {
  claim if succeeds { is_read_in_full(text, result) }

  var reader = csv.reader(text, ','), targets = List<Target>()
  _ = reader.next()  // An empty file leaves the row empty, so its columns are reported missing.
  star_list.refuse_swallowed_rows(reader.row, "target", reader.line)
  columns = star_list.find_columns(reader.row, "kind", reader.line)
  if columns.name is none {
    fail Mistake { line: reader.line, message: "no column is called name" }
  }

  spec rows = csv.table_of(reader.remaining(), ',').size
  while reader.next() {
    invariant targets.size + csv.table_of(reader.remaining(), ',').size == rows
    invariant targets.size <= most_targets

    if targets.size == most_targets {
      fail Mistake { line: reader.line, message: "a wheel has {most_targets} targets at most" }
    }

    star_list.refuse_swallowed_rows(reader.row, "target", reader.line)
    targets.push(parse_target(reader.row, columns, reader.line))
  }

  if targets.is_empty() {
    fail Mistake { line: reader.line, message: "the list has no targets" }
  }

  targets
}

fn parse_target(row: [Text], columns: Columns, line: Int) -> Target {
  claim if succeeds { result.name.size > 0 and result.position.is_on_sky() }

  position = star_list.parse_position(row, columns, line)
  kind = TargetKind.from_name(row[columns.detail].trim().lower_ascii())
    else fail Mistake { line, message: "kind has to be galaxy, cluster, nebula, double or other" }
  name = star_list.name_in(row, columns)
  if name.is_empty() or name.char_list().any(letter => ends_line(letter)) {
    fail Mistake { line, message: "a target needs a name of one line" }
  }

  Target { name, kind, position }
}

// A spreadsheet may save a break within a cell as any of these.
fn ends_line(letter: Char) -> Bool { letter is '\n'..='\r' | '\u{85}' | '\u{2028}' | '\u{2029}' }
