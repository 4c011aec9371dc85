// Reads the club's targets. The list is like a star list, with `kind` in place of `mag`.

import csv
import ./lists { Layout, Mistake, Row }
import ./sky { Target, TargetKind }

pub const most_targets = 120

// Each row after the header has become a target, and each target has a name and is on the sky.
spec fn is_read_in_full(text: [u8], targets: [Target]) -> Bool {
  targets.size == csv.table_of(csv.without_bom(text, true), ',').size - 1
    and 1 <= targets.size <= 120
    and every target in targets { target.name.size > 0 and target.position.is_on_sky() }
}

pub fn parse(text: Str) -> List<Target> {
  claim if succeeds { is_read_in_full(text, result) }

  layout = Layout {
    noun: "target",
    detail: "kind",
    needs_name_column: true,
    most_rows: most_targets,
  }

  lists.read(text, layout, row => parse_target(row))
}

fn parse_target(row: Row) -> Target {
  claim if succeeds {
    result.name.size > 0 and identical(result.position, row.position)
  }

  Row { line, name, position, detail } = row
  kind = TargetKind.from_name(detail.lower_ascii())
    else fail Mistake { line, message: "kind has to be galaxy, cluster, nebula, double or other" }
  if name.is_empty() or name.char_list().any(letter => ends_line(letter)) {
    fail Mistake { line, message: "a target needs a name of one line" }
  }

  Target { name, kind, position }
}

// A spreadsheet may save a break within a cell as any of these.
fn ends_line(letter: Char) -> Bool { letter is '\n'..='\r' | '\u{85}' | '\u{2028}' | '\u{2029}' }
