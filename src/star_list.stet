// Reads the organizer's star list.

import csv
import ./lists { Layout, Mistake, Row }
import ./sky { Star }

// Each row after the header has become a star, and each star is on the sky.
spec fn is_read_in_full(text: [u8], stars: [Star]) -> Bool {
  stars.size == csv.table_of(csv.without_bom(text, true), ',').size - 1
    and every star in stars { star.position.is_on_sky() }
}

pub fn parse(text: Str) -> List<Star> {
  claim if succeeds { is_read_in_full(text, result) }

  lists.read(text, Layout { noun: "star", detail: "mag" }, row => parse_star(row))
}

fn parse_star(row: Row) -> Star {
  claim if succeeds { identical(result.position, row.position) }

  magnitude = parse_magnitude(row.detail)
    else fail Mistake { line: row.line, message: "mag has to be a number from -30 to 30" }
  Star { name: row.name, position: row.position, magnitude }
}

fn parse_magnitude(cell: Str) -> sky.Magnitude? {
  sky.to_magnitude(try cell.replace("−", "-").to_float())
}
