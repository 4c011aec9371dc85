const stars: List<Star> = ["Vega", "Deneb", "Altair", "Twin", "twin", ""].map(name => Star {
  name,
  position: sky.Position { right_ascension: 0.0, declination: 0.0 },
  magnitude: 0,
})

fn mistake_in(text: Str) -> Text {
  _ = parse(text, stars) catch e { return "{e.line}: {e.message}" }
  "none"
}

test "lines with one name make one figure, whatever the case of the letters" {
  text = "# Summer\nTriangle: Vega, Deneb,ALTAIR\n\nLyre: vega\r\ntriangle : Altair, Vega\n"
  expect parse(text, stars) == [
    Figure { name: "Triangle", strokes: [[0, 1, 2], [2, 0]] },
    Figure { name: "Lyre", strokes: [[0]] },
  ]
}

test "a name matches whatever its case, beyond ASCII too" {
  listed = [Star { ..stars[0], name: "Électre" }]
  expect parse("A: {each("Électre", "électre", "ÉLECTRE")}", listed)[0].strokes == [[0]]
}

expect parse("", stars) == []

test "a byte-order mark isn't part of the first line" {
  expect parse("\u{feff}{each("", "# Summer\n")}Lyre: Vega", stars)
    == [Figure { name: "Lyre", strokes: [[0]] }]
}

test "a mistake is reported with its line" {
  expect mistake_in("\nA: Vega, Sirius") == "2: no star in the list is called Sirius"
  expect mistake_in("A: Vega, Twin") == "1: 2 stars are called Twin"
  expect mistake_in(each("A:", "A: Vega,, Deneb")) == "1: a star's name is missing"
  expect mistake_in("Vega, Deneb") == "1: expected FIGURE: STAR, STAR, ..."
  expect mistake_in(": Vega") == "1: the figure has no name"
}

table Row | text: Str {
  stroke  | "Lyre: Vega, Deneb"
  comment | "# Summer"
}

table Ending | text: Str {
  lf         | "\n"
  cr_lf      | "\r\n"
  cr         | "\r"
}

test "every stroke is read or the file is refused, however its lines end" (
  rows: List<(Row, Ending)>,
) {
  text = rows.map(((row, ending)) => "{row.text}{ending.text}").join("")
  if rows.find_where(((_, ending)) => ending == :cr) is some(at) and at < rows.size - 1 {
    expect parse(text, stars) fails Mistake { .. }
    expect mistake_in(text).starts_with("{at + 1}: ")
  } else {
    expect parse(text, stars).sum(figure => figure.strokes.size)
      == rows.count(((row, _)) => row == :stroke)
  }
}
