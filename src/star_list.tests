import ./sky { Position }

fn star(name: Str, right_ascension: F64, declination: F64, magnitude: sky.Magnitude) -> Star {
  Star { name, position: Position { right_ascension, declination }, magnitude }
}

fn mistake_in(text: Str) -> Text {
  _ = parse(text) catch e { return "{e.line}: {e.message}" }
  "none"
}

test "stars are read in order, with or without a name" {
  expect parse("name,ra,dec,mag\nSirius,6:45,-16:45,-1.46\n,0.5,+3,5\n")
    == [star("Sirius", 101.25, -16.75, -1460), star("", 7.5, 3.0, 5000)]
}

test "columns are found by name, and others are ignored" {
  expect parse("\u{feff}Mag, id, DEC, ra_deg\r\n2.5, 7, 10, 300\r\n")
    == [star("", 300.0, 10.0, 2500)]
}

test "columns that are ignored may share a name" {
  expect parse("ra,error,dec,error,mag\n2,0.1,10,0.2,3\n") == [star("", 30.0, 10.0, 3000)]
}

table Other | title: Str {
  error     | "error"
  capital   | "Error"
  similar   | "ra_error"
  untitled  | ""
}

test "no other columns change what's read, wherever they are" (others: List<(Other, u8)>) {
  var columns: List<(Text, Text)> = [("name", "Vega"), ("ra", "2"), ("dec", "10"), ("mag", "3")]
  for (other, place) in others {
    columns.insert(Int(place) % (columns.size + 1), (other.title, "7"))
  }

  (header, row) = (columns.map(column => column.0), columns.map(column => column.1))
  expect parse("{header.join(",")}\n{row.join(",")}") == [star("Vega", 30.0, 10.0, 3000)]
}

test "a mistake is reported with its line" {
  start = "name,ra,dec,mag\nA,1,2,3\n\n"
  expect mistake_in("{start}B,101.3,2,3")
    == "4: ra has to be hours from 0 to 24 (for degrees, call the column ra_deg)"
  expect mistake_in("{start}B,1,{each("90.1", "-91", "", "north")},3")
    == "4: dec has to be degrees from -90 to 90"
  expect mistake_in("{start}B,1,2,{each("nan", "inf", "", "99.9")}")
    == "4: mag has to be a number from -30 to 30"
  expect mistake_in("{start}B,1,2").starts_with("4: ")
  expect mistake_in("ra_deg,dec,mag\n361,0,0") == "2: ra_deg has to be degrees from 0 to 360"
}

test "a list needs its columns and a star" {
  expect mistake_in("") == "1: no column is called ra"
  expect mistake_in("ra,dec\n1,2\n") == "1: no column is called mag"
  expect mistake_in("ra,RA,dec,mag\n1,2,3,4\n") == "1: two columns are called ra"
  expect mistake_in("ra,dec,mag\n") == "1: the list has no stars"
}

test "a row is read just when each number is in range" (ra: i8, dec: i8, mag: i8) {
  text = "ra,dec,mag\n{ra},{dec},{mag}"
  if 0 <= ra <= 24 and -90 <= dec <= 90 and -30 <= mag <= 30 {
    expect parse(text) == [star("", F64(ra) * 15.0, F64(dec), Int(mag) * 1000)]
  } else {
    expect parse(text) fails Mistake { line: 2, .. }
  }
}

// What can come before a mistake. Not every row is one line.
table Filler        | text: Str           | lines: Int {
  plain             | "A,1,2,3\n"         | 1
  from_windows      | "A,1,2,3\r\n"       | 1
  blank             | "\n"                | 1
  name_on_two_lines | "\"A,\nB\",1,2,3\n" | 2
}

test "the first mistake is reported with its line, whatever is around it" (
  before: List<Filler>,
  after: List<Filler>,
) {
  mistake = each("B,24.1,2,3", "B,1,-90.1,3", "B,1,2,", "B,1,2", "B,1,2,3,5", ",,,", "B\"B,1,2,3")
  (start, end) = (before.map(row => row.text).join(""), after.map(row => row.text).join(""))
  line = 2 + before.sum(row => row.lines)
  expect mistake_in("name,ra,dec,mag\n{start}{mistake}\n{end}C,99,2,3").starts_with("{line}: ")
}

test "a list with both columns is read by its hours" {
  expect parse("ra_deg,ra,dec,mag\n10,2,0,0") == [star("", 30.0, 0.0, 0)]
}

test "a magnitude is read to the nearest thousandth" {
  expect parse("ra,dec,mag\n0,0,1.0014\n0,0,1.0016\n0,0,−1.0016").map(read => read.magnitude)
    == [1001, 1002, -1002]
}

test "a pair of ditto marks doesn't swallow a star" {
  text = """
    name,ra,dec,mag,in
    Betelgeuse,5.9,7.4,0.5,Orion
    Rigel,5.2,-8.2,0.1,"
    Bellatrix,5.4,6.3,1.6,"
    """
  expect mistake_in(text) == "3: a quote runs on into another star's line"
}

test "wherever two quotes are put, each line gives its star or the first quote is reported" {
  var lines: List<List<Text>> = [["name", "ra", "dec", "mag", "note"]]
  note = each("", "x")
  for name in ["A", "B", "C"] { lines.push([name, "1", "2", "3", note]) }
  opening = each(0..20)
  closing = each(opening..20)
  lines[opening / 5][opening % 5].insert(0, "\"")
  lines[closing / 5][closing % 5].add("\"")

  text = lines.map(cells => cells.join(",")).join("\n")
  if opening == closing {
    expect parse(text).map(read => read.name) == ["A", "B", "C"]
  } else {
    expect parse(text) fails Mistake { .. }

    // A header with two names run together may only show as the next row's having too many cells.
    if opening >= 5 { expect mistake_in(text).starts_with("{opening / 5 + 1}: ") }
  }
}

test "a note may have commas and several lines" {
  expect parse("ra,dec,mag,note\n1,2,3,\"red, variable,\nand, in 1920, measured\"\n")
    == [star("", 15.0, 2.0, 3000)]
}

// Python and spreadsheets write a number this small with an exponent.
test "a star just past 0 hours, or just off the equator, is read" {
  expect parse("ra_deg,dec,mag\n9e-05,-6.1E-05,3") == [star("", 0.00009, -0.000061, 3000)]
}

test "the space around a name isn't part of it" {
  expect parse("name,ra,dec,mag\n Al Nair\u{a0},0,0,0")[0].name == "Al Nair"
}
