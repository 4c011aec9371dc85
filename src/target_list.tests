import ./sky { Position }

const header = "name,kind,ra,dec\n"

fn target(name: Str, kind: TargetKind, right_ascension: F64, declination: F64) -> Target {
  Target { name, kind, position: Position { right_ascension, declination } }
}

fn mistake_in(text: Str) -> Text {
  _ = parse(text) catch e { return "{e.line}: {e.message}" }
  "none"
}

test "targets are read in order, and names and places may repeat" {
  expect parse("{header}M45,cluster,3:48,+24:15\nM45,nebula,3.8,24.25\n")
    == [target("M45", :cluster, 57.0, 24.25), target("M45", :nebula, 57.0, 24.25)]
}

test "columns are found by name, and mag is ignored like any other" {
  expect parse("\u{feff}DEC,mag, Kind,ra_deg,mag,name\r\n-62,dark, Other ,192,,\" Sack, the \"\r\n")
    == [target("Sack, the", :other, 192.0, -62.0)]
}

test "a kind is read in capitals or not" {
  kind = each(TargetKind.all)
  expect parse("{header}A,{each("{kind.name}", kind.name.upper_ascii())},1,2")[0].kind == kind
}

test "a mistake is reported with its line" {
  start = "{header}A,other,1,2\n\n"
  expect mistake_in("{start}B,{each("comet", "", "galaxy cluster")},1,2")
    == "4: kind has to be galaxy, cluster, nebula, double or other"
  expect mistake_in("{start}B,other,1,91") == "4: dec has to be degrees from -90 to 90"
  expect mistake_in("{start}B,other,25,2").starts_with("4: ra has to be hours")
  expect mistake_in("{start}B,other,1").starts_with("4: a row has")
  expect mistake_in("{start}B\"B,other,1,2").starts_with("4: ")
}

test "a target needs a name of one line" {
  name = each("", " \u{a0}", "\"A\nB\"", "\"A\r\nB\"", "\"A\rB\"", "A\u{b}B", "A\u{2028}B")
  expect mistake_in("{header}{name},other,1,2") == "2: a target needs a name of one line"
}

test "a list needs its columns and a target" {
  expect mistake_in("kind,ra,dec\nother,1,2") == "1: no column is called name"
  expect mistake_in("name,ra,dec,mag\nA,1,2,3") == "1: no column is called kind"
  expect mistake_in("name,kind,KIND,ra,dec\n") == "1: two columns are called kind"
  expect mistake_in(header) == "1: the list has no targets"
}

test "a pair of ditto marks doesn't swallow a target" {
  expect mistake_in("name,kind,ra,dec,in\nM65,galaxy,11,13,\"\nM66,galaxy,11,13,\"\n")
    == "2: a quote runs on into another target's line"
}

test "a 121st target is a mistake on its line" {
  full = header + "A,other,1,2\n".repeat(120)
  expect parse("{full}\n").size == 120
  expect mistake_in("{full}\nB,other,1,2\nC,comet,1,2") == "123: a wheel has 120 targets at most"
}
