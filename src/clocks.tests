// Returns the labels of a zone's settings in 2025.
fn settings(name: Str) -> Text {
  clocks = find(name, Moment.from_seconds(1_735_689_600)) else return "unknown"
  summer = clocks.summer else return clocks.standard.label()
  "{clocks.standard.label()} {summer.label()}"
}

test "an offset is taken as it is" {
  expect settings(each("0", "UTC", "UTC+0")) == "UTC"
  expect settings(each("+5:30", "5.5", "UTC+05:30")) == "UTC+5:30"
  expect settings(each("-3:30", "UTC−3:30")) == "UTC−3:30"
}

test "a named zone has its summer time, in either hemisphere" {
  expect settings("Asia/Kathmandu") == "UTC+5:45"
  expect settings("America/Denver") == "UTC−7 UTC−6"
  expect settings("Australia/Lord_Howe") == "UTC+10:30 UTC+11"

  // The database calls Ireland's winter the exception.
  expect settings("Europe/Dublin") == "UTC UTC+1"
}

// In 1947, London had 134 days of UTC, 112 of UTC+1 and 119 of UTC+2.
test "a zone with three settings gets its commonest two" {
  expect find("Europe/London", Moment.from_seconds(-725_846_400))
    == Clocks { standard: Offset { minutes: 0 }, summer: Offset { minutes: 120 } }
}

test "what isn't a zone is refused" {
  expect settings(each("", "Mars/Olympus", "+15", "-13", "5.30", "+0530")) == "unknown"
}
