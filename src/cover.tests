fn cover_at(latitude: Latitude, summer: Offset? = none) -> Text {
  settings = Clocks { standard: Offset { minutes: 60 }, summer }
  svg(Town { name: "Ash & Elm", latitude, longitude: -3.7, clocks: settings })
}

test "summer time gets a second row of hours" {
  expect cover_at(40.4).count(":00</text>") == 24
  with_summer = cover_at(40.4, Offset { minutes: 120 })
  expect with_summer.count(":00</text>") == 48
  expect with_summer.contains("Outer hours are UTC+1. Inner hours are summer time, UTC+2.")
}

test "the legend is left off where the window takes its room" {
  expect cover_at(40.4).contains(">Ash &amp; Elm<")
  expect cover_at(90.0).contains("<g id='legend' fill='{navy}'>\n</g>")
  expect cover_at(90.0).contains(">Cover for 90° N, 3.7° W</text>")
}

test "any latitude can be drawn" (latitude: Latitude) {
  expect not cover_at(latitude).lower_ascii().contains("nan")
}
