import ./printout

const latitudes: [F64] = [-90.0, -33.87, -0.2, 0.0, 8.0, 40.4, 59.9, 66.0, 78.2, 90.0]

fn cover_at(latitude: Latitude, summer: Offset? = none) -> Text {
  settings = Clocks { standard: Offset { minutes: 60 }, summer }
  svg(Town { name: "Ash & Elm", latitude, longitude: -3.7, clocks: settings })
}

test "summer time gets a second row of hours" {
  expect cover_at(40.4).count(":00</text>") == 24
  with_summer = cover_at(40.4, Offset { minutes: 120 })
  expect with_summer.count(":00</text>") == 48
  expect with_summer.contains("Outer hours are UTC+1. Inner hours are summer time, UTC+2.")
}

test "the legend is left off where the window takes its room" {
  expect cover_at(40.4).contains(">Ash &amp; Elm<")
  expect cover_at(90.0).contains("<g id='legend' fill='{navy}'>\n</g>")
  expect cover_at(90.0).contains(">Cover for 90° N, 3.7° W</text>")
}

test "any latitude can be drawn" (latitude: Latitude) {
  expect not cover_at(latitude).lower_ascii().contains("nan")
}

test "on clear film, the cover is painted just where the cardboard would be" {
  printed = printout.read(cover_at(each(latitudes)))
  (edge, opening) = (printed.only("edge"), printed.only("window"))
  for column in -24..24 {
    for row in -24..24 {
      spot = Point { x: 4.0 * F64(column) + 1.0, y: 4.0 * F64(row) + 1.0 }
      expect (printed.paint_at(spot) is not none)
        == (edge.encloses(spot) and not opening.encloses(spot))
    }
  }
}

test "all the writing on the cover is on the part that's kept" {
  printed = printout.read(cover_at(F64(each(-90..91)), Offset { minutes: 120 }))
  (edge, opening) = (printed.only("edge"), printed.only("window"))
  for mark in ["hours", "summer-hours", "compass", "legend"].flat_map(id => printed.layer(id)) {
    [:writing(middle, turn, size)] = mark.outlines else panic("it's text")

    // A letter is about half as wide as the font's size, and a capital is two thirds as tall.
    half_width = F64(mark.words.char_count()) * size / 4.0
    for right in [-half_width, 0.0, half_width] {
      for down in [-size / 3.0, size / 3.0] {
        spot = printout.step(middle, turn, right, down)
        expect edge.encloses(spot) and not opening.encloses(spot)
      }
    }
  }
}
