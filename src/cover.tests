import ./almanac
import ./printout { degrees_apart }
import ./sky { Position }

const latitudes: [F64] = [-90.0, -33.87, -0.2, 0.0, 8.0, 40.4, 59.9, 66.0, 78.2, 90.0]

fn cover_at(latitude: Latitude, summer: Offset? = none) -> Text {
  settings = Clocks { standard: Offset { minutes: 60 }, summer }
  svg(Town { name: "Ash & Elm", latitude, longitude: -3.7, clocks: settings })
}

test "summer time gets a second row of hours" {
  expect cover_at(40.4).count(":00</text>") == 24
  expect cover_at(40.4).contains("Hours are in UTC+1.")
  with_summer = cover_at(40.4, Offset { minutes: 120 })
  expect with_summer.count(":00</text>") == 48
  expect with_summer.contains("Outer hours are UTC+1. Inner hours are summer time, UTC+2.")
}

test "the legend is left off where the window takes its room" {
  expect cover_at(40.4).contains(">Ash &amp; Elm<")
  expect cover_at(90.0).contains("<g id='legend' fill='{navy}'>\n</g>")
  expect cover_at(90.0).contains(">Cover for 90° N, 3.7° W</text>")
}

test "any latitude can be drawn" (latitude: Latitude) {
  expect not cover_at(latitude).lower_ascii().contains("nan")
}

test "on clear film, the cover is painted just where the cardboard would be" {
  printed = printout.read(cover_at(each(latitudes)))
  (edge, opening) = (printed.only("edge"), printed.only("window"))
  for column in -24..24 {
    for row in -24..24 {
      spot = Point { x: 4.0 * F64(column) + 1.0, y: 4.0 * F64(row) + 1.0 }
      expect (printed.paint_at(spot) is not none)
        == (edge.encloses(spot) and not opening.encloses(spot))
    }
  }
}

test "all the writing on the cover is on the part that's kept" {
  printed = printout.read(cover_at(F64(each(-90..91)), Offset { minutes: 120 }))
  (edge, opening) = (printed.only("edge"), printed.only("window"))
  for mark in ["hours", "summer-hours", "compass", "legend"].flat_map(id => printed.layer(id)) {
    [:writing(middle, turn, size)] = mark.outlines else panic("it's text")

    // A letter is about half as wide as the font's size, and a capital is two thirds as tall.
    half_width = F64(mark.words.char_count()) * size / 4.0
    for right in [-half_width, 0.0, half_width] {
      for down in [-size / 3.0, size / 3.0] {
        spot = printout.step(middle, turn, right, down)
        expect edge.encloses(spot) and not opening.encloses(spot)
      }
    }
  }
}

test "the legend stays clear of the directions" {
  printed = printout.read(cover_at(F64(each(-90..91))))
  for line in printed.layer("legend") {
    for direction in printed.layer("compass") {
      expect line.middle().y < direction.middle().y - 3.0
    }
  }
}

test "a town's name of any length stays inside the hour ring" {
  name = "N".repeat(each(1..80))
  settings = Clocks { standard: Offset { minutes: 0 } }
  printed = printout.read(svg(Town { name, latitude: 50.0, longitude: 0.0, clocks: settings }))
  [:writing(middle, turn, size)] = printed.layer("legend")[0].outlines else panic("it's text")

  // Capitals average up to 0.7 of the font's size in width.
  corner = printout.step(middle, turn, F64(name.size) * size * 0.35, -size / 3.0)
  expect printed.paint_at(corner) == pale_blue
}

type WholeLongitude = Int where -180 <= it <= 180
type QuarterHours = Int where -48 <= it <= 52

test "each hour is at its tick, with three shorter ticks on the way to the next" (
  longitude: WholeLongitude,
  quarter_hours: QuarterHours,
) {
  (latitude, summer_quarters) = each((51.5, 4), (-31.5, 2))
  settings = Clocks {
    standard: Offset { minutes: 15 * quarter_hours },
    summer: Offset { minutes: 15 * (quarter_hours + summer_quarters) },
  }

  printed =
    printout.read(svg(Town { name: "", latitude, longitude: F64(longitude), clocks: settings }))
  (ticks, standard, summer) =
    (printed.only("ticks").lines(), printed.layer("hours"), printed.layer("summer-hours"))
  expect (ticks.size, standard.size, summer.size) == (96, 24, 24)

  lengths = ticks.map(tick => tick[0].distance_to(tick[1]))
  for at, tick in ticks {
    expect tick.size == 2 and degrees_apart(tick[0], tick[1]) < 0.01
    expect degrees_apart(tick[1], ticks[(at + 1) % 96][1]).is_near(3.75, 0.01)
    if at % 4 != 0 { expect 1.0 < lengths[at] < lengths[at - at % 4] - 0.5 }
  }

  for hour in 0..24 {
    expect standard[hour].words == "{hour.zero_pad(2)}:00"
      and summer[hour].words == standard[hour].words
    expect degrees_apart(standard[hour].middle(), ticks[4 * hour][1]) < 0.01

    // The sky gains 0.04 degrees on the clock in the hour that summer time skips.
    summer_tick = ticks[(4 * hour - summer_quarters).floor_mod(96)]
    expect degrees_apart(summer[hour].middle(), summer_tick[1]) < 0.05

    // The legend calls the inner row summer time.
    expect summer[hour].middle().radius() < standard[hour].middle().radius() - 2.8
  }
}

test "each direction is written upright, just below the stars that are low in that direction" {
  latitude = F64(each(-90..91))
  labels = printout.read(cover_at(latitude)).layer("compass")
  expect labels.size == 8
  for (name, azimuth) in [
    ("NORTH", 0.0),
    ("EAST", 90.0),
    ("SOUTH", 180.0),
    ("WEST", 270.0),
    ("NE", 45.0),
    ("SE", 135.0),
    ("SW", 225.0),
    ("NW", 315.0),
  ] {
    // A hair above the horizon, since at the equator a pole would have no hour angle.
    (declination, hour_angle) = almanac.seen_at(latitude, 0.001, azimuth)
    star = Projection { latitude }.place(Position { right_ascension: -hour_angle, declination })
    label = labels.first_where(mark => mark.words == name) else panic("{name} is missing")
    [:writing(middle, turn, _)] = label.outlines else panic("it's text")
    expect printout.step(middle, turn, 0.0, -2.4).distance_to(star) < 0.01
  }
}
