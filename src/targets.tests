import time
import ./almanac
import ./sky { Position }

fn target(right_ascension: F64, declination: F64) -> Target {
  Target { name: "T", kind: :other, position: Position { right_ascension, declination } }
}

fn at_greenwich(hour: Hour) -> Meeting {
  Meeting { hour, longitude: 0.0, offset: Offset { minutes: 0 } }
}

fn entry_of(only: Target, latitude: projection.Latitude, meeting: Meeting) -> Entry {
  enter([only], Projection { latitude }, meeting)[0] else panic("it rises")
}

test "only the targets that rise are numbered" {
  listed = [-60.0, 10.0, -40.0, 10.0, 80.0].map(declination => target(0.0, declination))
  entries = enter(listed, Projection { latitude: 50.0 }, at_greenwich(21))
  expect entries.map(entry => entry?.number else 0) == [0, 1, 0, 2, 3]
}

// These are all the borders that a decimal can name exactly, at midnight in Greenwich.
test "a target on the border between two days takes the following one" {
  (right_ascension, before, after) = each(
    (136.7, "5 February", "6 February"),
    (208.7, "19 April", "20 April"),
    (280.7, "1 July", "2 July"),
    (352.7, "12 September", "13 September"),
    (64.7, "24 November", "25 November"),
  )
  hour = each(0..24)
  on_border = (right_ascension + 15.0 * F64(hour)).floor_mod(360.0).round_to(1)
  expect entry_of(target(on_border, 0.0), 50.0, at_greenwich(hour)).date.label() == after
  expect entry_of(target(on_border - 1e-6, 0.0), 50.0, at_greenwich(hour)).date.label() == before
}

test "a height of just half a degree over is rounded up, however the angles were rounded" {
  (hundredths, side) = (each(0..100), each(1.0, -1.0))
  latitude = side * F64(5100 + hundredths) / 100.0
  for (from_zenith, height) in [(-8950, 1), (-8951, 0), (-5650, 34), (-50, 90), (2550, 65)] {
    declination = side * F64(5100 + hundredths + from_zenith) / 100.0
    expect entry_of(target(0.0, declination), latitude, at_greenwich(21)).height == height
  }
}

type WholeLatitude = Int where -90 <= it <= 90
type WholeLongitude = Int where -180 <= it <= 180
type QuarterHours = Int where -48 <= it <= 56
type Hundredths = Int where 0 <= it <= 36_000
type NightHour = Int where 18 <= it <= 30

// The wheel is within a degree of the real sky, and half a division is half a degree more.
test "on its date, at the hour, a target is on the real meridian and at its height" (
  latitude: WholeLatitude,
  longitude: WholeLongitude,
  quarter_hours: QuarterHours,
  hundredths: Hundredths,
  declination: WholeLatitude,
  hour: NightHour,
) {
  offset = Offset { minutes: quarter_hours * 15 }
  meeting = Meeting { hour: hour % 24, longitude: F64(longitude), offset }
  sought = target(F64(hundredths) / 100.0, F64(declination))
  highest = almanac.altitude(F64(latitude), F64(declination), 0.0)
  some(entry) = enter([sought], Projection { latitude: F64(latitude) }, meeting)[0] else {
    expect highest < 1e-6
    return
  }

  date = time.Date.of(2030, Int(entry.date.month) + 1, entry.date.number) else panic("it's a day")
  moment = date.start_of_day() + 1h * hour - 1m * offset.minutes
  past_meridian = almanac.sidereal_time(moment, F64(longitude)) - sought.position.right_ascension
  expect ((past_meridian + 180.0).floor_mod(360.0) - 180.0).abs() < 1.5
  expect F64(entry.height).is_near(highest, 1e-5)
}
