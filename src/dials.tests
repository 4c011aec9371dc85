import time
import ./almanac

type WholeLongitude = Int where -180 <= it <= 180
type QuarterHours = Int where -48 <= it <= 56
type Year = Int where 2025 <= it <= 2050

// From 6 in the evening to 6 the next morning.
type NightHour = Int where 18 <= it <= 30

test "lining up a date with an hour turns the sky to within a degree, on every night" (
  longitude: WholeLongitude,
  quarter_hours: QuarterHours,
  year: Year,
  hour: NightHour,
) {
  offset = Offset { minutes: quarter_hours * 15 }
  hour_mark = hour_angle(F64(hour % 24), F64(longitude), offset)
  for index, day in calendar.rim_days() {
    date = time.Date.of(year, Int(day.month) + 1, day.number) else panic("every year has this day")
    moment = date.start_of_day() + 1h * hour - 1m * offset.minutes
    error = hour_mark - date_angle(index) - almanac.sidereal_time(moment, F64(longitude))
    expect ((error + 180.0).floor_mod(360.0) - 180.0).abs() < 1.0
  }
}

test "clocks are compared with the sun across the date line" {
  expect hours_ahead_of_sun(-7.5, Offset { minutes: 60 }) == 1.5
  expect hours_ahead_of_sun(-157.5, Offset { minutes: 14 * 60 }) == 0.5
}

test "the day at an angle is the one whose division is there" {
  turns = each(-2.0, 0.0, 1.0)
  for day in 0..days_in_year {
    for share in [0.5, 0.0, -0.499] {
      expect day_at(date_angle(day) + share * degrees_per_day + turns * 360.0) == day
    }
  }
}
