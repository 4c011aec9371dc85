// Where the dates and the hours go around the wheel, as angles of the projection.
//
// The sky is right when the star disc has been turned by the sidereal time. So each date is put
// where `hour_angle - date_angle` comes to that. The longitude and the time zone go into the hours
// alone, which lets one star disc serve every town on a latitude.

import ./calendar { days_in_year }
import ./clocks { Offset }
import ./projection { rounding_margin }

// Degrees east of Greenwich.
pub type Longitude = F64 where -180.0 <= it <= 180.0, "has to be degrees from -180 to 180"

pub const degrees_per_day = 360.0 / F64(days_in_year)
const degrees_per_hour = 15.0

// Greenwich sidereal time as 1 January begins, in degrees. The true value swings by 0.4 either way
// between leap years. This one makes the errors average out over the 2030s.
const new_year_sidereal_time = 100.7

// Returns the middle of a day's division on the star disc, where day 0 is 1 January. A division
// stands for a whole night, so it's set for the midnight that ends the day.
pub fn date_angle(day: Int) -> F64 { -(new_year_sidereal_time + F64(day + 1) * degrees_per_day) }

// Returns the day whose division is at an angle on the star disc. On a border, that's the later
// day.
pub fn day_at(angle: F64) -> Int {
  claim 0 <= result < 365 and (days_to(angle) - result) % 365 == 0

  days_to(angle).floor_mod(days_in_year)
}

// Counts on from 1 January, or back from it, without starting again each year.
fn days_to(angle: F64) -> Int {
  claim if angle.abs() <= 1000.0 { (angle - date_angle(result)).abs() <= 180.0 / 365.0 + 1e-9 }

  divisions = (date_angle(0) - angle + rounding_margin) / degrees_per_day
  (divisions + 0.5).floor().to_int() else panic("the angle is within a few turns")
}

// Returns where a time on the town's clocks is on the cover.
pub fn hour_angle(hour: F64, longitude: Longitude, offset: Offset) -> F64 {
  // The sky gains a day's division on the clock in 24 hours, and a share of one in the offset.
  sidereal_degrees_per_hour = degrees_per_hour + degrees_per_day / 24.0
  hour * degrees_per_hour + longitude - offset.hours() * sidereal_degrees_per_hour
}

// Returns how many hours the clocks are ahead of the mean sun, from -12 to 12.
pub fn hours_ahead_of_sun(longitude: Longitude, offset: Offset) -> F64 {
  (offset.hours() - longitude / degrees_per_hour + 12.0).floor_mod(24.0) - 12.0
}
