// Lays the sky out on the paper, for both discs.
//
// The visible pole is at the center, and a star's distance from it is in proportion to its angle
// from the pole. Angles around the center are in degrees. They start straight down, and grow the
// way that the sky turns: counterclockwise in the north, and clockwise in the south. On the cover
// that angle is the hour angle, and the star disc is drawn as it stands at sidereal time 0.

import ./plane { Point }
import ./sky { Position }

// The radius of the circle of stars that just touch the horizon, in millimeters.
pub const sky_radius = 70.0

// In degrees. It's far more than reading an angle can lose, and far less than a catalog can tell.
pub const rounding_margin = 1e-10

// Degrees north of the equator.
pub type Latitude = F64 where -90.0 <= it <= 90.0, "has to be degrees from -90 to 90"

pub data Projection { latitude: Latitude }

// A wheel for the equator is drawn as a northern one.
pub fn Projection.is_southern(self) -> Bool { @latitude < 0.0 }

fn Projection.side(self) -> F64 {
  if @is_southern() { -1.0 } else { 1.0 }
}

pub fn Projection.millimeters_per_degree(self) -> F64 { sky_radius / (180.0 - @latitude.abs()) }

pub fn Projection.point(self, angle: F64, radius: F64) -> Point {
  radians = angle.to_radians()
  Point { x: @side() * radius * radians.sin(), y: radius * radians.cos() }
}

pub fn Projection.declination_radius(self, declination: F64) -> F64 {
  (90.0 - @side() * declination) * @millimeters_per_degree()
}

// Returns where a position is on the star disc.
pub fn Projection.place(self, position: Position) -> Point {
  @point(-position.right_ascension, @declination_radius(position.declination))
}

// A star is highest on the meridian, where this difference is its angle from the zenith.
pub fn Projection.rises(self, position: Position) -> Bool {
  // The textbook's rule: a star rises if it's farther from the hidden pole than that pole is below
  // the horizon. One that only touches the horizon doesn't, however its numbers were rounded. So at
  // the equator, neither pole rises.
  spec depth = @latitude.abs()
  spec from_hidden_pole = 90.0
    + if @latitude < 0.0 { -position.declination } else { position.declination }
  claim if position.is_on_sky() and from_hidden_pole <= depth + 1e-12 { not result }
  claim if position.is_on_sky() and from_hidden_pole >= depth + 180.0 - 1e-12 { not result }
  claim if position.is_on_sky() and depth + 1e-9 < from_hidden_pole < depth + 180.0 - 1e-9 {
    result
  }

  // The disc has room for each star that rises.
  spec radius = @declination_radius(position.declination)
  claim if position.is_on_sky() and result { 0.0 <= radius <= sky_radius + 1e-9 }

  (@latitude - position.declination).abs() < 90.0 - rounding_margin
}

// Returns the degrees above the horizon at the meridian, to the nearest whole one, with halves up.
pub fn Projection.greatest_height(self, position: Position) -> Int {
  claim if position.is_on_sky() {
    (F64(result) - (90.0 - (@latitude - position.declination).abs())).abs() <= 0.5 + 1e-9
  }

  // No target that rises is said to be below the horizon, or past the zenith.
  claim if position.is_on_sky() and @rises(position) { 0 <= result <= 90 }

  height = 90.0 - (@latitude - position.declination).abs()
  prove if @rises(position) { 0.0 <= height <= 90.0 }
  rounded = (height + 0.5 + rounding_margin).floor()
  prove if 0.0 <= height <= 90.0 { 0.0 <= rounded <= 90.0 }
  rounded.to_int() else panic("the position is on the sky")
}

// Returns how far the horizon is from the center, at an angle on the cover.
pub fn Projection.horizon_radius(self, hour_angle: F64) -> F64 {
  latitude = @latitude.abs().to_radians()
  from_pole = latitude.sin().atan2(-latitude.cos() * hour_angle.to_radians().cos())
  from_pole.to_degrees() * @millimeters_per_degree()
}
