import ./almanac
import ./angles

type WholeLatitude = Int where -90 <= it <= 90
type WholeAngle = Int where -360 <= it <= 360

fn at(right_ascension: F64, declination: F64) -> Position {
  Position { right_ascension, declination }
}

test "the visible pole is at the center" {
  expect Projection { latitude: 52.0 }.place(at(40.0, 90.0)).radius() == 0.0
  expect Projection { latitude: -34.0 }.place(at(40.0, -90.0)).radius() == 0.0
}

// The bottom of the chart faces the equator. Facing south, east is on the left.
test "the sky isn't mirrored: a greater right ascension is to the east" {
  expect Projection { latitude: 52.0 }.place(at(10.0, 0.0)).x < 0.0
  expect Projection { latitude: -34.0 }.place(at(10.0, 0.0)).x > 0.0
}

test "a star that only touches the horizon doesn't rise" {
  expect not Projection { latitude: 52.0 }.rises(at(0.0, -38.0))
  expect Projection { latitude: 52.0 }.rises(at(0.0, -37.99))
  expect not Projection { latitude: -34.0 }.rises(at(0.0, 56.0))
  expect Projection { latitude: -34.0 }.rises(at(0.0, 55.99))
}

test "a star that only touches the horizon doesn't rise by a rounding error" {
  declination = angles.parse("-89:52:12") else panic("it's -89.87")
  expect not Projection { latitude: 0.13 }.rises(at(0.0, declination))
}

test "a star rises if it's ever up, and then it fits on the disc" (
  latitude: WholeLatitude,
  whole_declination: WholeLatitude,
) {
  projection = Projection { latitude: F64(latitude) }
  star = at(0.0, F64(whole_declination) * 0.999)
  is_ever_up = List
    .filled_by(24, hour => F64(hour) * 15.0)
    .any(hour_angle => almanac.altitude(F64(latitude), star.declination, hour_angle) > 1e-9)
  expect projection.rises(star) == is_ever_up
  if is_ever_up { expect projection.place(star).radius() < sky_radius }
}

test "the stars inside the horizon are those that are up" (
  latitude: WholeLatitude,
  declination: WholeLatitude,
  hour_angle: WholeAngle,
) {
  altitude = almanac.altitude(F64(latitude), F64(declination), F64(hour_angle))
  if altitude.abs() < 1e-6 { return }  // It's on the line.
  projection = Projection { latitude: F64(latitude) }
  is_inside =
    projection.declination_radius(F64(declination)) < projection.horizon_radius(F64(hour_angle))
  expect is_inside == (altitude > 0.0)
}
