// Textbook astronomy for other tests to compare with. It calls none of the program's code.
// The formulas are from Meeus, Astronomical Algorithms, chapters 12, 13 and 17.

// Returns the sidereal time at a longitude, in degrees.
pub fn sidereal_time(moment: Moment, longitude: F64) -> F64 {
  days_since_j2000 = F64(moment.seconds() - 946_728_000) / 86_400.0
  (280.46061837 + 360.98564736629 * days_since_j2000 + longitude).floor_mod(360.0)
}

pub fn altitude(latitude: F64, declination: F64, hour_angle: F64) -> F64 {
  (phi, delta) = (latitude.to_radians(), declination.to_radians())
  sine = phi.sin() * delta.sin() + phi.cos() * delta.cos() * hour_angle.to_radians().cos()
  sine.clamp(-1.0, 1.0).asin().to_degrees()  // Rounding can leave the sine just past 1.
}

// Returns the declination and hour angle of what's seen at an altitude, and at an azimuth from
// north through east.
pub fn seen_at(latitude: F64, height: F64, azimuth: F64) -> (F64, F64) {
  (phi, h, a) = (latitude.to_radians(), height.to_radians(), (azimuth - 180.0).to_radians())
  declination = (phi.sin() * h.sin() - phi.cos() * h.cos() * a.cos()).asin()
  hour_angle = a.sin().atan2(a.cos() * phi.sin() + h.tan() * phi.cos())
  (declination.to_degrees(), hour_angle.to_degrees())
}

// Returns the angle between two stars, each given as its right ascension and declination.
pub fn separation(a: (F64, F64), b: (F64, F64)) -> F64 { 90.0 - altitude(a.1, b.1, a.0 - b.0) }

// Meeus's example 12.a: 13h 10m 46.4s, on 10 April 1987.
expect sidereal_time(Moment.from_seconds(545_011_200), 0.0).is_near(197.6932, 0.001)

// His example 13.b: Venus from Washington.
expect altitude(38.9214, -6.7199, 64.3521).is_near(15.1249, 0.001)
expect seen_at(38.9214, 15.1249, 248.0337).0.is_near(-6.7199, 0.001)
expect seen_at(38.9214, 15.1249, 248.0337).1.is_near(64.3521, 0.001)

// His example 17.a: Arcturus and Spica.
expect separation((213.9154, 19.1825), (201.2983, -11.1614)).is_near(32.7930, 0.001)
