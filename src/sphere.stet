// Moves about the sky along great circles. All angles are in degrees, and a bearing runs from
// north through east.

import ./sky { Position }

pub data Course { bearing: F64, distance: F64 }

// Returns the shortest way from one position to another.
pub fn course(from: Position, to: Position) -> Course {
  (start, end) = (from.declination.to_radians(), to.declination.to_radians())
  apart = (to.right_ascension - from.right_ascension).to_radians()
  east = end.cos() * apart.sin()
  north = start.cos() * end.sin() - start.sin() * end.cos() * apart.cos()
  along = start.sin() * end.sin() + start.cos() * end.cos() * apart.cos()
  Course {
    bearing: east.atan2(north).to_degrees(),
    distance: east.hypot(north).atan2(along).to_degrees(),
  }
}

// Returns where a course leads.
pub fn travel(from: Position, bearing: F64, distance: F64) -> Position {
  (start, heading, arc) =
    (from.declination.to_radians(), bearing.to_radians(), distance.to_radians())
  east = arc.sin() * heading.sin()
  outward = start.cos() * arc.cos() - start.sin() * arc.sin() * heading.cos()
  up = start.sin() * arc.cos() + start.cos() * arc.sin() * heading.cos()
  Position {
    right_ascension: (from.right_ascension + east.atan2(outward).to_degrees()).floor_mod(360.0),
    declination: up.atan2(east.hypot(outward)).to_degrees(),
  }
}
