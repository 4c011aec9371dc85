// Stars, constellation figures and the club's targets, wherever they came from.

// A point of the sky. Both angles are in degrees.
pub data Position { right_ascension: F64, declination: F64 }

pub spec fn Position.is_on_sky(self) -> Bool {
  0.0 <= @right_ascension <= 360.0 and -90.0 <= @declination <= 90.0
}

// A magnitude in thousandths. A larger one is fainter.
pub type Magnitude = Int where -30_000 <= it <= 30_000

// No star is fainter than this.
pub const faintest_possible: Magnitude = 30_000

// The name is empty if the star has none.
pub data Star { name: Text, position: Position, magnitude: Magnitude }

// A stroke is a run of stars, each joined to the next, given by their indexes in the Sky's list.
pub data Figure { name: Text, strokes: List<List<Int>> }

pub data Sky { stars: List<Star>, figures: List<Figure> = [] }

pub type TargetKind = galaxy | cluster | nebula | double | other

// Targets aren't part of a Sky, so they can't change which stars are plotted.
pub data Target { name: Text, kind: TargetKind, position: Position }

// Returns none if the number is out of range.
pub fn to_magnitude(number: F64) -> Magnitude? {
  Magnitude.of(try (number * 1000.0).round().to_int())
}
