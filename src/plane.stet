// Points on the paper, in millimeters from the center of the wheel. As in SVG, y grows downward.

pub data Point { x: F64, y: F64 }

pub const center = Point { x: 0.0, y: 0.0 }

pub fn Point.distance_to(self, other: Point) -> F64 { (@x - other.x).hypot(@y - other.y) }

pub fn Point.radius(self) -> F64 { @distance_to(center) }
