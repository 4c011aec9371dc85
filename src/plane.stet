// Points on the paper, in millimeters from the center of the wheel. As in SVG, y grows downward.

pub data Point { x: F64, y: F64 }

pub const center = Point { x: 0.0, y: 0.0 }

pub fn Point.distance_to(self, other: Point) -> F64 { (@x - other.x).hypot(@y - other.y) }

// This takes no square root, since it may be asked of every star on the disc.
pub fn Point.is_within(self, reach: F64, other: Point) -> Bool {
  (x, y) = (@x - other.x, @y - other.y)
  x * x + y * y <= reach * reach
}

// Returns the point that's this far along the way to another.
pub fn Point.toward(self, other: Point, distance: F64) -> Point {
  share = distance / @distance_to(other)
  Point { x: @x + share * (other.x - @x), y: @y + share * (other.y - @y) }
}

// Returns the nearest point of the straight line between two others, which have to differ.
pub fn Point.nearest_between(self, start: Point, end: Point) -> Point {
  (x, y) = (end.x - start.x, end.y - start.y)
  share = (((@x - start.x) * x + (@y - start.y) * y) / (x * x + y * y)).clamp(0.0, 1.0)
  Point { x: start.x + share * x, y: start.y + share * y }
}

pub fn Point.radius(self) -> F64 { @distance_to(center) }

// Returns the degrees clockwise from straight down to this point, as SVG's rotate counts them.
pub fn Point.turn(self) -> F64 { (-@x).atan2(@y).to_degrees() }

// Returns the column and row of the square that holds this point, in a grid whose squares have this
// size. The center is in the middle of a square, so that the pole's stars aren't shared among four.
pub fn Point.square(self, size: F64) -> (Int, Int) {
  column = (@x / size).round().to_int() else panic("the point is on the paper")
  row = (@y / size).round().to_int() else panic("the point is on the paper")
  (column, row)
}

// Steps of this length make a curve look smooth in print.
pub const longest_step = 1.0

// Follows a curve as its parameter goes from `start` to `end`, and returns points on it. They're at
// most `longest_step` apart, except where the curve jumps.
pub fn follow(start: F64, end: F64, point_at: fn(F64) -> Point) -> List<Point> {
  var points: List<Point> = [point_at(start)], reached = start, pending: List<F64> = [end]
  while pending.pop() is some(next) {
    point = point_at(next)
    is_far = point.distance_to(points[points.size - 1]) > longest_step
    if is_far and (next - reached).abs() > 1e-9 {
      pending.extend([next, (reached + next) / 2.0])
    } else {
      points.push(point)
      reached = next
    }
  }

  points
}
