// The rectangle that a piece of writing takes up on the star disc. Writing is upright when it's
// below the pole, so each rectangle has its own slant.

import ./plane { Point }
import ./projection { sky_radius }
import ./window

// `down` is a step of 1 mm away from the pole.
pub data Footprint { middle: Point, down: Point, half_width: F64, half_height: F64 }

// Returns none if the writing would leave the sky, or lie under the cover's hub.
pub fn at(middle: Point, width: F64, height: F64) -> Footprint? {
  (radius, half_width, half_height) = (middle.radius(), width / 2.0, height / 2.0)
  fits =
    radius - half_height > window.hub_radius and half_width.hypot(radius + half_height) < sky_radius
  if not fits { return none }
  Footprint {
    middle,
    down: Point { x: middle.x / radius, y: middle.y / radius },
    half_width,
    half_height,
  }
}

// Returns the point that's this far from the middle, as a reader of the writing sees it.
pub fn Footprint.point(self, right: F64, down: F64) -> Point {
  Point {
    x: @middle.x + right * @down.y + down * @down.x,
    y: @middle.y - right * @down.x + down * @down.y,
  }
}

// This undoes `point`.
pub fn Footprint.offset(self, point: Point) -> Point {
  (x, y) = (point.x - @middle.x, point.y - @middle.y)
  Point { x: x * @down.y - y * @down.x, y: x * @down.x + y * @down.y }
}

// Returns the part that has ink in any font. The width allows for the widest, so the ends of a long
// name may be blank.
pub fn Footprint.core(self) -> Footprint {
  Footprint { ..self, half_width: min(@half_width, max(2.0, 0.6 * @half_width)) }
}

pub fn Footprint.grown(self, margin: F64) -> Footprint {
  Footprint { ..self, half_width: @half_width + margin, half_height: @half_height + margin }
}

// Returns the least x and y of any part, and the greatest.
pub fn Footprint.bounds(self) -> (Point, Point) {
  x = @half_width * @down.y.abs() + @half_height * @down.x.abs()
  y = @half_width * @down.x.abs() + @half_height * @down.y.abs()
  (Point { x: @middle.x - x, y: @middle.y - y }, Point { x: @middle.x + x, y: @middle.y + y })
}

// Returns 0 for a point inside.
pub fn Footprint.distance_to(self, point: Point) -> F64 { @gap_to(point).radius() }

pub fn Footprint.is_within(self, reach: F64, point: Point) -> Bool {
  @gap_to(point).is_within(reach, plane.center)
}

fn Footprint.gap_to(self, point: Point) -> Point {
  Point { x, y } = @offset(point)
  Point { x: max(x.abs() - @half_width, 0.0), y: max(y.abs() - @half_height, 0.0) }
}

// Returns where a line from the middle to a point outside crosses the border.
pub fn Footprint.exit_toward(self, point: Point) -> Point {
  Point { x, y } = @offset(point)
  share = min(@half_width / x.abs(), @half_height / y.abs())
  @point(share * x, share * y)
}

// A line misses a rectangle just if it's wholly beyond a side, or has all the corners on one hand.
pub fn Footprint.is_crossed(self, from: Point, to: Point) -> Bool {
  (a, b) = (@offset(from), @offset(to))
  min(a.x, b.x) <= @half_width
    and max(a.x, b.x) >= -@half_width
    and min(a.y, b.y) <= @half_height
    and max(a.y, b.y) >= -@half_height
    and (a.x * b.y - a.y * b.x).abs()
      <= @half_width * (b.y - a.y).abs() + @half_height * (b.x - a.x).abs()
}

// Two rectangles are apart just if one is wholly beyond a side of the other.
pub fn Footprint.overlaps(self, other: Footprint) -> Bool {
  not @has_beyond_a_side(other) and not other.has_beyond_a_side(self)
}

fn Footprint.has_beyond_a_side(self, other: Footprint) -> Bool {
  Point { x, y } = @offset(other.middle)
  cosine = (@down.x * other.down.x + @down.y * other.down.y).abs()
  sine = (@down.x * other.down.y - @down.y * other.down.x).abs()
  x.abs() > @half_width + cosine * other.half_width + sine * other.half_height
    or y.abs() > @half_height + sine * other.half_width + cosine * other.half_height
}
