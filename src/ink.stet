// A map of what's drawn where on the star disc, for finding the emptiest place to write.

import ./footprint { Footprint }
import ./plane { Point }
import ./projection { sky_radius }

// What it costs for writing to cover this, and for each step of a line that crosses it. A cost is
// the millimeters that a label would move to avoid it. A later row hides an earlier one.
pub table Ink | covering: F64 | crossing: F64 {
  blank       | 0.0           | 0.0
  faint       | 0.0           | 0.1
  leader      | 30.0          | 0.5
  bright      | 200.0         | 1.5
  owner       | 300.0         | 1.5
  writing     | 1000.0        | 5.0
}

// Writing may cover faint stars or lines if there's no better place. Each step on one costs a
// little, but never so much in all that a name is left off.
const clutter_cost = 0.25
const most_clutter = 6.0

// In a huge heap a number has to lie across leaders, and the fewer there are, the better it reads.
const tangle_cost = 2.0

// The map has square cells of this many millimeters, and reaches a little beyond the sky.
const cell_size = 0.5
const edge = sky_radius + 3.0
const cells_across = (2.0 * edge / cell_size).to_int() else panic("it's a small number")

// No cell falls between steps of this length, at any slant.
const longest_step = 0.7 * cell_size

pub type InkMap { cells: List<Ink> }

pub fn InkMap.new() -> InkMap {
  InkMap { cells: List.filled(cells_across * cells_across, Ink.blank) }
}

pub fn InkMap.at(self, point: Point) -> Ink { @cells[cell_at(point)] }

pub fn InkMap.add_dot(edit self, center: Point, radius: F64, ink: Ink) {
  offsets = steps(radius)
  for x in offsets {
    for y in offsets {
      if x.hypot(y) <= radius + longest_step / 2.0 {
        @add(Point { x: center.x + x, y: center.y + y }, ink)
      }
    }
  }
}

pub fn InkMap.add_leader(edit self, from: Point, to: Point) {
  for point in along(from, to) { @add(point, :leader) }
}

pub fn InkMap.add_writing(edit self, area: Footprint) {
  downs = steps(area.half_height)
  for right in steps(area.half_width) {
    for down in downs { @add(area.point(right, down), :writing) }
  }
}

fn InkMap.add(edit self, point: Point, ink: Ink) {
  edit cell = @cells[cell_at(point)]
  if Int(ink) > Int(cell) { cell = ink }
}

// Returns none if it would cost the budget or more.
pub fn InkMap.cost_of_covering(self, area: Footprint, budget: F64) -> F64? {
  var worst = 0.0, clutter = 0.0, tangle = 0.0
  downs = steps(area.half_height)
  for right in steps(area.half_width) {
    for down in downs {
      ink = @at(area.point(right, down))
      worst = max(worst, ink.covering)
      if ink == :faint { clutter = min(clutter + clutter_cost, most_clutter) }
      if ink == :leader { tangle += tangle_cost }
      if worst + clutter + tangle >= budget { return none }
    }
  }

  worst + clutter + tangle
}

pub fn InkMap.cost_of_crossing(self, from: Point, to: Point) -> F64 {
  along(from, to).map(point => @at(point).crossing).sum()
}

fn along(from: Point, to: Point) -> List<Point> {
  length = from.distance_to(to)
  steps(length / 2.0).map(offset => from.toward(to, length / 2.0 + offset))
}

// Returns numbers from -reach to reach.
fn steps(reach: F64) -> List<F64> {
  gaps = (2.0 * reach / longest_step).ceil().to_int() else panic("it fits on the disc")
  List.filled_by(gaps + 1, at => reach * (2.0 * F64(at) / F64(gaps) - 1.0))
}

fn cell_at(point: Point) -> Int {
  column =
    ((point.x + edge) / cell_size).floor().to_int(0, cells_across - 1) else panic("it's in the sky")
  row = ((point.y + edge) / cell_size).floor().to_int(0, cells_across - 1)
    else panic("it's in the sky")
  row * cells_across + column
}
