// A map of where the figures are drawn, for keeping each one's name and its line off the others.

import ./chart { Drawing }
import ./footprint { Footprint }
import ./owners { Spot }
import ./plane { Point }
import ./projection { sky_radius }

// A name keeps this many millimeters from a dot's rim, or from the middle of a figure's line.
const gap = 0.2

// The map has square cells of this many millimeters.
const cell_size = 2.0
const cells_across = (2.0 * sky_radius / cell_size).to_int() else panic("it's a small number")

// One step of a figure's line, or a star, whose ends are the same. A name keeps `margin` away.
data Piece { figure: Int, from: Point, to: Point, margin: F64 }

// A piece is in the cell where it starts. With its margin, none goes farther than `reach` from
// there.
pub type FigureMap {
  cells: List<List<Piece>>,
  reach: F64 = 0.0,
  dots: Map<Int, Spot> = Map(),  // of all the figures' stars, by their indexes in the sky's list
  members: List<Set<Int>> = [],  // those indexes, for each figure
}

pub fn FigureMap.new(drawings: [Drawing]) -> FigureMap {
  var map = FigureMap { cells: List.filled(cells_across * cells_across, List<Piece>()) }
  for figure, drawing in drawings {
    map.members.push(Set.of(drawing.stars.map(dot => dot.star)))
    for dot in drawing.stars {
      map.dots[dot.star] = owners.spot_of(dot)
      map.add(Piece { figure, from: dot.point, to: dot.point, margin: dot.radius() + gap })
    }

    for curve in drawing.curves {
      for at in 1..curve.size {
        map.add(Piece { figure, from: curve[at - 1], to: curve[at], margin: gap })
      }
    }
  }

  map
}

fn FigureMap.add(edit self, piece: Piece) {
  @cells[band(piece.from.y) * cells_across + band(piece.from.x)].push(piece)
  @reach = max(@reach, piece.from.distance_to(piece.to) + piece.margin)
}

// Whether this figure's name would lie across a line or a star of another, even one that they
// share.
pub fn FigureMap.is_across_another(self, figure: Int, name: Footprint) -> Bool {
  // On a full disc, this is the quick way out.
  if @has_another_in(band(name.middle.x), band(name.middle.y), figure, name) { return true }

  (low, high) = name.grown(@reach).bounds()
  for row in band(low.y)..=band(high.y) {
    for column in band(low.x)..=band(high.x) {
      if @has_another_in(column, row, figure, name) { return true }
    }
  }

  false
}

fn FigureMap.has_another_in(self, column: Int, row: Int, figure: Int, name: Footprint) -> Bool {
  @cells[row * cells_across + column].any(
    piece => piece.figure != figure and name.grown(piece.margin).is_crossed(piece.from, piece.to)
  )
}

// Whether the line from this figure's name would go under a star of another. A star that they share
// doesn't count, and nor does a dot that the line ends on.
pub fn FigureMap.is_under_another(self, figure: Int, from: Point, to: Point) -> Bool {
  @dots.any(
    (star, dot) => owners.figure_line_passes_under(from, to, dot) and not @members[figure].has(star)
  )
}

// Returns a column for an x, or a row for a y. The outermost ones go on beyond the sky.
fn band(coordinate: F64) -> Int {
  ((coordinate + sky_radius) / cell_size).to_int_clamped(0, cells_across - 1)
}
