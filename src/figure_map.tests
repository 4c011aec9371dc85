import ./chart { Dot }

// Its radius is 1.8 mm.
fn largest_dot(point: Point) -> Dot { Dot { star: 0, name: "", point, magnitude: -2000 } }

type Offset = Int where -12 <= it <= 12

// Near the pole a name has every slant, and by the edge the map ends.
test "a name is across another figure if it touches it, and not if it's well clear" (
  middle: (Offset, Offset),
  is_by_edge: Bool,
) {
  y = F64(middle.1) + if is_by_edge { 56.0 } else { 0.0 }
  name = footprint.at(Point { x: F64(middle.0), y }, 14.0, 3.0) else return
  own = Drawing { name: "Own", stars: [largest_dot(name.middle)], curves: [] }
  for (right, down) in [(7.0, 0.0), (-7.0, 0.0), (0.0, 1.5), (0.0, -1.5), (7.0, 1.5), (-7.0, 1.5)] {
    (border, beyond) = (name.point(right, down), name.point(2.0 * right, 2.0 * down))
    for clear in [0.0, 0.5] {
      step = [border.toward(beyond, clear + 1.0), border.toward(beyond, clear)]
      line = Drawing { name: "Line", stars: [], curves: [step] }
      star = Drawing {
        name: "Star",
        stars: [largest_dot(border.toward(beyond, clear + 1.8))],
        curves: [],
      }

      for other in [line, star] {
        expect FigureMap([own, other]).is_across_another(0, name) == (clear == 0.0)
      }
    }
  }
}
