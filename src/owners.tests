fn spot(x: F64, y: F64, radius: F64 = 0.5) -> Spot { Spot { point: Point { x, y }, radius } }

// The name runs from -5 to 5 across, and from 29 to 31 down. The first spot is its owner.
fn is_plain_among(spots: [Spot]) -> Bool {
  name = footprint.at(Point { x: 0.0, y: 30.0 }, 10.0, 2.0) else panic("it fits")
  single(spots, 0).is_plain(name, spots)
}

test "a name is plainly its owner's if that's close, and nothing else is as near" {
  expect is_plain_among([spot(0.0, 28.0)]) and not is_plain_among([spot(0.0, 25.0)])
  expect is_plain_among([spot(0.0, 28.0), spot(0.0, 32.6)])
  expect not is_plain_among([spot(0.0, 28.0), spot(0.0, each(28.0, 31.9, 32.0, 32.4))])
}

test "a rival counts if it's nearer to the middle, or to an end, or by its rim" {
  expect not is_plain_among([spot(3.0, 28.4), spot(0.0, 33.0)])
  expect not is_plain_among([spot(0.0, 28.0), spot(5.8, 30.0)])
  expect not is_plain_among([spot(0.0, 28.0), spot(0.0, 32.6, 1.5)])
}

fn row_of_stars(from: Int, to: Int) -> Drawing {
  stars = range_of(from, to)
    .map(x => chart.Dot { star: x, name: "", point: Point { x: F64(x), y: 30.0 }, magnitude: 0 })
  Drawing { name: "", stars, curves: [] }
}

fn range_of(from: Int, to: Int) -> List<Int> { List.filled_by(to - from + 1, at => from + at) }

test "a figure's anchor is near its middle, but off other figures if it can be" {
  (spots, figures) = of_figures([row_of_stars(0, 10), row_of_stars(4, 8), row_of_stars(20, 24)])
  expect figures.map(figure => figure.anchor.point.x) == [2.0, 6.0, 22.0]
  expect spots[figures[1].first..figures[1].end].map(own => own.point)
    == row_of_stars(4, 8).stars.map(dot => dot.point)
}

// Each line runs straight up to (0, 30), from 10 mm below it.
const below = Point { x: 0.0, y: 40.0 }

test "a dot at a line's end is a neighbor, and one along the way is a landmark" {
  owner = spot(0.0, 30.0)
  (y, is_neighbor, is_landmark, is_passed_by_figure) = each(
    (35.0, false, true, true),    // halfway along
    (30.8, true, false, true),    // touching the owner's dot
    (30.3, true, false, false),   // over the line's very end
    (28.0, false, false, false),  // beyond it
  )
  dot = Spot { ..spot(0.0, y), is_solid: true }
  expect star_or_target_line_ends_under_neighbor(below, owner, [dot]) == is_neighbor
  expect star_line_passes_under_landmark(below, owner, [dot]) == is_landmark
  expect figure_line_passes_under(below, owner.point, dot) == is_passed_by_figure
}

test "a mark hides no line, since it isn't solid" {
  expect not star_or_target_line_ends_under_neighbor(below, spot(0.0, 30.0), [spot(0.0, 30.8)])
}
