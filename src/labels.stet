// Finds room on the star disc for the names of figures and bright stars.

import unicode
import ./chart { Chart, Dot, Drawing }
import ./plane { Point }
import ./projection { sky_radius }
import ./sky { Magnitude }
import ./window

// Text that's centered on the point, and upright when it's below the pole.
pub data Label { words: Text, kind: Kind, point: Point }

// Sizes are in millimeters. A letter's width is a generous average, since the font isn't known.
pub table Kind | size: F64 | letter_width: F64 {
  figure       | 2.5       | 1.35
  star         | 1.9       | 1.0
}

const faintest_named: Magnitude = 2000

// A label may cross a fainter star than this, or a line, if there's no better place.
const faintest_avoided: Magnitude = 4000

// The disc is divided into cells of this many millimeters, to note what's drawn where.
const cell_size = 0.5

type Cell = (Int, Int)
type Room { taken: Set<Cell> = Set(), cluttered: Set<Cell> = Set() }

// Figures choose first, and then stars from the brightest down. A name with no room is left off.
pub fn place(plotted: Chart) -> List<Label> {
  var room = Room {}, labels = List<Label>()
  for drawing in plotted.drawings {
    for point in drawing.curves.join([]) { room.cluttered.extend(cells_around(point, 0.3)) }
  }

  for dot in plotted.dots {
    cells = cells_around(dot.point, dot.radius())
    if dot.magnitude <= faintest_avoided {
      room.taken.extend(cells)
    } else {
      room.cluttered.extend(cells)
    }
  }

  for drawing in plotted.drawings {
    if room.take_best(figure_choices(drawing)) is some(label) { labels.push(label) }
  }

  for dot in plotted.dots {
    if dot.name.is_empty() or dot.magnitude > faintest_named { continue }
    if room.take_best(star_choices(dot)) is some(label) { labels.push(label) }
  }

  labels
}

// Takes a choice that's free. They come best first, and a later one has to be less cluttered to
// win.
fn Room.take_best(edit self, choices: [Label]) -> Label? {
  free = choices.filter(label => {
    label.fits_in_sky()
      and not @taken.has(cell_at(label.point))  // On a full disc, this is the quick way out.
      and not label.cells().any(cell => @taken.has(cell))
  })

  costs = List.filled_by(free.size, at => at + free[at].cells().count(cell => @cluttered.has(cell)))
  best = free[try costs.find_min_by(cost => cost)]
  @taken.extend(best.cells())
  best
}

// A figure's name goes near its middle. One that's bent around the edge has its average far from
// any star, so this starts from the nearest part that's drawn.
fn figure_choices(drawing: Drawing) -> List<Label> {
  points = drawing.stars + drawing.curves.join([])
  count = F64(points.size)
  average = Point {
    x: points.map(point => point.x).sum() / count,
    y: points.map(point => point.y).sum() / count,
  }

  anchor = points.min_by(point => point.distance_to(average)) else panic("a drawing has a star")
  [0.2, 1.0, 2.0, 3.5, 5.0]
    .flat_map(gap => beside(anchor, gap, drawing.name, :figure))
    .sorted_by(label => label.point.distance_to(average))
}

fn star_choices(dot: Dot) -> List<Label> {
  [0.9, 1.4].flat_map(gap => beside(dot.point, dot.radius() + gap, dot.name, :star))
}

// Returns labels below, above and to each side of the anchor, and then at its corners.
fn beside(anchor: Point, gap: F64, words: Str, kind: Kind) -> List<Label> {
  (across, down) = (half_width(words, kind) + gap, kind.size / 2.0 + gap)
  directions = [
    (0.0, 1.0),
    (0.0, -1.0),
    (1.0, 0.0),
    (-1.0, 0.0),
    (0.7, 1.0),
    (-0.7, 1.0),
    (0.7, -1.0),
    (-0.7, -1.0),
  ]
  directions.map(((x, y)) => Label { words, kind, point: shifted(anchor, x * across, y * down) })
}

fn half_width(words: Str, kind: Kind) -> F64 {
  F64(unicode.display_width(words)) * kind.letter_width / 2.0
}

// Moves a point as seen with the pole above it.
fn shifted(point: Point, right: F64, down: F64) -> Point {
  turn = point.turn().to_radians()
  Point {
    x: point.x + right * turn.cos() - down * turn.sin(),
    y: point.y + right * turn.sin() + down * turn.cos(),
  }
}

// The cover's hub always hides the middle of the disc.
fn Label.fits_in_sky(self) -> Bool {
  (radius, half_height) = (@point.radius(), @kind.size / 2.0)
  radius - half_height > window.hub_radius
    and half_width(@words, @kind).hypot(radius + half_height) < sky_radius
}

fn Label.cells(self) -> List<Cell> {
  downs = steps(@kind.size / 2.0)
  steps(half_width(@words, @kind) + cell_size)
    .flat_map(right => downs.map(down => cell_at(shifted(@point, right, down))))
}

fn cells_around(point: Point, radius: F64) -> List<Cell> {
  offsets = steps(radius)
  offsets.flat_map(x => offsets.map(y => cell_at(Point { x: point.x + x, y: point.y + y })))
}

// Returns numbers from -reach to reach, close enough that no cell falls between them at any slant.
fn steps(reach: F64) -> List<F64> {
  gaps = (2.0 * reach / (0.7 * cell_size)).ceil().to_int() else panic("it fits on the disc")
  List.filled_by(gaps + 1, at => reach * (2.0 * F64(at) / F64(gaps) - 1.0))
}

fn cell_at(point: Point) -> Cell { point.square(cell_size) }
