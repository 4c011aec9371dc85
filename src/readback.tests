// Finds the writing and its lines on a printed star disc, and measures them. It shares only the
// estimate of a word's width with the code that places the writing.
import ./chart
import ./lettering
import ./plane { Point }
import ./printout { Mark, Printout }

// The line from a piece of writing to its owner.
pub data Line { from: Point, to: Point }

pub fn Line.distance_to(self, point: Point) -> F64 { distance_to_segment(point, @from, @to) }

pub fn all_writing(printed: Printout) -> List<Mark> {
  printed.layer("star-names") + printed.layer("figure-names") + printed.layer("target-numbers")
}

pub fn all_lines(printed: Printout) -> List<Line> {
  printed.layer("leaders").map(leader => {
    [from, to] = leader.lines()[0] else panic("it's straight")
    Line { from, to }
  })
}

// Returns each line that starts at this writing and leads straight away from it.
pub fn lines_from(text: Mark, lines: [Line]) -> List<Line> {
  around = border(text)
  lines.filter(line => {
    distance_to_segment(line.from, text.middle(), line.to) < 0.005
      and around.any(point => point.distance_to(line.from) < 0.3)
  })
}

// Returns none if the writing has no line.
pub fn line_of(text: Mark, lines: [Line]) -> Line? {
  found = lines_from(text, lines)
  expect found.size <= 1
  found.first()
}

// Returns points all around a piece of writing, about a quarter of a millimeter apart.
pub fn border(text: Mark) -> List<Point> {
  [:writing(middle, turn, size)] = text.outlines else panic("it's text")
  (right, down) = (lettering.width(text.words, size) / 2.0, 0.57 * size)
  corners = [(-right, -down), (right, -down), (right, down), (-right, down)]
  List
    .filled_by(4, side => {
      (from, to) = (corners[side], corners[(side + 1) % 4])
      count = (4.0 * (to.0 - from.0 + to.1 - from.1).abs()).ceil().to_int() else panic("it's small")
      List.filled_by(count, at => F64(at) / F64(count)).map(share => {
        printout.step(
          middle,
          turn,
          from.0 + share * (to.0 - from.0),
          from.1 + share * (to.1 - from.1),
        )
      })
    })
    .join([])
}

pub fn covers(text: Mark, point: Point) -> Bool {
  [:writing(middle, turn, size)] = text.outlines else panic("it's text")
  seen = printout.step(plane.center, -turn, point.x - middle.x, point.y - middle.y)
  seen.y.abs() < 0.57 * size and seen.x.abs() < lettering.width(text.words, size) / 2.0
}

// Returns 0 for a point that the writing covers.
pub fn distance_to_writing(point: Point, text: Mark) -> F64 {
  [:writing(middle, turn, size)] = text.outlines else panic("it's text")
  seen = printout.step(plane.center, -turn, point.x - middle.x, point.y - middle.y)
  max(seen.x.abs() - lettering.width(text.words, size) / 2.0, 0.0)
    .hypot(max(seen.y.abs() - 0.57 * size, 0.0))
}

pub fn distance_to_segment(point: Point, from: Point, to: Point) -> F64 {
  (x, y) = (to.x - from.x, to.y - from.y)
  if x == 0.0 and y == 0.0 { return point.distance_to(from) }
  share = (((point.x - from.x) * x + (point.y - from.y) * y) / (x * x + y * y)).clamp(0.0, 1.0)
  point.distance_to(Point { x: from.x + share * x, y: from.y + share * y })
}

pub fn distance_to_figure(point: Point, figure: chart.Drawing) -> F64 {
  var nearest =
    figure.stars.map(own => own.point.distance_to(point)).min() else panic("it has a star")
  for curve in figure.curves {
    for at in 1..curve.size {
      nearest = min(nearest, distance_to_segment(point, curve[at - 1], curve[at]))
    }
  }

  nearest
}
