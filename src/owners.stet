// Decides whether a reader can tell what a piece of writing belongs to, by its place or its line.

import ./chart { Dot, Drawing }
import ./footprint { Footprint }
import ./plane { Point }
import ./window { hub_radius }

// A dot, a mark, or a point of a figure. Only a star's dot is solid: it's filled in, and printed
// over the lines, so it hides any that go under it. A mark is just an outline.
pub data Spot { point: Point, radius: F64 = 0.0, is_solid: Bool = false }

// Of all the spots that a kind of writing could be taken for, those from `first` up to `end` are
// the owner's, and the others are its rivals. A line from the writing goes to the anchor. If the
// way there is blocked, it may go to one of a figure's `ends`. Those are its points that no other
// figure is near, or all of them if it has none such.
pub data Owner { first: Int, end: Int, anchor: Spot, ends: List<Point> = [] }

// A rival has to be a quarter farther than the owner, and at least this many millimeters. A reader
// couldn't judge less, and a figure's line may pass this much nearer than any of its points.
const margin = plane.longest_step / 2.0

// Writing that's farther than this from its owner seems to belong to nothing.
const widest_gap = 3.0

// A line keeps its middle this far from what it mustn't go under, so that a gap shows.
const clearance = 0.1

pub fn spot_of(dot: Dot) -> Spot {
  Spot { point: dot.point, radius: dot.radius(), is_solid: true }
}

pub fn single(spots: [Spot], at: Int) -> Owner {
  Owner { first: at, end: at + 1, anchor: spots[at] }
}

// Returns the points of all the figures, and the owner that each figure is among them.
pub fn of_figures(drawings: [Drawing]) -> (List<Spot>, List<Owner>) {
  var figures_by_square = Map<(Int, Int), List<Int>>()
  for at, drawing in drawings {
    for point in points_of(drawing) {
      edit figures = figures_by_square.get_or_insert(point.square(1.0), [])
      if figures.last() != at { figures.push(at) }
    }
  }

  var spots = List<Spot>(), figures = List<Owner>()
  for at, drawing in drawings {
    // A name goes near its figure's middle, but its line shouldn't end on another figure too. One
    // that's bent around the edge has its average far from any star, so the anchor is a drawn
    // point.
    points = points_of(drawing)
    average = Point {
      x: points.map(point => point.x).sum() / F64(points.size),
      y: points.map(point => point.y).sum() / F64(points.size),
    }

    clear = points.filter(point => not is_shared(point, at, figures_by_square))
    ends = if clear.is_empty() { points } else { clear }
    anchor = ends.min_by(point => point.distance_to(average)) else panic("a drawing has a star")
    figures.push(Owner {
      first: spots.size,
      end: spots.size + points.size,
      anchor: Spot { point: anchor },
      ends,
    })

    spots.append(points.map(point => Spot { point }))
  }

  (spots, figures)
}

fn points_of(drawing: Drawing) -> List<Point> {
  drawing.stars.map(dot => dot.point) + drawing.curves.join([])
}

fn is_shared(point: Point, figure: Int, figures_by_square: Map<(Int, Int), List<Int>>) -> Bool {
  (column, row) = point.square(1.0)
  [column - 1, column, column + 1].any(x => [row - 1, row, row + 1].any(y => {
    figures_by_square.get((x, y)) is some(figures) and figures.any(other => other != figure)
  }))
}

// Whether the owner is close to the writing, and plainly nearer than any rival. A reader may judge
// that from the writing's middle or from its nearest letter, so it has to hold for both.
pub fn Owner.is_plain(self, writing: Footprint, spots: [Spot]) -> Bool {
  (own, core) = (spots[@first..@end], writing.core())
  to_middle =
    own.map(spot => spot.point.distance_to(writing.middle)).min() else panic("it has a spot")
  to_letters = own.map(spot => core.distance_to(spot.point)).min() else panic("it has a spot")
  if to_letters > @anchor.radius + widest_gap { return false }

  for at, rival in spots {
    if @first <= at < @end { continue }

    // A large rival's rim may be nearer than the owner's, though its center is farther.
    lead = max(margin, to_middle / 4.0) + max(rival.radius - @anchor.radius, 0.0)
    if rival.point.is_within(to_middle + lead, writing.middle)
        or writing.is_within(to_letters + lead, rival.point) {
      return false
    }
  }

  true
}

// A line that goes under something may seem to end there. What counts depends on the writing that
// it comes from, so each test below is named for the lines that it serves.

// Whether the line from a star's name or a target's number would go under a dot just before it
// reaches its owner. Among dots that touch there may be no other way, so this only adds a cost.
pub fn star_or_target_line_ends_under_neighbor(from: Point, owner: Spot, spots: [Spot]) -> Bool {
  end = owner.point
  spots.any(spot => {
    if not spot.is_solid or not spot.point.is_within(owner.radius + spot.radius + margin, end) {
      return false
    }

    // Only the part of the line that's outside the owner can be seen, or hidden.
    ahead = ((spot.point.x - end.x) * (from.x - end.x) + (spot.point.y - end.y) * (from.y - end.y))
      / end.distance_to(from)
    spot.point.is_within(spot.radius + 0.01, end.toward(from, max(ahead, owner.radius + 0.02)))
  })
}

// Whether the line from a star's name would go under a landmark anywhere on its way, so that a
// reader would come to that star first. One that touches the star's own dot doesn't count.
pub fn star_line_passes_under_landmark(from: Point, star: Spot, landmarks: [Spot]) -> Bool {
  landmarks.any(dot => {
    dot.point.is_within(dot.radius + clearance, dot.point.nearest_between(star.point, from))
      and not dot.point.is_within(dot.radius + star.radius, star.point)
  })
}

// Whether the line from a figure's name would go under this dot. One that it ends on doesn't count.
pub fn figure_line_passes_under(from: Point, to: Point, dot: Spot) -> Bool {
  dot.is_crossed_on_way_out(from, to)
}

// Whether any kind of line would go under the cover's hub, and so seem to end at the pole.
pub fn passes_under_hub(from: Point, to: Point) -> Bool {
  Spot { point: plane.center, radius: hub_radius }.is_crossed_on_way_out(from, to)
}

// Whether a line would go under this on its way to a point outside it. A line to a point at its
// very edge can't have the whole clearance.
fn Spot.is_crossed_on_way_out(self, from: Point, to: Point) -> Bool {
  nearest = @point.nearest_between(to, from)
  if not @point.is_within(@radius + clearance, nearest) { return false }
  to_end = @point.distance_to(to)
  to_end > @radius and @point.distance_to(nearest) < to_end
}
