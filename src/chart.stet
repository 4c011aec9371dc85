// Works out what goes on the star disc, and where.

import ./plane { Point }
import ./projection { Projection, sky_radius }
import ./sky { Magnitude, Position, Sky }
import ./sphere
import ./thinning { Candidate, Patch }

// The side of a patch, in millimeters.
const patch_size = 8.0

pub data Dot { name: Text, point: Point, magnitude: Magnitude }

// Each magnitude takes a quarter off a dot's width, within what prints well.
pub fn Dot.radius(self) -> F64 {
  (1.1 * (0.75).pow(F64(@magnitude) / 1000.0)).clamp(0.14, 1.8)
}

// What can be seen of a figure: its stars that rise, and the curves that join them.
pub data Drawing { name: Text, stars: List<Point>, curves: List<List<Point>> }

pub data Chart {
  dots: List<Dot>,  // brightest first
  drawings: List<Drawing>,
  never_rise: Int,
  thinned: Int,
}

pub fn plot(heavens: Sky, view: Projection, per_patch: thinning.Limit) -> Chart {
  figure_stars = Set.of(heavens.figures.flat_map(figure => figure.strokes.join([])))
  var candidates = List<Candidate>()
  for index, star in heavens.stars {
    if not view.rises(star.position) { continue }
    candidates.push(Candidate {
      star: index,
      patch: patch_of(view.place(star.position)),
      magnitude: star.magnitude,
      is_in_figure: figure_stars.has(index),
    })
  }

  thinned = thinning.thin(candidates, per_patch)
  Chart {
    dots: thinned.kept.map(kept => {
      star = heavens.stars[kept.star]
      Dot { name: star.name, point: view.place(star.position), magnitude: star.magnitude }
    }),
    drawings: heavens.figures.filter_map(figure => draw(figure, heavens.stars, view)),
    never_rise: heavens.stars.size - candidates.size,
    thinned: thinned.removed.size,
  }
}

fn patch_of(point: Point) -> Patch {
  (column, row) = point.square(patch_size)
  Patch { column, row }
}

// Returns none if no star of the figure rises.
fn draw(figure: sky.Figure, stars: [sky.Star], view: Projection) -> Drawing? {
  risen = Set.of(figure.strokes.join([]))
    .keys()
    .map(index => stars[index].position)
    .filter(position => view.rises(position))
  if risen.is_empty() { return none }

  var curves = List<List<Point>>()
  for stroke in figure.strokes {
    for at in 1..stroke.size {
      curves.append(join(stars[stroke[at - 1]].position, stars[stroke[at]].position, view))
    }
  }

  Drawing { name: figure.name, stars: risen.map(position => view.place(position)), curves }
}

// Returns the parts of the great circle between two stars that ever rise. A straight line wouldn't
// do, since near the edge it would cut across other constellations.
fn join(from: Position, to: Position, view: Projection) -> List<List<Point>> {
  course = sphere.course(from, to)
  points = plane.follow(0.0, course.distance, distance => {
    view.place(sphere.travel(from, course.bearing, distance))
  })

  var curves = List<List<Point>>(), previous: Point? = none
  for point in points {
    if point.radius() > sky_radius {
      previous = none
      continue
    }

    continues = previous is some(last) and last.distance_to(point) <= plane.longest_step
    if not continues { curves.push([]) }
    curves[curves.size - 1].push(point)
    previous = point
  }

  curves.filter(curve => curve.size > 1)
}
