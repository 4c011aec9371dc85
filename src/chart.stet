// Works out what goes on the star disc, and where.

part proofs/chart

import ./plane { Point }
import ./projection { Projection, sky_radius }
import ./sky { Magnitude, Position, Sky }
import ./sphere
import ./thinning { Candidate, Patch }

// The side of a patch, in millimeters.
const patch_size = 8.0

// `star` is its index in the sky's list.
pub data Dot {
  star: Int,
  name: Text,
  point: Point,
  magnitude: Magnitude,
  is_in_figure: Bool = false,
}

// Each magnitude takes a quarter off a dot's width, within what prints well.
pub fn Dot.radius(self) -> F64 {
  (1.1 * (0.75).pow(F64(@magnitude) / 1000.0)).clamp(0.14, 1.8)
}

// What can be seen of a figure: its stars that rise, and the curves that join them.
pub data Drawing { name: Text, stars: List<Dot>, curves: List<List<Point>> }

pub data Chart {
  dots: List<Dot>,  // brightest first
  drawings: List<Drawing>,
  never_rise: Int,
  thinned: Int,
}

spec fn is_in_figure(index: Int, figures: [sky.Figure]) -> Bool {
  any figure in figures {
    any stroke in figure.strokes { stroke.has(index) }
  }
}

spec fn is_plotted(index: Int, dots: [Dot]) -> Bool {
  any dot in dots { dot.star == index }
}

// A patch is an 8 mm square, and the pole is in the middle of one. Every point of the paper has a
// column and a row, so the zeros only stand in for points that are never plotted.
spec fn square_of(point: Point) -> Patch {
  Patch {
    column: (point.x / 8.0).round().to_int() else 0,
    row: (point.y / 8.0).round().to_int() else 0,
  }
}

// The star's patch is full of stars that are at least as bright, and any fainter one is a figure's.
spec fn was_crowded_out(
  star: sky.Star,
  patch: Patch,
  dots: [Dot],
  heavens: Sky,
  limit: Int,
) -> Bool {
  dots.count(dot => square_of(dot.point) == patch and dot.magnitude <= star.magnitude) >= limit
    and every dot in dots {
      if square_of(dot.point) == patch and dot.magnitude > star.magnitude {
        is_in_figure(dot.star, heavens.figures)
      }
    }
}

// Each dot is one of the kept stars, and each of those that's bright enough has a dot.
spec fn is_drawn_from(dots: [Dot], kept: [Candidate], faintest: Magnitude) -> Bool {
  (every dot in dots {
    any stays in kept { stays.star == dot.star and stays.magnitude == dot.magnitude }
  })
    and every stays in kept {
      if stays.magnitude <= faintest { is_plotted(stays.star, dots) }
    }
}

pub fn plot(
  heavens: Sky,
  view: Projection,
  per_patch: thinning.Limit,
  faintest: Magnitude = sky.faintest_possible,
) -> Chart {
  // Each dot is a star that rises, with that star's name, place and brightness.
  claim every dot in result.dots {
    heavens.stars.get(dot.star) is some(star)
      and view.rises(star.position)
      and dot.name == star.name
      and dot.magnitude == star.magnitude
      and dot.is_in_figure == is_in_figure(dot.star, heavens.figures)
      and identical(dot.point, view.place(star.position))
  }

  // No star is plotted twice, and each of the others is counted for the right reason.
  claim result.dots.all_distinct(dot => dot.star)
  claim result.never_rise == heavens.stars.count(star => not view.rises(star.position))
  claim result.dots.size + result.thinned == heavens.stars.count(star => view.rises(star.position))

  // A figure's star is plotted if it ever rises.
  claim every index, star in heavens.stars {
    if is_in_figure(index, heavens.figures) and view.rises(star.position) {
      is_plotted(index, result.dots)
    }
  }

  // No other star is plotted if it's too faint.
  claim every dot in result.dots {
    dot.magnitude <= faintest or is_in_figure(dot.star, heavens.figures)
  }

  // A star that rises and is bright enough is plotted, unless it was crowded out.
  claim every index, star in heavens.stars {
    if view.rises(star.position)
        and star.magnitude <= faintest
        and not is_plotted(index, result.dots) {
      was_crowded_out(star, square_of(view.place(star.position)), result.dots, heavens, per_patch)
    }
  }

  // No patch is left crowded, except by the stars of figures.
  claim every patch: Patch {
    result.dots.count(
      dot => square_of(dot.point) == patch and not is_in_figure(dot.star, heavens.figures)
    ) <= per_patch
  }

  // Which stars are crowded out doesn't depend on `faintest`.
  claim is_drawn_from(
    result.dots,
    thinning.thin(find_candidates(heavens, view), per_patch).kept,
    faintest,
  )

  candidates = find_candidates(heavens, view)
  thinned = thinning.thin(candidates, per_patch)

  // Thinning shares the candidates out between its two lists.
  proof permutation_has_same_items(thinned.kept + thinned.removed, candidates)
  prove thinned.kept.all_distinct(kept => kept.star)
  prove every candidate in candidates {
    thinned.kept.has(candidate) or thinned.removed.has(candidate)
  }

  // Faint stars go last, so that they can't change which of the others stay.
  shown = thinning.drop_faint(thinned.kept, faintest)
  dots = shown.map(kept => dot_of(kept.star, heavens.stars, view, kept.is_in_figure))

  // What thinning claims of the stars that it keeps is then true of their dots.
  prove every at, kept in shown { stands_for(dots[at], kept, heavens.figures) }
  proof counts_carry_over(dots, shown, heavens.figures)

  Chart {
    dots,
    drawings: heavens.figures.filter_map(figure => draw(figure, heavens.stars, view)),
    never_rise: heavens.stars.size - candidates.size,
    thinned: candidates.size - shown.size,
  }
}

// Compares a chart that has a limit on faintness with the one that has none.
pub proof fn limit_takes_only_faint_stars(
  heavens: Sky,
  view: Projection,
  per_patch: thinning.Limit,
  faintest: Magnitude,
) {
  // It never costs a star of that magnitude or brighter, and never adds a star.
  claim if plot(heavens, view, per_patch) returns full
      and plot(heavens, view, per_patch, faintest) returns limited {
    (every dot in full.dots {
      if dot.magnitude <= faintest { is_plotted(dot.star, limited.dots) }
    }) and every dot in limited.dots { is_plotted(dot.star, full.dots) }
  }
}

// The candidate is a star that rises, and says what's true of it.
spec fn describes(candidate: Candidate, heavens: Sky, view: Projection) -> Bool {
  heavens.stars.get(candidate.star) is some(star)
    and view.rises(star.position)
    and candidate.patch == square_of(view.place(star.position))
    and candidate.magnitude == star.magnitude
    and candidate.is_in_figure == is_in_figure(candidate.star, heavens.figures)
}

// Returns the stars that rise, in the list's order.
fn find_candidates(heavens: Sky, view: Projection) -> List<Candidate> {
  claim result.size == heavens.stars.count(star => view.rises(star.position))
  claim result.all_distinct(candidate => candidate.star)
  claim every candidate in result { describes(candidate, heavens, view) }
  claim every index, star in heavens.stars {
    if view.rises(star.position) {
      any candidate in result { candidate.star == index }
    }
  }

  figure_stars = stars_of(heavens.figures)
  var candidates = List<Candidate>()
  for index, star in heavens.stars {
    // The indexes only grow, so no star comes twice.
    invariant every candidate in candidates { candidate.star < index }

    if not view.rises(star.position) { continue }
    candidates.push(Candidate {
      star: index,
      patch: patch_of(view.place(star.position)),
      magnitude: star.magnitude,
      is_in_figure: figure_stars.has(index),
    })
  }

  candidates
}

fn stars_of(figures: [sky.Figure]) -> Set<Int> {
  claim every index: Int { result.has(index) == is_in_figure(index, figures) }

  var stars = Set<Int>()
  for at, figure in figures {
    for done, stroke in figure.strokes {
      invariant every index: Int {
        stars.has(index)
          == (is_in_figure(index, figures[..at])
            or any earlier in figure.strokes[..done] { earlier.has(index) })
      }

      stars.extend(stroke)
    }
  }

  stars
}

fn patch_of(point: Point) -> Patch {
  claim result == square_of(point)

  (column, row) = point.square(patch_size)
  Patch { column, row }
}

fn dot_of(index: Int, stars: [sky.Star], view: Projection, has_figure: Bool) -> Dot {
  star = stars[index]
  Dot {
    star: index,
    name: star.name,
    point: view.place(star.position),
    magnitude: star.magnitude,
    is_in_figure: has_figure,
  }
}

// Returns none if no star of the figure rises.
fn draw(figure: sky.Figure, stars: [sky.Star], view: Projection) -> Drawing? {
  risen = Set.of(figure.strokes.join([]))
    .keys()
    .filter(index => view.rises(stars[index].position))
    .map(index => dot_of(index, stars, view, true))
  if risen.is_empty() { return none }

  var curves = List<List<Point>>()
  for stroke in figure.strokes {
    for at in 1..stroke.size {
      curves.append(join(stars[stroke[at - 1]].position, stars[stroke[at]].position, view))
    }
  }

  Drawing { name: figure.name, stars: risen, curves }
}

// Returns the parts of the great circle between two stars that ever rise. A straight line wouldn't
// do, since near the edge it would cut across other constellations.
fn join(from: Position, to: Position, view: Projection) -> List<List<Point>> {
  course = sphere.course(from, to)
  points = plane.follow(0.0, course.distance, distance => {
    view.place(sphere.travel(from, course.bearing, distance))
  })

  var curves = List<List<Point>>(), previous: Point? = none
  for point in points {
    if point.radius() > sky_radius {
      previous = none
      continue
    }

    continues = previous is some(last) and last.distance_to(point) <= plane.longest_step
    if not continues { curves.push([]) }
    curves[curves.size - 1].push(point)
    previous = point
  }

  curves.filter(curve => curve.size > 1)
}
