import ./almanac
import ./sky { Figure, Star }

const london = Projection { latitude: 51.5 }

fn star(name: Str, right_ascension: F64, declination: F64, magnitude: Magnitude = 0) -> Star {
  Star { name, position: Position { right_ascension, declination }, magnitude }
}

// Returns a sky whose one figure runs through all of its stars.
fn joined(stars: [Star]) -> Sky {
  Sky { stars, figures: [Figure { name: "All", strokes: [List.filled_by(stars.size, at => at)] }] }
}

test "stars are dropped or thinned, and each is counted once" {
  stars: List<Star> = [
    star("hidden", 96.0, -52.7),
    star("faint", 0.0, 20.0, 5000),
    star("bright", 0.1, 20.1, 1000),
    star("fainter, in a figure", 0.2, 20.0, 6000),
    star("faintest, alone", 180.0, 20.0, 7000),
  ]
  chart = plot(Sky { stars, figures: [Figure { name: "Dot", strokes: [[3]] }] }, london, 1)
  expect chart.dots.map(dot => dot.name) == ["bright", "fainter, in a figure", "faintest, alone"]
  expect (chart.never_rise, chart.thinned) == (1, 1)
}

test "faint stars are thinned even where there's room, but not a figure's" {
  stars: List<Star> = [
    star("faint, and hidden", 96.0, -52.7, 6000),
    star("faint", 0.0, 20.0, 4501),
    star("at the limit", 90.0, 20.0, 4500),
    star("faint, in a figure", 180.0, 20.0, 6000),
    star("bright, in a figure", 200.0, 20.0, 1000),
  ]
  heavens = Sky { stars, figures: [Figure { name: "Pair", strokes: [[3, 4]] }] }
  chart = plot(heavens, london, 6, 4500)
  expect chart.dots.map(dot => dot.name)
    == ["bright, in a figure", "at the limit", "faint, in a figure"]
  expect (chart.never_rise, chart.thinned) == (1, 1)
  expect chart.drawings == plot(heavens, london, 6).drawings
}

test "with no limit, even the faintest possible star is plotted" {
  expect plot(Sky { stars: [star("", 0.0, 20.0, 30_000)] }, london, 1).dots.size == 1
}

test "a figure's line runs from star to star" {
  chart = plot(joined([star("a", 350.0, 10.0), star("b", 20.0, 30.0)]), london, 1)
  [curve] = chart.drawings[0].curves else panic("one line is one curve")
  expect curve[0].distance_to(chart.dots[0].point) < 1e-6
  expect curve[curve.size - 1].distance_to(chart.dots[1].point) < 1e-6
}

test "a line to a star that never rises stops at the edge" {
  chart = plot(joined([star("a", 0.0, -20.0), star("b", 0.0, -60.0)]), london, 1)
  expect chart.dots.map(dot => dot.name) == ["a"]
  expect chart.drawings[0].stars == [chart.dots[0]]
  [curve] = chart.drawings[0].curves else panic("one line is one curve")
  expect sky_radius - 1.0 < curve[curve.size - 1].radius() <= sky_radius
}

test "a figure that never rises isn't drawn" {
  expect plot(joined([star("a", 0.0, -50.0), star("b", 0.0, -60.0)]), london, 1).drawings.is_empty()
}

test "a line through the far pole doesn't cut across the disc" {
  chart =
    plot(joined([star("a", 0.0, -80.0), star("b", 180.0, -75.0)]), Projection { latitude: 0.0 }, 1)
  for curve in chart.drawings[0].curves {
    for at in 1..curve.size { expect curve[at].distance_to(curve[at - 1]) <= 1.0 }
  }
}

// Returns the right ascension and declination of a point of London's disc.
fn on_londons_sky(point: Point) -> (F64, F64) {
  ((-point.x).atan2(point.y).to_degrees(), 90.0 - point.radius() / 70.0 * (180.0 - 51.5))
}

type WholeRightAscension = Int where 0 <= it <= 360
type NorthernDeclination = Int where 1 <= it <= 90
type OneOfFour = Int where 0 <= it <= 3
type Stroke = List<OneOfFour> where 1 <= it.size <= 20

test "each stroke joins its stars in turn by the shortest way, and nothing else is drawn" (
  places: [(WholeRightAscension, NorthernDeclination); 4],
  strokes: [Stroke; 2],
) {
  // These are all north of the equator, so that no line between them leaves London's sky.
  stars = places.map(((ra, dec)) => star("", F64(ra), F64(dec)))
  figure = Figure { name: "Two", strokes: strokes.map(stroke => stroke.map(index => Int(index))) }
  curves = plot(Sky { stars, figures: [figure] }, london, 1).drawings[0].curves
  pairs =
    strokes.flat_map(stroke => List.filled_by(stroke.size - 1, at => (stroke[at], stroke[at + 1])))
  expect curves.size == pairs.size

  for at, (from, to) in pairs {
    start = (F64(places[from].0), F64(places[from].1))
    end = (F64(places[to].0), F64(places[to].1))
    along = curves[at].map(point => on_londons_sky(point))
    expect almanac.separation(along[0], start) < 0.001
    expect almanac.separation(along[along.size - 1], end) < 0.001
    for next in 1..along.size {
      expect curves[at][next].distance_to(curves[at][next - 1]) <= 1.0
      detour = almanac.separation(start, along[next])
        + almanac.separation(along[next], end)
        - almanac.separation(start, end)
      expect detour < 0.001
    }
  }
}

type WholeDegrees = Int where -90 <= it <= 90
type Column = Int where 0 <= it <= 3
data Sample { column: Column, declination: WholeDegrees, magnitude: Magnitude, is_in_figure: Bool }

test "every figure star that rises is plotted, and no star that doesn't rise" (
  latitude: WholeDegrees,
  samples: List<Sample>,
) {
  var heavens = Sky { stars: [] }
  for index, sample in samples {
    heavens.stars.push(
      star("{index}", F64(sample.column), F64(sample.declination), sample.magnitude)
    )
    if sample.is_in_figure {
      heavens.figures.push(Figure { name: "{index}", strokes: [[index]] })
    }
  }

  chart = plot(heavens, Projection { latitude: F64(latitude) }, 1)
  expect chart.dots.size + chart.never_rise + chart.thinned == samples.size
  for index, sample in samples {
    is_plotted = chart.dots.any(dot => dot.name == "{index}")
    if sample.declination <= latitude - 90 or sample.declination >= latitude + 90 {
      expect not is_plotted
    } else if sample.is_in_figure {
      expect is_plotted
    }
  }
}

// These have so few places and magnitudes that crowds and ties are common.
data Neighbor { place: OneOfFour, magnitude: OneOfFour, is_in_figure: Bool }

test "a limit takes just the fainter stars outside figures, and moves them to the thinned" (
  neighbors: List<Neighbor>,
  room: OneOfFour,
  faintest: OneOfFour,
) {
  var heavens = Sky { stars: [] }
  for index, neighbor in neighbors {
    // The first place never rises.
    heavens.stars.push(star("", 0.0, F64(40 * neighbor.place - 60), neighbor.magnitude))
    if neighbor.is_in_figure {
      heavens.figures.push(Figure { name: "", strokes: [[index]] })
    }
  }

  full = plot(heavens, london, 1 + room)
  dots = full.dots.filter(dot => dot.magnitude <= faintest or neighbors[dot.star].is_in_figure)
  expect plot(heavens, london, 1 + room, faintest)
    == Chart { ..full, dots, thinned: full.thinned + full.dots.size - dots.size }
}

test "a brighter star never has a smaller dot" (a: Magnitude, b: Magnitude) {
  brighter = Dot { star: 0, name: "", point: plane.center, magnitude: min(a, b) }
  expect brighter.radius() >= Dot { ..brighter, magnitude: max(a, b) }.radius()
}

test "each magnitude that the eye can see has its own size, and any dot can be printed" {
  radii = [-30, -1, 0, 1, 2, 3, 4, 5, 6, 30].map(whole => {
    Dot { star: 0, name: "", point: plane.center, magnitude: whole * 1000 }.radius()
  })

  for at in 2..radii.size { expect radii[at] < 0.8 * radii[at - 1] }
  expect radii.all(radius => 0.1 < radius < 2.0)
}
