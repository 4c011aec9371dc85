import ./invented
import ./plane { Point }
import ./printout { Printout, degrees_apart }
import ./sky

fn disc_with(dots: List<chart.Dot>) -> Text {
  plotted = Chart { dots, drawings: [], never_rise: 0, thinned: 0 }
  svg(plotted, Projection { latitude: -33.87 }, labels.place(plotted))
}

test "the rim has a cell for each day" {
  disc = disc_with([])
  expect Month.all.map(month => disc.count("id='{month.name}-"))
    == [31, 28, 31, 30, 31, 30, 31, 31, 30, 31, 30, 31]
  expect disc.contains("Star disc for 33.87° S")
}

test "a star's name can't break the picture" {
  disc = disc_with([
    chart.Dot { star: 0, name: "<b> & \u{1}", point: Point { x: 1.5, y: -0.0001 }, magnitude: 0 },
  ])
  expect disc.contains("<circle cx='1.5' cy='0' r='1.1'><title>&lt;b&gt; &amp; \u{fffd}</title>")
}

fn empty_disc(latitude: projection.Latitude) -> Printout {
  printout.read(
    svg(Chart { dots: [], drawings: [], never_rise: 0, thinned: 0 }, Projection { latitude }, [])
  )
}

const month_lengths = [31, 28, 31, 30, 31, 30, 31, 31, 30, 31, 30, 31]

test "a month's borders run just between its days and the next month's" {
  printed = empty_disc(each(51.5, -33.87))
  cells = printed.layer("days").map(cell => cell.lines()[0])
  borders = printed.only("month-borders").lines()
  expect (cells.size, borders.size) == (365, 24)

  for month in 0..12 {
    first = month_lengths[..month].sum()
    shared_corner = cells[first].first_where(corner => {
      cells[(first + 364) % 365].any(other => other.distance_to(corner) < 0.002)
    }) else panic("the cells meet")

    // One line parts the days, and another the names.
    here = borders.filter(line => line.all(point => degrees_apart(point, shared_corner) < 0.01))
    for part in [cells[first][0..2], [printed.layer("months")[month].middle()]] {
      radius = part.map(point => point.radius()).sum() / F64(part.size)
      expect here.any(line => line[0].radius() < radius - 1.0 and radius + 1.0 < line[1].radius())
    }
  }
}

test "every fifth day of a month is colored and numbered, and no other" {
  printed = empty_disc(each(51.5, -33.87))
  numbers = month_lengths.flat_map(length => List.filled_by(length, at => at + 1))
  for at, cell in printed.layer("days") {
    corners = cell.lines()[0]
    beside = printed.layer("day-numbers")
      .filter(label => corners.all(corner => degrees_apart(corner, label.middle()) < 0.6))
    is_fifth = numbers[at] % 5 == 0
    expect beside.map(label => label.words).join(" ") == if is_fifth { "{numbers[at]}" } else { "" }
    expect (cell.style.fill == gold) == is_fifth
  }
}

// The file has three decimals.
fn is_at(written: Point, point: Point) -> Bool { written.distance_to(point) < 0.001 }

test "every dot, line and name of the chart is on the disc, in its place" {
  view = Projection { latitude: each(51.5, 0.0, -33.87) }
  plotted = chart.plot(invented.invent(7), view, 6)
  placed = labels.place(plotted)
  printed = printout.read(svg(plotted, view, placed))

  circles = printed.layer("stars")
  expect circles.size == plotted.dots.size and circles.size > 500
  for at, dot in plotted.dots {
    [:circle(center, radius)] = circles[at].outlines else panic("a star is a circle")
    expect is_at(center, dot.point)
      and radius.is_near(dot.radius(), 0.001)
      and circles[at].words == dot.name
  }

  paths = printed.layer("figures")
  expect paths.map(path => path.words) == plotted.drawings.map(drawing => drawing.name)
    and paths.size > 30
  for at, drawing in plotted.drawings {
    expect paths[at].lines().map(line => line.size) == drawing.curves.map(curve => curve.size)
    points = drawing.curves.join([])
    for index, written in paths[at].lines().join([]) { expect is_at(written, points[index]) }
  }

  for (kind, layer) in [(labels.Kind.figure, "figure-names"), (:star, "star-names")] {
    (written, expected) = (printed.layer(layer), placed.filter(label => label.kind == kind))
    expect written.map(text => text.words) == expected.map(label => label.words)
      and written.size > 10
    for at, label in expected {
      expect written[at].middle().distance_to(label.area.middle) < 0.002
    }
  }
}

test "the grid has a circle every 30 degrees and a spoke every 2 hours, and no fill" {
  view = Projection { latitude: each(51.5, -33.87) }
  grid_lines = empty_disc(view.latitude).only("grid")
  expect grid_lines.style.fill == "none"

  radii = grid_lines.outlines.filter_map(outline => if outline is :circle(_, radius) {
    radius
  } else {
    none
  })

  expect radii.size == 4
  for at, radius in radii.sorted_by(radius => radius) {
    expect radius.is_near(30.0 * F64(at + 1) * view.millimeters_per_degree(), 0.001)
  }

  for hour in 0..24 by 2 {
    star = view.place(sky.Position { right_ascension: 15.0 * F64(hour), declination: 0.0 })
    expect grid_lines.lines().count(line => line.all(end => degrees_apart(end, star) < 0.02)) == 1
  }
}
