import ./plane { Point }

fn disc_with(dots: List<chart.Dot>) -> Text {
  svg(Chart { dots, drawings: [], never_rise: 0, thinned: 0 }, Projection { latitude: -33.87 })
}

test "the rim has a cell for each day" {
  disc = disc_with([])
  expect Month.all.map(month => disc.count("id='{month.name}-"))
    == [31, 28, 31, 30, 31, 30, 31, 31, 30, 31, 30, 31]
  expect disc.contains("Star disc for 33.87° S")
}

test "a star's name can't break the picture" {
  disc = disc_with([
    chart.Dot { star: 0, name: "<b> & \u{1}", point: Point { x: 1.5, y: -0.0001 }, magnitude: 0 },
  ])
  expect disc.contains("<circle cx='1.5' cy='0' r='1.1'><title>&lt;b&gt; &amp; \u{fffd}</title>")
}
