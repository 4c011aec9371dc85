test "a seed gives the same sky each time, and another seed another" {
  expect invent(7) == invent(7)
  expect invent(7) != invent(8)
}

test "any seed gives stars on the sky, and figures that are each in one piece" (seed: Int) {
  heavens = invent(seed)
  expect heavens.stars.all(each_star => each_star.position.declination.abs() <= 90.0)
  expect heavens.stars.all(each_star => 0.0 <= each_star.position.right_ascension <= 360.0)
  expect Set.of(heavens.figures.map(figure => figure.name)).size == 44

  for figure in heavens.figures {
    var reached = Set.of(figure.strokes[0])
    for _ in figure.strokes {
      for stroke in figure.strokes {
        if stroke.any(index => reached.has(index)) { reached.extend(stroke) }
      }
    }

    expect reached.size >= 4 and reached == Set.of(figure.strokes.join([]))
  }
}

test "no eighth of an invented sky is short of stars that are in no figure" (seed: Int) {
  var by_eighth = Map<(Int, Bool), Int>()
  heavens = invent(seed)
  in_figures = Set.of(heavens.figures.flat_map(figure => figure.strokes.join([])))
  for index, each_star in heavens.stars {
    if in_figures.has(index) { continue }
    quarter = (each_star.position.right_ascension / 90.0).floor().to_int_clamped(0, 3)
    by_eighth.increment((quarter, each_star.position.declination < 0.0))
  }

  // The 800 scattered stars alone give each about 100.
  expect by_eighth.size == 8 and by_eighth.all((_, count) => count > 30)
}
