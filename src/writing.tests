// Draws skies that are hard to label. `checked` holds each of them to all the rules for writing, so
// a test only says what else it expects.
import ./figure_list
import ./invented
import ./plane { Point }
import ./printout { Mark, Printout }
import ./readback { all_lines, all_writing, covers, distance_to_segment, line_of }
import ./samples { example_figures, example_stars, example_targets, messier }
import ./sky { Figure, Position, Sky, Star, Target, TargetKind }
import ./sphere
import ./star_list
import ./target_list
import ./writing_rules { checked }

fn example_sky() -> Sky {
  stars = star_list.parse(example_stars)
  Sky { stars, figures: figure_list.parse(example_figures, stars) }
}

fn star(name: Str, right_ascension: F64, declination: F64, magnitude: sky.Magnitude) -> Star {
  Star { name, position: Position { right_ascension, declination }, magnitude }
}

fn target(at: Int, right_ascension: F64, declination: F64) -> Target {
  Target {
    name: "T",
    kind: TargetKind.all[at % 5],
    position: Position { right_ascension, declination },
  }
}

fn find_mark(printed: Printout, layer: Str, words: Str) -> Mark {
  printed.layer(layer).first_where(mark => mark.words == words) else panic("{words} isn't printed")
}

// Whether the way from the writing's middle to the end of its line touches this circle.
fn leads_through(printed: Printout, text: Mark, center: Point, radius: F64) -> Bool {
  line = line_of(text, all_lines(printed)) else return false
  distance_to_segment(center, text.middle(), line.to) <= radius
}

fn leads_under_star(printed: Printout, text: Mark, name: Str) -> Bool {
  [:circle(center, radius)] = find_mark(printed, "stars", name).outlines else panic("it's a dot")
  leads_through(printed, text, center, radius)
}

test "the example lists are labeled by the rules, at any latitude" {
  listed = each(target_list.parse(example_targets), [])
  _ = checked(example_sky(), each(90.0, 70.0, 35.0, 0.0, -33.87, -90.0), listed: listed)
}

test "the Virgo galaxies are all numbered, and no writing is crossed by a line or hides anything" {
  printed = checked(example_sky(), each(51.45, -33.87), listed: target_list.parse(example_targets))
  along_leaders = all_lines(printed).flat_map(line => {
    (from, to) = (line.from, line.to)
    List.filled_by(50, at => from.toward(to, from.distance_to(to) * F64(at + 1) / 50.0))
  })

  things = (printed.layer("stars") + printed.layer("targets")).map(mark => mark.middle())
  for text in all_writing(printed) {
    expect not along_leaders.any(point => covers(text, point))
    expect not things.any(point => covers(text, point))
  }
}

test "a double star's name and number each have a line, and a lone target's number has none" {
  heavens = Sky { stars: [star("Castor", 113.6, 31.9, 1600)] }
  expect checked(heavens, 51.45, listed: [target(3, 113.6, 31.9)]).layer("leaders").size == 2
  expect checked(heavens, 51.45, listed: [target(3, 200.0, 31.9)]).layer("leaders").size == 0
}

test "120 targets in one place are all numbered, even at the pole or the edge" {
  set_time_limit(120s)
  declination = each(90.0, 12.0, -38.5)
  printed =
    checked(example_sky(), 51.45, listed: List.filled_by(120, at => target(at, 187.0, declination)))
  expect printed.layer("target-numbers")
    .all(text => text.outlines is [:writing(_, _, size)] and size == 2.0)

  // Pale writing can't be read on a white dot.
  for dot in printed.layer("stars") {
    [:circle(center, radius)] = dot.outlines else panic("a star is a circle")
    expect radius < 0.35 or not all_writing(printed).any(text => covers(text, center))
  }
}

test "at 51.45° north, Bellatrix, Auriga and Aldebaran are all named, with every other figure" {
  printed = checked(example_sky(), 51.45)
  words = all_writing(printed).map(text => text.words)
  expect ["Bellatrix", "Auriga", "Aldebaran"].all(name => words.has(name))
  expect printed.layer("figure-names").size == printed.layer("figures").size

  // There's room here for no writing to hide a star, and for most to do without a line.
  expect printed.layer("stars")
    .all(dot => not all_writing(printed).any(text => covers(text, dot.middle())))
  expect printed.layer("leaders").size < words.size / 3
}

// In the last case, writing hems in Gemini's middle, so its line has to go to another part.
test "a figure with no room beside it is named from farther away" {
  (latitude, listed, wanted): (F64, List<Target>, List<Text>) = each(
    (34.05, [], ["Gemini"]),
    (51.45, target_list.parse(messier), ["Orion", "Ursa Major"]),
    (34.05, target_list.parse(messier), ["Gemini"]),
  )
  names =
    checked(example_sky(), latitude, listed: listed).layer("figure-names").map(text => text.words)
  expect wanted.filter(name => not names.has(name)) == []
}

test "from Mumbai or Los Angeles, no other figure's name is written across Pegasus" {
  (latitude, listed, name): (F64, List<Target>, Str) =
    each((19.08, [], "Perseus"), (34.05, target_list.parse(messier), "Cassiopeia"))
  printed = checked(example_sky(), latitude, listed: listed)
  text = find_mark(printed, "figure-names", name)
  pegasus = find_mark(printed, "figures", "Pegasus")
  expect pegasus.lines().join([]).filter(point => covers(text, point)) == []
}

test "from Marseille, Gemini's line doesn't lead under Aldebaran" {
  printed = checked(example_sky(), 43.3, listed: target_list.parse(example_targets))
  expect not leads_under_star(printed, find_mark(printed, "figure-names", "Gemini"), "Aldebaran")
}

// The three dots of Orion's belt overlap.
test "a star's line doesn't vanish under a neighbor, and seem to end there" {
  listed = each(target_list.parse(example_targets), [])
  printed = checked(example_sky(), each(60.0, 51.45, 35.0, 0.0, -33.87), listed: listed)
  leaders = all_lines(printed)
  for text in printed.layer("star-names") {
    end = line_of(text, leaders)?.to else continue
    near = printed.layer("stars").filter(dot => dot.middle().distance_to(end) < 1.5)
    reached = List
      .filled_by(300, at => end.toward(text.middle(), 3.0 - F64(at) / 100.0))
      .flat_map(point => near.filter(dot => dot.encloses(point)))
    expect reached[0].words == text.words
  }
}

test "a name moves rather than have its line go under a star of its figure" {
  (latitude, has_targets, name, other) =
    each((34.05, false, "Alnitak", "Saiph"), (35.68, true, "Alioth", "Mizar"))
  listed = if has_targets { target_list.parse(example_targets) } else { [] }
  printed = checked(example_sky(), latitude, listed: listed)
  expect not leads_under_star(printed, find_mark(printed, "star-names", name), other)
}

// At 28° south, the names of Crux, Mimosa and Acrux close every way to Gacrux that its neighbors
// leave open.
test "a name that isn't promised is left off if it has no clear line" {
  expect not checked(example_sky(), -28.0).layer("star-names").any(text => text.words == "Gacrux")
}

// Among the Messier objects' numbers, its only room is across the pole.
test "from Singapore or Manila, Dubhe's name isn't across the pole from it" {
  (latitude, list, has_room) = each((1.35, example_targets, true), (15.0, messier, false))
  printed = checked(example_sky(), latitude, listed: target_list.parse(list))
  name = printed.layer("star-names").first_where(text => text.words == "Dubhe")
  expect (name is not none) == has_room
  text = name else return
  expect not leads_through(printed, text, plane.center, 3.2)
}

// A ring of stars, one every 6 degrees of bearing, with a gap that's centered on the bearing
// `toward`. All are in degrees.
data Wall { radius: F64, magnitude: sky.Magnitude = 3000, gap: Int = 0, toward: Int = 0 }

// Returns the star in the middle, and then the wall's stars.
fn walled(middle: Star, wall: Wall) -> List<Star> {
  [middle] + List.filled_by(60 - wall.gap / 6, at => Star {
    name: "",
    position: sphere.travel(middle.position, F64(wall.toward + wall.gap / 2 + 6 * at), wall.radius),
    magnitude: wall.magnitude,
  })
}

// Returns a figure of the stars from `first` up to `end`, with no lines.
fn dotted(name: Str, first: Int, end: Int) -> Figure {
  Figure { name, strokes: List.filled_by(end - first, at => [first + at]) }
}

// Vega has a mark on it, so that its name needs a line.
fn walled_vega(wall: Wall, is_figure: Bool = false) -> Printout {
  stars = walled(star("Vega", 100.0, 20.0, 0), wall)
  heavens = Sky { stars, figures: if is_figure { [dotted("Wall", 1, stars.size)] } else { [] } }
  checked(heavens, 51.45, 99, [target(3, 100.0, 20.0)])
}

test "a name's line finds the gap among stars of magnitude 4, or a figure's fainter ones" {
  (magnitude, is_figure) = each((4000, false), (6000, true))
  printed =
    walled_vega(Wall { radius: 3.6, magnitude, gap: 48, toward: 45 * each(0..8) }, is_figure)
  expect printed.layer("star-names").size == 1
}

test "a promised name is printed at full size even if every line would go under a star" {
  [name] = walled_vega(Wall { radius: 3.6, magnitude: 4000 }).layer("star-names")
    else panic("it's promised")
  expect name.outlines is [:writing(_, _, size)] and size == 1.9
}

// The middle of a wall that's too tight for a figure's name to fit inside.
const core = star("", 100.0, 20.0, 3000)

fn named_figures(stars: List<Star>, figures: List<Figure>) -> List<Text> {
  checked(Sky { stars, figures }, 51.45).layer("figure-names").map(text => text.words).sorted()
}

test "a figure's line finds the gap among another figure's stars, however faint" {
  stars = walled(core, Wall {
    radius: 3.0,
    magnitude: each(3000, 7000),
    gap: 60,
    toward: 45 * each(0..8),
  })

  expect named_figures(stars, [dotted("Heart", 0, 1), dotted("Wall", 1, stars.size)])
    == ["Heart", "Wall"]
}

// This wall is far enough from the core to leave Castle a part of its own. Its line has to end
// there, and so go through the wall.
test "a figure's line may go under the stars that it shares" {
  stars = walled(core, Wall { radius: 6.0 })
  expect named_figures(stars, [dotted("Wall", 1, 61), dotted("Castle", 0, 61)])
    == ["Castle", "Wall"]
}

// Heart's search fails first, from the same place and with a shorter name.
test "a figure is named even if a smaller one with the same middle found no room" {
  stars = walled(core, Wall { radius: 3.0 })
  figures = [dotted("Heart", 0, 1), dotted("Wall", 1, 61), dotted("The Whole", 0, 61)]
  expect named_figures(stars, figures) == ["The Whole", "Wall"]
}

// Kite's middle is inside the wall, and its tail is outside. With a twin, no part is its alone.
test "a figure's line goes to the one part that it can reach" {
  stars =
    walled(core, Wall { radius: 3.0 }) + [star("", 100.0, 21.0, 5000), star("", 100.0, 25.5, 5000)]
  kite = Figure { name: "Kite", strokes: [[0], [61], [62]] }
  twins: List<Figure> = each([], [Figure { ..kite, name: "Twin" }])
  expect named_figures(stars, [kite, dotted("Wall", 1, 61)] + twins).has("Kite")
}

// The large dot's rim is 2.02 degrees from its center.
test "a figure's line may end on another figure's dot, or just beside it" {
  stars = [star("", 100.0, 20.0, 0), star("", 100.0, 20.0 + each(0.0, 1.0, 2.0, 2.1), 5000)]
  expect named_figures(stars, [dotted("Horse", 0, 1), dotted("Rider", 1, 2)]) == ["Horse", "Rider"]
}

test "the Plough is part of Ursa Major, and both are named" {
  stars = [
    star("Dubhe", 165.93, 61.75, 1800),
    star("Merak", 165.46, 56.38, 2400),
    star("Phecda", 178.46, 53.69, 2400),
    star("Megrez", 183.86, 57.03, 3300),
    star("Alioth", 193.51, 55.96, 1800),
    star("Mizar", 200.98, 54.93, 2200),
    star("Alkaid", 206.89, 49.31, 1900),
    star("Tania", 155.58, 41.5, 3100),
    star("Talitha", 134.8, 48.04, 3100),
    star("Muscida", 127.57, 60.72, 3400),
  ]
  plough: List<Int> = [6, 5, 4, 3, 2, 1, 0, 3]
  figures = [
    Figure { name: "Ursa Major", strokes: [plough, [0, 9], [1, 8], [2, 7]] },
    Figure { name: "Plough", strokes: [plough] },
  ]
  expect named_figures(stars, figures) == ["Plough", "Ursa Major"]
}

test "an invented sky is labeled by the rules" {
  printed = checked(invented.invent(each(7, 8)), each(51.45, -10.0))
  expect printed.layer("figure-names").size > 30
}

test "the 20 brightest are named even if they share one place, and have the widest of names" {
  set_time_limit(120s)
  declination = each(90.0, 80.0, 10.0, -38.4)
  letters = each("n", "W", "星").repeat(18)
  stars = List.filled_by(25, at => star("{letters}{at + 10}", 40.0, declination, 2000 - at))
  printed = checked(Sky { stars }, 51.45, 25)
  expect printed.layer("star-names")
    .all(text => text.outlines is [:writing(_, _, size)] and size == 1.9)
}

test "a figure that lies along another is named with a line" {
  stars = List.filled_by(5, at => star("", 10.0 * F64(at), 30.0, 3000))
  figures = [
    Figure { name: "Bear", strokes: [[0, 1, 2, 3, 4]] },
    Figure { name: "Plough", strokes: [[1, 2]] },
  ]
  printed = checked(Sky { stars, figures }, 51.45)
  expect printed.layer("figure-names").size == 2 and printed.layer("leaders").size == 1
}

type Step = Int where -10 <= it <= 10
type Brightness = Int where -1 <= it <= 5
type Length = Int where 0 <= it <= 17
data Sample { east: Step, north: Step, magnitude: Brightness, letters: Length }

test "any crowd is labeled by the rules, by the pole or by the edge too" (
  samples: [Sample; 24],
  middle: Step,
) {
  stars = List.filled_by(samples.size, at => {
    Sample { east, north, magnitude, letters } = samples[at]
    star(
      "S{at}{"n".repeat(letters)}",
      F64(100 + 3 * east),
      F64(22 + 58 * middle / 10 + north),
      magnitude * 1000,
    )
  })

  figures = List.filled_by(4, at => Figure { name: "Figure {at}", strokes: [[at, at + 1, at + 5]] })
  listed = List.filled_by(8, at => {
    position = stars[at].position
    target(at, position.right_ascension + F64(samples[at + 8].east), position.declination)
  })

  _ = checked(Sky { stars, figures }, 51.45, listed: listed)
}

// Some figures are a lone star, some share stars, and some run off the edge of the sky.
test "any tangle of figures is named by the rules, however faint their stars" (
  samples: [Sample; 20],
  middle: Step,
) {
  stars = samples.map(sample => {
    star(
      "",
      F64(100 + 4 * sample.east),
      F64(18 + 5 * middle + 2 * sample.north),
      sample.magnitude * 1300,
    )
  })

  figures = List.filled_by(10, at => Figure {
    name: "F{at}{"n".repeat(samples[at].letters)}",
    strokes: [List.filled_by(1 + at % 4, step => (2 * at + step) % stars.size)],
  })

  _ = checked(Sky { stars, figures }, 51.45)
}

// The hub's edge is about 6 degrees from the pole.
test "any crowd on one side of the hub is labeled by the rules" (samples: [Sample; 16]) {
  stars = List.filled_by(samples.size, at => {
    Sample { east, north, magnitude, letters } = samples[at]
    star(
      "S{at}{"n".repeat(letters)}",
      F64(100 + 4 * east),
      82.0 + F64(north) / 3.0,
      magnitude * 500,
    )
  })

  figures = List.filled_by(3, at => Figure { name: "Figure {at}", strokes: [[at, at + 3]] })
  listed = List.filled_by(12, at => {
    target(at, stars[at].position.right_ascension, stars[at + 1].position.declination)
  })

  _ = checked(Sky { stars, figures }, 51.45, 16, listed)
}

test "a heap of targets is all numbered at the very edge of the hub, inside or out" {
  declination = 90.0 - each(3.19, 3.21, 3.4) * (180.0 - 51.45) / 70.0
  _ = checked(
    Sky { stars: [] },
    51.45,
    listed: List.filled_by(40, at => target(at, 187.0, declination)),
  )
}
