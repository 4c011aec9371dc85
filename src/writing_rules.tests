// The club's rules for the writing on the star disc, each checked by measuring the printed sheet.
import ./chart { Chart, Dot }
import ./clocks { Offset }
import ./labels
import ./lettering
import ./plane { Point }
import ./printout { Mark, Printout }
import ./projection { Latitude, Projection }
import ./readback {
  Line, all_lines, all_writing, border, covers, distance_to_figure, distance_to_segment,
  distance_to_writing, line_of, lines_from,
}
import ./sky { Figure, Sky, Target }
import ./star_disc
import ./targets { Meeting }

// A printed disc, with what it was drawn from. `marks` are where the targets that rise should be.
data Disc {
  figures: List<Figure>,
  plotted: Chart,
  marks: List<Point>,
  printed: Printout,
  texts: List<Mark>,
  lines: List<Line>,
}

// Draws the disc, checks every rule, and returns it. Names have to be distinct.
pub fn checked(
  heavens: Sky,
  latitude: Latitude,
  per_patch: Int = 6,
  listed: [Target] = [],
) -> Printout {
  disc = draw(heavens, Projection { latitude }, per_patch, listed)
  expect_every_number(disc)
  expect_promised_names(disc)
  expect_writing_in_sky(disc)
  expect_writing_apart(disc)
  expect_lines_owned_and_visible(disc)
  expect_lines_clear_of_hub(disc)
  expect_stars_and_targets_pointed_to(disc)
  expect_star_lines_clear_of_stars(disc)
  expect_figures_pointed_to(disc)
  expect_figure_names_clear_of_figures(disc)
  expect_figure_lines_clear_of_writing(disc)
  expect_figure_lines_clear_of_stars(disc)
  disc.printed
}

fn draw(heavens: Sky, view: Projection, per_patch: Int, listed: [Target]) -> Disc {
  plotted = chart.plot(heavens, view, per_patch)
  meeting = Meeting { hour: 21, longitude: 0.0, offset: Offset { minutes: 0 } }
  entries = targets.enter(listed, view, meeting).filter_map(entry => entry)
  printed = printout.read(star_disc.svg(plotted, view, labels.place(plotted, entries), entries))
  risen = listed.filter(sought => view.rises(sought.position))
  Disc {
    figures: heavens.figures,
    plotted,
    marks: risen.map(sought => view.place(sought.position)),
    texts: all_writing(printed),
    lines: all_lines(printed),
    printed,
  }
}

fn Disc.numbers(self) -> List<Text> { List.filled_by(@marks.size, at => "{at + 1}") }

fn Disc.bright_dots(self) -> List<Dot> { @plotted.dots.filter(dot => dot.magnitude <= 4000) }

fn Disc.brightest_named(self) -> List<Dot> {
  @plotted.dots.filter(dot => dot.name != "" and dot.magnitude <= 2000).first_items(20)
}

// Returns the plotted stars of each figure, by its name.
fn Disc.members(self) -> Map<Text, List<Dot>> {
  dots_by_star = Map.of(@plotted.dots, dot => (dot.star, dot))
  Map.of(@figures, figure => {
    (figure.name, figure.strokes.join([]).filter_map(index => dots_by_star.get(index)))
  })
}

fn expect_every_number(disc: Disc) {
  expect disc.printed.layer("target-numbers").map(text => text.words).sorted()
    == disc.numbers().sorted()
}

fn expect_promised_names(disc: Disc) {
  names = disc.printed.layer("star-names").map(text => text.words)
  for dot in disc.brightest_named() { expect dot.name.char_count() > 20 or names.has(dot.name) }
}

// The sky is between the hub and the edge.
fn expect_writing_in_sky(disc: Disc) {
  for text in disc.texts {
    expect border(text).all(point => 3.2 < point.radius() < 70.0) and not covers(text, plane.center)
  }
}

fn expect_writing_apart(disc: Disc) {
  for at, text in disc.texts {
    around = border(text)
    for index, other in disc.texts {
      expect index == at or not around.any(point => covers(other, point))
    }
  }
}

fn expect_lines_owned_and_visible(disc: Disc) {
  expect disc.texts.sum(text => lines_from(text, disc.lines).size) == disc.lines.size
  expect disc.lines.all(line => line.from.distance_to(line.to) > 0.99)
}

// With the cover on, a line goes under the hub only if it ends there.
fn expect_lines_clear_of_hub(disc: Disc) {
  expect disc.lines.filter(
    line => line.to.radius() > 3.201 and line.distance_to(plane.center) < 3.2
  ) == []
}

// `distances` are from the writing to all that it could belong to, and `miss` is from the end of
// its line, if it has one, to its owner.
fn expect_pointing(owner: Int, distances: [F64], miss: F64?) {
  match miss {
    some(gap) => expect gap < 0.002
    none => expect distances.count(distance => distance <= distances[owner]) == 1
  }
}

fn expect_stars_and_targets_pointed_to(disc: Disc) {
  bright = disc.bright_dots()
  spots = bright.map(dot => dot.point) + disc.marks
  titles = bright.map(dot => dot.name) + disc.numbers()
  for text in disc.printed.layer("star-names") + disc.printed.layer("target-numbers") {
    owner = titles.find(text.words) else panic("it's a star's name or a target's number")
    expect_pointing(
      owner,
      spots.map(spot => spot.distance_to(text.middle())),
      line_of(text, disc.lines).map(line => line.to.distance_to(spots[owner])),
    )
  }
}

// A reader who follows a star's line comes to no other star first.
fn expect_star_lines_clear_of_stars(disc: Disc) {
  (bright, promised) = (disc.bright_dots(), disc.brightest_named())
  in_figures = Set.of(disc.figures.flat_map(figure => figure.strokes.join([])))
  notable = disc.plotted.dots.filter(dot => dot.magnitude <= 4000 or in_figures.has(dot.star))
  for text in disc.printed.layer("star-names") {
    line = line_of(text, disc.lines) else continue
    owner = bright.first_where(dot => dot.name == text.words) else panic("it's a star's name")
    others =
      notable.filter(dot => dot.point.distance_to(owner.point) > dot.radius() + owner.radius())
    if promised.any(dot => dot.star == owner.star) and is_walled_in(owner, others, disc.printed) {
      continue
    }

    passed = others.filter(dot => line.distance_to(dot.point) < dot.radius())
    expect passed.map(dot => "{owner.name} under {dot.name}") == []
  }
}

// Whether a star's name has no place with a line that's well clear of the other dots and the hub.
// Such a place is away from the other names, and its line meets it from above or below.
fn is_walled_in(owner: Dot, others: [Dot], printed: Printout) -> Bool {
  reach = lettering.width(owner.name, 1.9) / 2.0 + 1.5
  names = printed.layer("star-names").filter(text => text.words != owner.name)
  for bearing in 0..360 by 2 {
    for distance in 5..60 by 5 {
      middle = printout.step(owner.point, F64(bearing), 0.0, F64(distance))
      slant = printout.degrees_apart(middle, Point {
        x: middle.x - owner.point.x,
        y: middle.y - owner.point.y,
      })

      if not (45.0 < slant < 135.0)
          and 3.2 + reach < middle.radius() < 70.0 - reach
          and distance_to_segment(plane.center, middle, owner.point) > 3.5
          and others.all(
            dot => distance_to_segment(dot.point, middle, owner.point) > dot.radius() + 0.3
          )
          and names.all(text => border(text).all(point => point.distance_to(middle) > reach)) {
        return false
      }
    }
  }

  true
}

fn expect_figures_pointed_to(disc: Disc) {
  figures = disc.plotted.drawings
  for text in disc.printed.layer("figure-names") {
    owner = figures.find_where(figure => figure.name == text.words) else panic("it's a figure's")
    expect_pointing(
      owner,
      figures.map(figure => distance_to_figure(text.middle(), figure)),
      line_of(text, disc.lines).map(line => distance_to_figure(line.to, figures[owner])),
    )
  }
}

// No figure's name touches the ink of another figure, whether that's a line or a star.
fn expect_figure_names_clear_of_figures(disc: Disc) {
  (members, paths) = (disc.members(), disc.printed.layer("figures"))
  var mistakes = List<Text>()
  for text in disc.printed.layer("figure-names") {
    for path in paths {
      if path.words == text.words { continue }
      is_across = lies_across(text, path)
        or members[path.words].any(dot => distance_to_writing(dot.point, text) < dot.radius())
      if is_across { mistakes.push("{text.words} across {path.words}") }
    }
  }

  expect mistakes == []
}

// A figure's lines are drawn in steps of a millimeter at most.
fn lies_across(text: Mark, path: Mark) -> Bool {
  (middle, reach) = (text.middle(), lettering.width(text.words, 2.5) / 2.0 + 3.0)
  for line in path.lines() {
    for at in 1..line.size {
      (from, to) = (line[at - 1], line[at])
      if not from.is_within(reach, middle) or from == to { continue }
      for step in 0..=20 {
        point = from.toward(to, from.distance_to(to) * F64(step) / 20.0)
        if distance_to_writing(point, text) < path.style.stroke_width / 2.0 { return true }
      }
    }
  }

  false
}

// A figure's line crosses no writing, however far it goes.
fn expect_figure_lines_clear_of_writing(disc: Disc) {
  for text in disc.printed.layer("figure-names") {
    line = line_of(text, disc.lines) else continue
    crossed = disc.texts.filter(other => other != text and runs_through(line, other))
    expect crossed.map(other => "{text.words} across {other.words}") == []
  }
}

// The first two tests only save time.
fn runs_through(line: Line, text: Mark) -> Bool {
  line.distance_to(text.middle()) < 30.0
    and border(text).any(point => line.distance_to(point) < 0.2)
    and List
      .filled_by(1001, at => line.from.distance_to(line.to) * F64(at) / 1000.0)
      .any(along => covers(text, line.from.toward(line.to, along)))
}

// A figure's line goes under no star of another, unless they share that star, or the line ends on
// its dot.
fn expect_figure_lines_clear_of_stars(disc: Disc) {
  members = disc.members()
  var mistakes = List<Text>()
  for text in disc.printed.layer("figure-names") {
    line = line_of(text, disc.lines) else continue
    own = members[text.words].map(dot => dot.star)
    for other, dots in members {
      passed = dots.filter(dot => line.distance_to(dot.point) < dot.radius())
      if passed.any(
        dot => not own.has(dot.star) and dot.point.distance_to(line.to) > dot.radius()
      ) {
        mistakes.push("{text.words} under {other}")
      }
    }
  }

  expect mistakes == []
}
