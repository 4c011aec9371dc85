// Puts the two printed sheets together, and checks what a person would see.
import ./chart
import ./clocks { Clocks, Offset }
import ./cover { Town }
import ./invented
import ./key
import ./labels
import ./plane { Point }
import ./printout { Mark, Printout }
import ./projection { Latitude, Projection }
import ./sky { Position, Target, TargetKind }
import ./star_disc
import ./targets { Entry, Meeting }

const latitudes: [F64] = [-90.0, -33.87, 0.0, 51.5]

const meeting = Meeting { hour: 21, longitude: 10.0, offset: Offset { minutes: 60 } }

// Returns a heap of targets that rises at each of the latitudes.
fn entries(view: Projection) -> List<Entry> {
  listed = List.filled_by(15, at => Target {
    name: "T{at}",
    kind: TargetKind.all[at % 5],
    position: Position { right_ascension: 180.0 + F64(at), declination: -10.0 - F64(at % 4) },
  })

  targets.enter(listed, view, meeting).filter_map(entry => entry)
}

// Returns the star disc and the cover.
fn sheets(latitude: Latitude) -> (Printout, Printout) {
  view = Projection { latitude }
  settings = Clocks { standard: Offset { minutes: 60 }, summer: Offset { minutes: 120 } }
  (plotted, risen) = (chart.plot(invented.invent(7), view, 1), entries(view))
  (
    printout.read(star_disc.svg(plotted, view, labels.place(plotted, risen), risen)),
    printout.read(cover.svg(Town { name: "Elm", latitude, longitude: 10.0, clocks: settings })),
  )
}

fn radius_of(mark: Mark) -> F64 {
  [:circle(center, radius)] = mark.outlines else panic("{mark.layer} is a circle")
  expect center == plane.center
  radius
}

test "both sheets are in millimeters, fit on A4 and US Letter, and have the disc around the pin" {
  (lower, upper) = sheets(each(latitudes))
  expect lower.page == upper.page and lower.page["text-anchor"] == "middle"
  [left, top, width, height] = lower.page["viewbox"].words()
      .map(word => word.to_float() else panic("it's a number"))
    else panic("a box has four numbers")
  expect lower.page["width"] == "{width}mm" and lower.page["height"] == "{height}mm"
  expect width <= 210.0 and height <= 279.0

  for sheet in [lower, upper] {
    expect radius_of(sheet.only("pin")) < 1.0
    expect radius_of(sheet.only("edge")) < min(min(-left, left + width), min(-top, top + height))
  }
}

test "the key is the same size as the discs' sheets" {
  expect printout.read(key.svg("Elm", meeting, [])).page == sheets(51.5).0.page
}

// Only the key's writing is set this way, and other tests take a disc's to be centered.
test "no writing on a disc is flush left" {
  (lower, upper) = sheets(51.5)
  expect not (lower.marks + upper.marks).any(mark => mark.style.is_flush_left)
}

test "the cover's ticks touch the days, and the cover hides none of the dates" {
  (lower, upper) = sheets(each(latitudes))
  (inner, outer) = (radius_of(upper.only("edge")), radius_of(lower.only("edge")))
  for tick in upper.only("ticks").lines() { expect tick[1].radius().is_near(inner, 0.001) }

  for cell in lower.layer("days") {
    radii = cell.lines()[0].map(corner => corner.radius()).sorted_by(radius => radius)
    expect radii[1] < inner and inner + 2.0 < radii[2] and radii[3] < outer
  }

  for label in lower.layer("day-numbers") + lower.layer("months") {
    [:writing(middle, _, size)] = label.outlines else panic("it's text")
    expect inner + 2.0 < middle.radius() - size / 2.0 and middle.radius() + size / 2.0 < outer
  }
}

test "the window shows only sky, and reaches as far out as the stars do" {
  (lower, upper) = sheets(each(latitudes))
  reach =
    upper.only("window").lines()[0].max_by(point => point.radius()) else panic("it has points")
  beyond = Point { x: reach.x * 1.02, y: reach.y * 1.02 }  // Nobody cuts exactly on the line.
  expect lightness(lower.paint_at(beyond) else "white") < 0.2

  farthest = lower.layer("stars").map(dot => dot.middle().radius()).max() else panic("it has stars")
  expect reach.radius() - 5.0 < farthest <= reach.radius()
}

// Names are given their room on this understanding, too.
test "dates, hours and names are upright when they're at the bottom" {
  (lower, upper) = sheets(each(latitudes))
  marks = [
    "day-numbers", "months", "figure-names", "star-names", "target-numbers", "hours",
    "summer-hours",
  ].flat_map(id => lower.layer(id) + upper.layer(id))
  for mark in marks {
    [:writing(middle, turn, _)] = mark.outlines else panic("it's text")
    expect printout.step(middle, turn, 0.0, -middle.radius()).radius() < 0.01
  }
}

// From 0 for black to 1 for white.
fn lightness(color: Str) -> F64 {
  if color == "white" { return 1.0 }
  if color == "black" { return 0.0 }
  digits = color.strip_prefix("#") else panic("{color} isn't understood")
  highs =
    [0, 1, 2].map(channel => digits[channel * digits.size / 3].to_digit(16) else panic("it's hex"))
  F64(highs.sum()) / 45.0
}

// A mark shows at a point if it stands out from the paint beneath it, and none is put over it.
fn shows_at(sheet: Printout, at: Int, ink: Str, spot: Point) -> Bool {
  layer = sheet.marks[at].layer
  top = sheet.marks.find_last_where(mark => {
    mark.style.fill != "none"
      and not [layer, "stars", "pin"].has(mark.layer)
      and mark.encloses(spot)
  })

  paint = if top is some(index) { sheet.marks[index].style.fill } else { "white" }
  (top else -1) < at and ink != "none" and (lightness(ink) - lightness(paint)).abs() > 0.35
}

test "stars, lines and writing stand out from their ground, and aren't painted over" {
  (lower, upper) = sheets(-33.87)
  sheet = each(lower, upper)
  for at, mark in sheet.marks {
    if mark.layer == "stars" or mark.outlines is [:writing(_, _, _)] {
      expect shows_at(sheet, at, mark.style.fill, mark.middle())
    } else if ["figures", "leaders", "targets", "ticks", "month-borders", "days"].has(mark.layer) {
      expect 0.1 <= mark.style.stroke_width <= 0.5
      for line in mark.lines() { expect shows_at(sheet, at, mark.style.stroke, line[0]) }
    } else if ["window", "edge"].has(mark.layer) {
      // The instructions say to cut along the red lines.
      expect mark.style.stroke == "#d22" and mark.style.stroke_width >= 0.1
    }

    // A double star's mark lies on that star's dot.
    if mark.layer == "targets" { expect lightness(mark.style.stroke) < 0.65 }

    // A line that's filled would blot out the stars beside it.
    if mark.layer == "figures" { expect mark.style.fill == "none" }
  }
}
