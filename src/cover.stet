// Draws the upper disc: the hour ring, around the window.

import markup
import unicode
import ./clocks { Clocks, Offset }
import ./dials { Longitude }
import ./plane { Point }
import ./projection { Latitude, Projection }
import ./sheet { cover_radius, cream, gold, navy }
import ./window

const ring_start = cover_radius - 9.2
const pale_blue = "#cfdcee"

pub data Town { name: Text, latitude: Latitude, longitude: Longitude, clocks: Clocks }

pub fn svg(town: Town) -> Text {
  view = Projection { latitude: town.latitude }
  opening = "{sheet.path(window.outline(view))}Z"
  (edge, inner) = (sheet.circle(cover_radius), sheet.circle(ring_start))
  disc: List<Html> = [
    // The window is left unpainted, so the cover can also be printed on clear film.
    "<path d='{edge} {opening}' fill='{pale_blue}' fill-rule='evenodd'/>\n",
    "<path d='{edge} {inner}' fill='{navy}' fill-rule='evenodd'/>\n",
    hour_ring(town, view),
    compass(view),
    legend(town, view),
    sheet.cut("window", opening),
    sheet.cut("edge", edge),
  ]

  sheet.svg("Cover for {location(town)}", disc, [
    "Cut along the red lines, leaving the bridge to the center, and pin this on the star disc.",
    "Turn it until the hour meets the evening's date. Hold the direction you face at the bottom.",
    clock_note(town.clocks),
  ])
}

fn location(town: Town) -> Text {
  "{sheet.coordinate(town.latitude, "N", "S")}, {sheet.coordinate(town.longitude, "E", "W")}"
}

fn clock_note(settings: Clocks) -> Text {
  summer = settings.summer else return "Hours are in {settings.standard.label()}."
  "Outer hours are {settings.standard.label()}. Inner hours are summer time, {summer.label()}."
}

// There's a tick for each quarter of an hour.
fn hour_ring(town: Town, view: Projection) -> Html {
  var ticks = List<Text>()
  for quarter in 0..96 {
    length = if quarter % 4 == 0 { 2.6 } else if quarter % 2 == 0 { 1.9 } else { 1.1 }
    angle = dials.hour_angle(F64(quarter) / 4.0, town.longitude, town.clocks.standard)
    ticks.push(sheet.spoke(view, angle, cover_radius - length, cover_radius))
  }

  standard = hours(town, town.clocks.standard, cover_radius - 4.2, view)
  summer: Html = if town.clocks.summer is some(offset) {
    "<g id='summer-hours' fill='{gold}'>\n{hours(town, offset, cover_radius - 7.4, view)}</g>\n"
  } else {
    ""
  }

  """
    <path id='ticks' d='{ticks.join(" ")}' stroke='{cream}' stroke-width='0.3'/>
    <g id='hours' fill='{cream}'>
    {standard}</g>
    {summer}
    """
}

fn hours(town: Town, offset: Offset, radius: F64, view: Projection) -> List<Html> {
  List.filled_by(24, hour => {
    angle = dials.hour_angle(F64(hour), town.longitude, offset)
    sheet.ring_text(view.point(angle, radius), 2.8, "{hour.zero_pad(2)}:00")
  })
}

// Each direction is just outside the window, and is upright when the sky is above it.
fn compass(view: Projection) -> Html {
  var labels = List<Html>()
  for at, name in ["NORTH", "NE", "EAST", "SE", "SOUTH", "SW", "WEST", "NW"] {
    azimuth = F64(at) * 45.0
    point = window.horizon_point(view, azimuth)
    outward = window.outward(view, azimuth)
    size = if at % 2 == 0 { 3.4 } else { 2.6 }
    spot = Point { x: point.x + 2.4 * outward.x, y: point.y + 2.4 * outward.y }
    labels.push(sheet.text_at(spot, size, name, outward.turn()))
  }

  "<g id='compass' fill='{navy}' font-weight='bold'>\n{labels}</g>\n"
}

// The space above the window shrinks toward the poles, so this has as many lines as fit. The sheet
// says the rest below the disc, apart from the town's name.
fn legend(town: Town, view: Projection) -> Html {
  // A long name is set smaller, to stay clear of the hour ring even in capitals.
  name_size = min(7.0, 100.0 / F64(max(unicode.display_width(town.name), 1)))
  lines: List<(F64, Text)> = [
    (name_size, town.name),
    (3.4, location(town)),
    (2.9, clock_note(town.clocks)),
    (2.9, "Turn the hour to the evening's date."),
    (2.9, "Hold the direction you face at the bottom."),
  ]

  var labels = List<Html>(), top = -66.0
  for (size, words) in lines {
    bottom = top + size * 1.5
    if bottom > -view.horizon_radius(180.0) - 4.5 { break }
    labels.push(sheet.text_at(Point { x: 0.0, y: (top + bottom) / 2.0 }, size, words))
    top = bottom
  }

  "<g id='legend' fill='{navy}'>\n{labels}</g>\n"
}
