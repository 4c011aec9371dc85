// Draws the lower disc: the stars, inside the date rim.

import markup
import ./calendar { Day, Month }
import ./chart { Chart }
import ./dials { degrees_per_day }
import ./labels { Label }
import ./marks
import ./projection { Projection, sky_radius }
import ./sheet { cover_radius, cream, gold, navy, number, star_disc_radius }
import ./targets { Entry }

// From the inside out, the rim has the days' divisions, their numbers and the months.
const division_end = cover_radius + 2.6
const month_start = star_disc_radius - 5.2

// This shows on the sky, and also on a white star that a mark lies over.
const target_green = "#4cc98a"

pub fn svg(plotted: Chart, view: Projection, placed: [Label], entries: [Entry] = []) -> Text {
  days = calendar.rim_days()
  disc: List<Html> = [
    "<circle r='{star_disc_radius}' fill='{cream}'/>\n",
    // The sky runs on under the cover, so that a window that's cut a little wide shows no edge.
    "<circle r='{sky_radius + 3.0}' fill='{navy}'/>\n",
    grid(view),
    figures(plotted.drawings),
    leaders(placed),
    stars(plotted.dots),
    marks.group(entries.map(entry => (entry, entry.point)), target_green),
    names(placed),
    divisions(days, view),
    months(days, view),
    sheet.cut("edge", sheet.circle(star_disc_radius)),
  ]

  sheet.svg("Star disc for {sheet.coordinate(view.latitude, "N", "S")}", disc, [
    "Print both sheets at the same scale, and glue them to cardboard.",
    "Cut along the red line, and pierce the center.",
  ])
}

// Declination every 30 degrees, and right ascension every 2 hours.
fn grid(view: Projection) -> Html {
  var lines = List<Text>()
  for declination in [-60.0, -30.0, 0.0, 30.0, 60.0] {
    radius = view.declination_radius(declination)
    if radius < sky_radius { lines.push(sheet.circle(radius)) }
  }

  for hour in 0..24 by 2 {
    lines.push(sheet.spoke(view, F64(hour) * 15.0, 5.0, sky_radius))
  }

  "<path id='grid' d='{lines.join(" ")}' fill='none' stroke='#2d3f73' stroke-width='0.15'/>\n"
}

fn figures(drawings: [chart.Drawing]) -> Html {
  var paths = List<Html>()
  for drawing in drawings {
    curves = drawing.curves.map(curve => sheet.path(curve)).join(" ")
    paths.push("<path d='{curves}'><title>{drawing.name}</title></path>\n")
  }

  "<g id='figures' fill='none' stroke='#7fa6dd' stroke-width='0.22'>\n{paths}</g>\n"
}

fn stars(dots: [chart.Dot]) -> Html {
  var circles = List<Html>()
  for dot in dots {
    (x, y, r) = (number(dot.point.x), number(dot.point.y), number(dot.radius()))
    title: Html = if dot.name.is_empty() { "" } else { "<title>{dot.name}</title>" }
    circles.push("<circle cx='{x}' cy='{y}' r='{r}'>{title}</circle>\n")
  }

  "<g id='stars' fill='white'>\n{circles}</g>\n"
}

table color(kind: labels.Kind) -> Str {
  :figure => gold
  :star   => "#d5e2f7"
  :target => "#a5f0c8"
}

// A leader has the color of its writing, and is thinner than a figure's lines.
fn leaders(placed: [Label]) -> Html {
  var paths = List<Html>()
  for label in placed {
    leader = label.leader else continue
    paths.push("<path d='{sheet.path([leader.from, leader.to])}' stroke='{color(label.kind)}'/>\n")
  }

  "<g id='leaders' fill='none' stroke-width='0.12'>\n{paths}</g>\n"
}

fn names(placed: [Label]) -> Html {
  """
    <g id='figure-names' fill='{color(:figure)}' font-style='italic'>
    {texts(placed, :figure)}</g>
    <g id='star-names' fill='{color(:star)}'>
    {texts(placed, :star)}</g>
    <g id='target-numbers' fill='{color(:target)}'>
    {texts(placed, :target)}</g>

    """
}

fn texts(placed: [Label], kind: labels.Kind) -> List<Html> {
  placed
    .filter(label => label.kind == kind)
    .map(label => sheet.ring_text(label.area.middle, label.size, label.words))
}

// Each day is a cell. Every fifth is colored and numbered.
fn divisions(days: [Day], view: Projection) -> Html {
  var cells = List<Html>(), numbers = List<Html>()
  for index, day in days {
    middle = dials.date_angle(index)
    (start, end) = (middle + degrees_per_day / 2.0, middle - degrees_per_day / 2.0)

    // The cell starts under the cover, so that no gap shows between the discs.
    outline = sheet.path([
      view.point(start, cover_radius - 1.0),
      view.point(start, division_end),
      view.point(end, division_end),
      view.point(end, cover_radius - 1.0),
    ])

    is_numbered = day.number % 5 == 0
    fill = if is_numbered { gold } else { "white" }
    cells.push("<path id='{day.month.name}-{day.number}' d='{outline}Z' fill='{fill}'/>\n")
    if is_numbered {
      numbers.push(sheet.ring_text(view.point(middle, division_end + 1.6), 2.4, "{day.number}"))
    }
  }

  """
    <g id='days' stroke='{navy}' stroke-width='0.12'>
    {cells}</g>
    <g id='day-numbers' fill='{navy}'>
    {numbers}</g>

    """
}

fn months(days: [Day], view: Projection) -> Html {
  var borders = List<Text>(), titles = List<Html>()
  for index, day in days {
    if day.number != 1 { continue }
    start = dials.date_angle(index) + degrees_per_day / 2.0
    borders.push(sheet.spoke(view, start, cover_radius - 1.0, division_end))
    borders.push(sheet.spoke(view, start, month_start, star_disc_radius))
    titles.push(month_name(day.month, start, view))
  }

  lines = "{sheet.circle(month_start)} {borders.join(" ")}"
  """
    <path id='month-borders' d='{lines}' fill='none' stroke='{navy}' stroke-width='0.4'/>
    <g id='months' fill='{navy}' letter-spacing='0.4'>
    {titles}</g>

    """
}

fn month_name(month: Month, start: F64, view: Projection) -> Html {
  middle = start - F64(month.days) * degrees_per_day / 2.0
  sheet.ring_text(view.point(middle, month_start + 2.3), 3.4, month.name.upper_ascii())
}
