// Reads a sheet's SVG back as the marks that a printer would make, for other tests to measure.
//
// It knows only the SVG that the sheets use, and panics at any other. So a new attribute that moves
// or hides something can't get past the tests.
import html
import ./plane { Point }

pub type Outline =
  | line(List<Point>)
  | circle(Point, F64)
  | writing(middle: Point, turn: F64, size: F64)

// `layer` is the id of the mark's group, or else its own. `words` are its text or its title.
pub data Mark { layer: Text, words: Text, outlines: List<Outline>, style: Style }

pub data Style {
  fill: Text = "black",
  stroke: Text = "none",
  stroke_width: F64 = 1.0,
  is_even_odd: Bool = false,
  is_flush_left: Bool = false,  // The writing starts at its `middle`, in place of being centered.
}

// `page` has the root's attributes. A later mark is printed over an earlier one.
pub data Printout { page: Map<Text, Text>, marks: List<Mark> }

const known_attributes: List<Text> = """
  id d cx cy r y fill fill-rule stroke stroke-width font-size font-style font-weight letter-spacing
  """.words()
  .map(word => "{word}")

pub fn read(svg: Str) -> Printout {
  var page = Map<Text, Text>(), marks = List<Mark>(), group: html.Tag? = none
  for token in html.tokens(svg) {
    match token {
      :start(tag) => match tag.name {
        "svg" => page = Map.of_pairs(tag.attributes)
        "g" => group = if group is none { tag } else { panic("a group is inside another") }
        "title" => {}
        else => marks.push(mark_of(tag, group))
      }
      :end(name) => if name == "g" { group = none }
      :text(words) => if not words.is_blank() and not marks.is_empty() {
        marks[marks.size - 1].words.add(words)
      }
      :comment(_) => {}
    }
  }

  Printout { page, marks }
}

fn mark_of(tag: html.Tag, group: html.Tag?) -> Mark {
  var values = Map.of_pairs(group?.attributes else [])
  layer = "{values.get("id") else tag.get("id") else ""}"
  for (name, value) in tag.attributes {
    if name != "transform" or tag.name != "text" { values[name] = value }
  }

  var style = Style {}
  for name, value in values {
    match name {
      "fill" => style.fill = value
      "stroke" => style.stroke = value
      "stroke-width" => style.stroke_width = number(value)
      "fill-rule" => style.is_even_odd = value == "evenodd"
      "text-anchor" if value == "start" => style.is_flush_left = true
      else => if not known_attributes.has(name) { panic("{name} isn't understood") }
    }
  }

  Mark { layer, words: "", outlines: outlines_of(tag), style }
}

fn outlines_of(tag: html.Tag) -> List<Outline> {
  match tag.name {
    "path" => (tag.get("d") else "").split('M').list()[1..].map(part => subpath(part.trim()))
    "circle" => {
      center = Point { x: number(tag.get("cx") else "0"), y: number(tag.get("cy") else "0") }
      [:circle(center, number(tag.get("r") else "0"))]
    }
    "text" => [writing(tag)]
    else => panic("{tag.name} isn't understood")
  }
}

fn subpath(commands: Str) -> Outline {
  if not commands.has('A') {
    return :line(commands.trim_suffix("Z").words().map(pair => point(pair)))
  }

  r = commands.cut(' ').0.trim_prefix("0,")
  if commands != "0,{r} A{r},{r} 0 0 0 0,-{r} A{r},{r} 0 0 0 0,{r}Z" { panic("that's no circle") }
  :circle(plane.center, number(r))
}

// The middle of a capital is about a third of the font's size above the baseline.
fn writing(tag: html.Tag) -> Outline {
  parts = (tag.get("transform") else "").replace("(", " ").replace(")", "")
  ["translate", x, y, "rotate", degrees] =
    parts.words().list() else panic("{parts} isn't understood")
  (turn, size) = (number(degrees), number(tag.get("font-size") else ""))
  down = number(tag.get("y") else "0") - 0.33 * size
  :writing(step(Point { x: number(x), y: number(y) }, turn, 0.0, down), turn, size)
}

fn point(pair: Str) -> Point {
  (x, y) = pair.cut(',')
  Point { x: number(x), y: number(y else "") }
}

fn number(text: Str) -> F64 { text.to_float() else panic("{text} isn't a number") }

// Moves to the right and down, as seen by a reader of text that's turned clockwise by `turn`.
pub fn step(from: Point, turn: F64, right: F64, down: F64) -> Point {
  (sine, cosine) = (turn.to_radians().sin(), turn.to_radians().cos())
  Point { x: from.x + right * cosine - down * sine, y: from.y + right * sine + down * cosine }
}

pub fn Printout.layer(self, id: Str) -> List<Mark> { @marks.filter(mark => mark.layer == id) }

pub fn Printout.only(self, id: Str) -> Mark {
  [mark] = @layer(id) else panic("there isn't just one mark called {id}")
  mark
}

// Returns the points of each of its lines, leaving out any circles.
pub fn Mark.lines(self) -> List<List<Point>> {
  @outlines.filter_map(outline => if outline is :line(points) { points } else { none })
}

// Returns the middle of a dot, of a target's mark or of some writing.
pub fn Mark.middle(self) -> Point {
  match @outlines {
    [:circle(center, _)] => center
    [:line(corners)] => Point {
      x: corners.map(corner => corner.x).sum() / F64(corners.size),
      y: corners.map(corner => corner.y).sum() / F64(corners.size),
    }
    [:writing(middle, _, _)] => middle
    else => panic("{@layer} has no middle")
  }
}

// Returns the degrees between two points as seen from the pin, from 0 to 180.
pub fn degrees_apart(a: Point, b: Point) -> F64 {
  (a.x * b.y - a.y * b.x).abs().atan2(a.x * b.x + a.y * b.y).to_degrees()
}

// Whether the point is inside a shape, filled or not. Without the even-odd rule, this takes every
// outline to be solid, whichever way round it runs.
pub fn Mark.encloses(self, spot: Point) -> Bool {
  depth = @outlines.count(outline => match outline {
    :line(corners) => polygon_encloses(corners, spot)
    :circle(center, radius) => center.distance_to(spot) < radius
    :writing(_, _, _) => false
  })

  if @style.is_even_odd { depth % 2 == 1 } else { depth > 0 }
}

// A point is inside if a ray from it crosses the outline an odd number of times.
pub fn polygon_encloses(polygon: [Point], spot: Point) -> Bool {
  var is_inside = false
  for at, a in polygon {
    b = polygon[(at + 1) % polygon.size]
    if (a.y > spot.y) == (b.y > spot.y) { continue }
    if spot.x < a.x + (spot.y - a.y) / (b.y - a.y) * (b.x - a.x) { is_inside = not is_inside }
  }

  is_inside
}

// Returns the color of the top shape that's filled at this point, or none where the film is clear.
pub fn Printout.paint_at(self, spot: Point) -> Text? {
  @marks.last_where(mark => mark.style.fill != "none" and mark.encloses(spot))?.style.fill
}

test "a hole is only left by the even-odd rule" {
  rings = "M0,9 A9,9 0 0 0 0,-9 A9,9 0 0 0 0,9Z M-2,-2 2,-2 2,2 -2,2Z"
  holed = read("<svg><g fill='red'><path d='{rings}' fill-rule='evenodd'/></g></svg>")
  expect [0.0, 5.0, 10.0].map(x => holed.paint_at(Point { x, y: 0.0 }) else "clear")
    == ["clear", "red", "clear"]
  expect read("<svg><path d='{rings}'/></svg>").paint_at(plane.center) == "black"
}
