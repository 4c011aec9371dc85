// The sheet of paper that each disc and the key are drawn on, and the marks that they share.

import markup
import ./plane { Point }
import ./projection { Projection }

// The cover ends where the star disc's date rim begins.
pub const cover_radius = 84.0
pub const star_disc_radius = 95.0

pub const navy = "#14224a"
pub const gold = "#e3b95c"
pub const cream = "#fbf5e4"

// Both discs go through here, which gives them one center. The steps are printed below the disc.
pub fn svg(title: Str, disc: [Html], steps: [Text]) -> Text {
  var footer = List<Html>()
  for at, step in steps {
    footer.push(text_at(Point { x: 0.0, y: 109.0 + 5.0 * F64(at) }, 3.2, step))
  }

  body: Html = """
    {disc}<circle id="pin" r="0.8" fill="white" stroke="#d22" stroke-width="0.2"/>
    <g fill="#333">
    {text_at(Point { x: 0.0, y: 103.0 }, 4.0, title)}{footer}</g>

    """
  page(title, body)
}

// All three sheets go through here, which gives them one size and one scale. A sheet fits on A4 and
// on US Letter.
pub fn page(title: Str, body: Html) -> Text {
  document: Html = """
    <svg xmlns="http://www.w3.org/2000/svg" width="194mm" height="224mm" viewBox="-97 -97 194 224"
      font-family="Georgia, 'Liberation Serif', serif" text-anchor="middle">
    <title>{title}</title>
    {body}</svg>

    """
  document.xml()
}

// Returns a length or an angle as it's written in the file.
pub fn number(value: F64) -> Text { "{value.round_to(3) + 0.0}" }  // Adding 0 turns -0 into 0.

// Returns the data of a path through the points.
pub fn path(points: [Point]) -> Text {
  "M{points.map(point => "{number(point.x)},{number(point.y)}").join(" ")}"
}

// Returns the data of a path straight out from the center.
pub fn spoke(view: Projection, angle: F64, from: F64, to: F64) -> Text {
  path([view.point(angle, from), view.point(angle, to)])
}

// Returns a line to cut along.
pub fn cut(id: Str, outline: Str) -> Html {
  "<path id='{id}' d='{outline}' fill='none' stroke='#d22' stroke-width='0.2'/>\n"
}

// Returns the data of a path around the center.
pub fn circle(radius: F64) -> Text {
  r = number(radius)
  "M0,{r} A{r},{r} 0 0 0 0,-{r} A{r},{r} 0 0 0 0,{r}Z"
}

// Returns text whose middle is at the point, turned clockwise by `turn` degrees.
pub fn text_at(point: Point, size: F64, words: Str, turn: F64 = 0.0) -> Html {
  transform = "translate({number(point.x)} {number(point.y)}) rotate({number(turn)})"
  baseline = number(size * 0.33)
  "<text transform='{transform}' y='{baseline}' font-size='{number(size)}'>{words}</text>\n"
}

// Returns text that's upright when its part of the wheel is at the bottom.
pub fn ring_text(point: Point, size: F64, words: Str) -> Html {
  text_at(point, size, words, point.turn())
}

// Returns an angle as a map gives it, such as 33.87° S.
pub fn coordinate(degrees: F64, positive: Str, negative: Str) -> Text {
  "{degrees.abs().round_to(2)}° {if degrees < 0.0 { negative } else { positive }}"
}
