// Draws the third sheet, which says what each numbered target is, and when it's highest.

import markup
import ./lettering
import ./marks
import ./plane { Point }
import ./sheet { navy }
import ./target_list { most_targets }
import ./targets { Entry, Meeting }

// The entries run down the left half of the sheet, and then the right. Lengths are in millimeters.
const rows = most_targets / 2
const row_height = 3.25
const first_row = -72.0
const text_size = 2.6

// Where each column starts, from the left of its half.
table Column | left: F64 | heading: Str {
  number     | 0.0       | "No."
  name       | 10.0      | "Name"
  kind       | 53.0      | "Kind"
  height     | 63.5      | "Height"
  date       | 73.0      | "Date"
}

const mark_left = 7.2
const name_width = 42.0

const page_title = "Key to the targets"

// Every key begins with these three lines, which is how a later run knows it from a person's file.
pub const opening: Text = sheet.page(page_title, "").trim_suffix("</svg>\n")

pub fn svg(town: Str, meeting: Meeting, entries: [Entry]) -> Text {
  var headings = List<Html>(), lines = List<Html>(), placed = List<(Entry, Point)>()
  for at, entry in entries {
    start = Point { x: -94.0 + 96.0 * F64(at / rows), y: first_row + row_height * F64(at % rows) }
    for column in Column.all {
      if at % rows == 0 {
        headings.push(cell(Point { x: start.x, y: start.y - 4.0 }, column, column.heading))
      }

      lines.push(cell(start, column, contents(entry, column)))
    }

    placed.push((entry, Point { x: start.x + mark_left, y: start.y }))
  }

  body: Html = """
    <path id='paper' d='M-97,-97 97,-97 97,127 -97,127Z' fill='white'/>
    <g id='title' fill='{navy}'>
    {title(town, meeting)}</g>
    <g id='headings' fill='{navy}' text-anchor='start' font-style='italic'>
    {headings}</g>
    <g id='entries' fill='{navy}' text-anchor='start'>
    {lines}</g>
    {marks.group(placed, navy)}
    """
  sheet.page(page_title, body)
}

fn title(town: Str, meeting: Meeting) -> List<Html> {
  (name, size) = lettering.fit(town, 180.0, 6.0, 3.2)
  hour = "{meeting.hour.zero_pad(2)}:00 {meeting.offset.label()}"
  note = "Line up a target's date with {hour}, on the outer row of hours, to see it at its highest."
  [
    sheet.text_at(Point { x: 0.0, y: -91.0 }, size, name),
    sheet.text_at(Point { x: 0.0, y: -85.0 }, 3.2, note),
    // The disc is seen at every angle, and 6 is 9 upside down.
    sheet.text_at(
      Point { x: 0.0, y: -80.7 },
      3.2,
      "On the disc, read a number with the pin above it.",
    ),
  ]
}

fn contents(entry: Entry, column: Column) -> Text {
  match column {
    :number => "{entry.number}"
    :name => entry.name
    :kind => entry.kind.name
    :height => "{entry.height}°"
    :date => entry.date.label()
  }
}

// Only a name can be too long for its column.
fn cell(start: Point, column: Column, words: Str) -> Html {
  (shown, size) = lettering.fit(words, name_width, text_size, 2.1)
  sheet.text_at(Point { x: start.x + column.left, y: start.y }, size, shown)
}
