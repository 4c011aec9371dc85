import ./calendar { Day }
import ./clocks { Offset }
import ./printout { Mark }
import ./sky { TargetKind }

const meeting = Meeting { hour: 9, longitude: 77.0, offset: Offset { minutes: 330 } }

fn entries(count: Int, name: Str) -> List<Entry> {
  List.filled_by(count, at => Entry {
    number: at + 1,
    name: "{at + 1}{name}",
    kind: TargetKind.all[at % 5],
    point: plane.center,
    height: at % 91,
    date: Day { month: :september, number: 1 + at % 30 },
  })
}

// Returns the top left and bottom right corners of a mark, or of writing that starts at its point.
fn bounds(mark: Mark) -> (Point, Point) {
  (left, right, reach) = match mark.outlines {
    [:writing(_, _, size)] => (0.0, lettering.width(mark.words, size), 0.6 * size)
    else => (-1.5, 1.5, 1.5)
  }

  Point { x, y } = mark.middle()
  (Point { x: x + left, y: y - reach }, Point { x: x + right, y: y + reach })
}

test "the key gives the town, and the hour with its offset, even if no target rises" {
  [town, note, _] =
    printout.read(svg("Delhi & <b>", meeting, [])).layer("title") else panic("it has three lines")
  expect town.words == "Delhi & <b>" and note.words.contains(" 09:00 UTC+5:30,")
}

test "each target has a line with its number, mark, name, kind, height and date" {
  listed = entries(each(1, 61, 120), " Cygni")
  printed = printout.read(svg("Delhi", meeting, listed))
  expect printed.layer("entries").size == 5 * listed.size
    and printed.layer("targets").size == listed.size

  for at, mark in printed.layer("targets") {
    line = printed.layer("entries").filter(text => {
      text.middle().y.is_near(mark.middle().y, 0.01)
        and (text.middle().x < 0.0) == (mark.middle().x < 0.0)
    })

    kind = ["galaxy", "cluster", "nebula", "double", "other"][at % 5]
    expect line.sorted_by(text => text.middle().x).map(text => text.words).join("|")
      == "{at + 1}|{at + 1} Cygni|{kind}|{at % 91}°|{1 + at % 30} September"
    expect mark.lines()[0].size == [24, 24, 4, 8, 3][at % 5]
  }
}

test "all 120 are on the sheet and apart, dark on white, however long their names" {
  name = each("", " Great Globular Cluster in Hercules", "W".repeat(500), "星".repeat(30))
  printed = printout.read(svg(name, meeting, entries(120, name)))
  expect printed.paint_at(plane.center) == "white"

  parts = printed.layer("headings") + printed.layer("entries") + printed.layer("targets")
  boxes = parts.map(part => bounds(part))
  for at, part in parts {
    expect (if part.layer == "targets" { part.style.stroke } else { part.style.fill }) == navy
    if part.outlines is [:writing(_, _, size)] { expect size >= 2.1 and part.style.is_flush_left }

    (low, high) = boxes[at]
    expect low.x > -95.0 and high.x < 95.0 and low.y > -78.0 and high.y < 125.0
    expect boxes[..at].all(
      ((from, to)) => to.x < low.x or high.x < from.x or to.y < low.y or high.y < from.y
    )
  }

  for text in printed.layer("title") {
    expect bounds(text).1.x - bounds(text).0.x < 190.0 and bounds(text).1.y < -78.0
  }
}
