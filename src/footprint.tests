import ./printout

fn name_at(x: F64, y: F64) -> Footprint { at(Point { x, y }, 12.0, 2.0) else panic("it fits") }

test "writing keeps inside the sky and out from under the hub" {
  fitting = [0.0, 4.1, 4.3, 68.7, 68.8].filter(y => at(Point { x: 0.0, y }, 12.0, 2.0) is not none)
  expect fitting == [4.3, 68.7]
}

test "a distance is from the nearest part, and a line leaves by the side that it meets" {
  name = name_at(-30.0, 0.0)  // It reads down the sheet.
  expect name.distance_to(Point { x: -30.5, y: 5.0 }) == 0.0
  expect name.distance_to(Point { x: -34.0, y: 10.0 }) == 5.0
  expect name.exit_toward(Point { x: -34.0, y: 8.0 }) == Point { x: -31.0, y: 2.0 }
  expect name.exit_toward(Point { x: -30.0, y: -9.0 }) == Point { x: -30.0, y: -6.0 }
}

fn corners(name: Footprint) -> List<Point> {
  [(-6.0, -1.0), (6.0, -1.0), (6.0, 1.0), (-6.0, 1.0)].map(
    ((right, down)) => printout.step(name.middle, name.middle.turn(), right, down)
  )
}

type Offset = Int where -12 <= it <= 12

// Near the pole, neighbors have very different slants.
test "two pieces of writing overlap just if one's border runs into the other" (
  a: (Offset, Offset),
  b: (Offset, Offset),
) {
  first = at(Point { x: F64(a.0), y: F64(a.1) }, 12.0, 2.0) else return
  second = at(Point { x: F64(b.0) + 0.013, y: F64(b.1) + 0.027 }, 12.0, 2.0) else return
  (border, inside) = (corners(first), corners(second))
  runs_into = [0, 1, 2, 3].any(side => {
    (from, to) = (border[side], border[(side + 1) % 4])
    List.filled_by(1000, step => F64(step) / 1000.0).any(share => {
      printout.polygon_encloses(inside, Point {
        x: from.x + share * (to.x - from.x),
        y: from.y + share * (to.y - from.y),
      })
    })
  })

  // The steps may pass over a corner that only just crosses.
  touches = inside.any(corner => first.distance_to(corner) == 0.0)
  expect first.overlaps(second) == (runs_into or touches)
}

test "a line crosses writing just if some point of it is inside" (
  a: (Offset, Offset),
  b: (Offset, Offset),
) {
  name = name_at(-6.0, 8.0)
  (from, to) = (Point { x: F64(a.0), y: F64(a.1) }, Point { x: F64(b.0) + 0.013, y: F64(b.1) })
  gaps = List.filled_by(1001, step => {
    name.distance_to(from.toward(to, from.distance_to(to) * F64(step) / 1000.0))
  })

  // The steps may pass over a corner that's only just crossed.
  expect if name.is_crossed(from, to) { gaps.any(gap => gap < 0.02) } else { not gaps.has(0.0) }
}
