type Hour = Int where 0 <= it <= 24
type TensOfDegrees = Int where -9 <= it <= 9

fn at(hour: Hour, tens: TensOfDegrees) -> Position {
  Position { right_ascension: F64(hour) * 15.0, declination: F64(tens) * 10.0 }
}

expect course(at(23, 0), at(1, 0)).distance.is_near(30.0, 1e-9)
expect course(at(23, 0), at(1, 0)).bearing.is_near(90.0, 1e-9)
expect course(at(0, 8), at(12, 8)).distance.is_near(20.0, 1e-9)

test "a course arrives, even from a pole or to the opposite point" (
  from: (Hour, TensOfDegrees),
  to: (Hour, TensOfDegrees),
) {
  (start, end) = (at(from.0, from.1), at(to.0, to.1))
  way = course(start, end)
  expect course(travel(start, way.bearing, way.distance), end).distance < 1e-9
}
