import time

test "the rim has the days of a common year, in order" {
  first = time.Date.of(2027, 1, 1) else panic("that's a date")
  last = time.Date.of(2027, 12, 31) else panic("that's a date")
  expect rim_days().map(day => (Int(day.month) + 1, day.number))
    == first.through(last).map(date => (Int(date.month), Int(date.day)))
}
