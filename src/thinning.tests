// Thins stars given as (column, magnitude, is_in_figure), and returns the indexes of those kept.
fn survivors(stars: [(Int, Magnitude, Bool)], limit: Limit) -> List<Int> {
  var candidates = List<Candidate>()
  for star, (column, magnitude, is_in_figure) in stars {
    candidates.push(Candidate { star, patch: Patch { column, row: 0 }, magnitude, is_in_figure })
  }

  thin(candidates, limit).kept.map(candidate => candidate.star).sorted()
}

expect survivors([], 2) == []

test "the faintest go, and only from the crowded patch" {
  expect survivors([(0, 5, false), (0, -1, false), (1, 9, false), (0, 3, false)], 2) == [1, 2, 3]
}

test "of equally bright stars, the first in the list stay" {
  expect survivors([(0, 4, false), (0, 4, false), (0, 4, false)], 2) == [0, 1]
}

test "a figure's faint stars stay, and don't push out a brighter star" {
  expect survivors([(0, 6, true), (0, 6, true), (0, 0, false), (0, 1, false)], 1) == [0, 1, 2]
}

test "a figure's bright stars take up room" {
  expect survivors([(0, 1, true), (0, 2, false), (0, 3, false)], 2) == [0, 1]
}
