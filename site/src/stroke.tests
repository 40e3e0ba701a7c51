import ./rules/samples { yearly }

// The years 2000 to 2004 are at x = 0, 25, 50, 75 and 100. The axis has 70 at y = 0, and 0 at 100.
fn guesses(path: [(F64, F64)]) -> List<Int?> {
  var stroke = Stroke.begin(yearly([10, 30], [60, 40, 20]), 1, path[0].0, path[0].1)
  for (x, y) in path[1..] { stroke.move_to(x, y) }

  [2001, 2002, 2003, 2004].map(year => stroke.marks.get(Year(year)))
}

test "one quick sweep gives each missing year the height at which it was crossed" {
  expect guesses([(0.0, 100.0), (100.0, 0.0)]) == [none, 35_000, 52_500, 70_000]
  expect guesses([(100.0, 0.0), (0.0, 100.0)]) == [none, 35_000, 52_500, 70_000]
}

test "a tap guesses only the nearest year, if that's a missing one" {
  expect guesses([(70.0, 50.0)]) == [none, none, 35_000, none]
  expect guesses([(30.0, 50.0)]) == [none, none, none, none]
}

test "a year stays put once the pointer has moved on, and follows one that's still on it" {
  expect guesses([(40.0, 50.0), (51.0, 50.0), (60.0, 0.0)])[1] == 35_000
  expect guesses([(49.8, 50.0), (50.2, 50.0), (50.3, 0.0)])[1] == 70_000
}

test "a pointer that leaves the plot draws along its edge" {
  expect guesses([(75.0, 300.0), (140.0, -80.0)]) == [none, none, 0, 70_000]
}
