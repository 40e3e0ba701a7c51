import ./samples { outcome, outcome_after }

fn summary(real: [Int], drawn: [Int]) -> List<(Year, Year, Verdict)> {
  compare(outcome(real, drawn)).map(it => (it.from.year, it.to.year, it.verdict))
}

test "a rise of 40 is matched by 30 to 50" {
  verdicts = [-6, -5, 29, 30, 50, 51].map(drawn => judge(40, drawn, 5))
  expect verdicts == [:reversed, :understated, :understated, :matched, :matched, :exaggerated]
}

test "a flat line is matched by another, and any other change is imagined" {
  expect [-6, -5, 9, 10].map(drawn => judge(4, drawn, 5))
    == [:imagined, :matched, :matched, :imagined]
}

test "an exaggerated rise is found though the sketch ends in the right place" {
  expect summary([60, 70, 60, 50], [70, 95, 70, 50])
    == [(2001, 2003, :exaggerated), (2003, 2005, :exaggerated)]
}

test "a turn where the sketch begins makes no empty stretch" {
  expect summary([40, 30], [60, 70]) == [(2001, 2003, :reversed)]
}

test "a flat top belongs to the stretch after it" {
  expect summary([70, 70, 30], [70, 70, 60]) == [(2001, 2002, :matched), (2002, 2004, :understated)]
}

test "a line that swings many times is one stretch" {
  expect summary([90, 10, 90, 10, 90], [50, 50, 50, 50, 50]) == [(2001, 2006, :understated)]
}

test "a turn that was shown isn't one of the swings" {
  found = compare(outcome_after([30, 60, 54], [20, 70, 20, 50, 43, 80], [50; 6]))
  expect found.map(it => it.to.year) == [2003, 2004, 2005, 2008]
}

test "a rise that's drawn while the real line rests on its floor is exaggerated" {
  real = [5, 5, 5, 5, 5, 5, 15, 25]
  found = compare(outcome_after([50, 40, 5], real, [15, 25, 35, 45, 55, 65, 75, 85]))
  expect found.map(it => (it.from.year, it.to.year, it.verdict)) == [(2002, 2010, :exaggerated)]
}
