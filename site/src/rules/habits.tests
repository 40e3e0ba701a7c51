import ./samples { outcome }

fn reviewed(real: [Int], drawn: [Int]) -> Review? { Review(outcome(real, drawn)) }

fn habits_in(real: [Int], drawn: [Int]) -> List<Habit> {
  Habit.all.filter(habit => habit.appears_in(reviewed(real, drawn)))
}

test "each habit appears in the sketches that it describes" {
  expect habits_in([60, 70], [60, 70]).is_empty()
  expect habits_in([60, 70], [70, 90]) == [:overdoes_rises, :aims_high]
  expect habits_in([50, 50], [30, 10]) == [:imagines_turns, :overdoes_falls, :aims_low]
  expect habits_in([60, 70], [52, 54]) == [:plays_down_change, :aims_low]
  expect habits_in([60, 50], [60, 70]) == [:misses_turns, :goes_wrong_way, :aims_high]
  expect habits_in([68, 70], [76, 70]) == [:imagines_turns]
  expect habits_in([70, 68, 50], [68, 70, 50]) == [:turns_late]
  expect habits_in([68, 70, 50], [70, 68, 50]) == [:turns_early]
}

test "three missed turns in one sketch aren't a habit" {
  expect find([reviewed([80, 30, 80, 30], [50, 50, 50, 50]), none]).is_empty()
  expect find([]).is_empty()
}

test "habits cite their charts, and the commonest is first" {
  steep = reviewed([60, 70], [70, 90])
  expect find([steep, none, reviewed([60, 50], [60, 70]), steep]) == [
    Pattern { habit: :aims_high, charts: [0, 2, 3] },
    Pattern { habit: :overdoes_rises, charts: [0, 3] },
  ]
}
