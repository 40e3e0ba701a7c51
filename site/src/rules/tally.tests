import ./habit_words
import ./samples { handed, lesson_of, outcome, yearly }

test "a student who misses three turns in one sketch counts once" {
  counts = mistakes([Review(outcome([80, 30, 80, 30], [50, 50, 50, 50]))])
  expect counts.filter(count => count.habit == :misses_turns).map(count => count.students) == [1]
  expect mistakes([]).is_empty()
}

fn mistakes_named(real: [Int], drawn: [Int]) -> List<Text> {
  mistakes([Review(outcome(real, drawn))]).map(count => Text(habit_words.as_mistake(count.habit)))
}

test "each of the ten kinds has its own name" {
  expect mistakes_named([60, 70], [70, 90]) == ["Exaggerating a rise", "Too high"]
  expect mistakes_named([60, 70], [52, 54]) == ["Playing down change", "Too low"]
  expect mistakes_named([70, 68, 50], [68, 70, 50]) == ["A late turn"]
  expect mistakes_named([68, 70, 50], [70, 68, 50]) == ["An early turn"]
  expect mistakes_named([50, 50], [30, 10])
    == ["Imagining a turn", "Exaggerating a fall", "Too low"]
  expect mistakes_named([60, 50], [60, 70]) == ["Missing a turn", "The wrong direction", "Too high"]
}

test "a habit goes by a student's own sketches of the lesson in view" {
  charts = [yearly([10, 20], [30, 40]), yearly([10, 20], [30, 41]), yearly([10, 20], [30, 42])]
  var roster = Roster()
  _ = roster.collect([
    :whole(handed("Ana", [(charts[0], [20, 20]), (charts[1], [20, 20])])),
    :whole(handed("Ben", [(charts[0], [20, 20]), (charts[2], [20, 20])])),
    :whole(handed("Cy", [(charts[2], [20, 20])])),
  ])
  everyone = standings(roster, lesson_of(charts[..2]))
  expect everyone.map(it => it.charts()) == [2, 1, 0]
  expect class_habits(everyone).map(it => "{habit_words.as_habit(it.habit)} {it.students}")
    == ["Playing down change 1", "Guessing too low 1"]
}
