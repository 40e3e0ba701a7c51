import ./habits
import ./samples { marks, yearly }

fn passage(series: Series) -> Passage {
  Passage { title: "", story: "", measure: "", unit: "", series, explanation: "" }
}

fn overshoot(edit notebook: Notebook, series: Series) {
  notebook.apply(series, :draw(marks(series, [90, 90])))
  notebook.apply(series, :reveal)
}

test "a series that's given twice is one chart" {
  twice = passage(yearly([1, 2], [3, 4]))
  expect Lesson("", "", [twice, Passage { ..twice, title: "Again" }]).passages == [twice]
}

test "two readers' mistakes don't add up to a habit" {
  (first, second) = (yearly([1, 2], [3, 4]), yearly([1, 2], [3, 5]))
  lesson = Lesson("", "", [passage(first), passage(second)])
  var notebook = Notebook()
  overshoot(edit notebook, first)
  notebook.hand_on()
  overshoot(edit notebook, second)
  expect habits.find(lesson.reviews(notebook)).is_empty()

  overshoot(edit notebook, first)
  expect habits.find(lesson.reviews(notebook)).map(it => it.habit) == [:overdoes_rises, :aims_high]
}
