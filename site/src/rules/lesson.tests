import ./habits
import ./samples { draw_and_reveal, yearly }

fn passage(series: Series) -> Passage {
  Passage { title: "", story: "", measure: "", unit: "", series, explanation: "" }
}

test "a series that's given twice is one chart" {
  twice = passage(yearly([1, 2], [3, 4]))
  expect Lesson("", "", [twice, Passage { ..twice, title: "Again" }]).passages == [twice]
}

test "two readers' mistakes don't add up to a habit" {
  (first, second) = (yearly([1, 2], [3, 4]), yearly([1, 2], [3, 5]))
  lesson = Lesson("", "", [passage(first), passage(second)])
  var notebook = Notebook()
  draw_and_reveal(edit notebook, first, [90, 90])
  notebook.hand_on()
  draw_and_reveal(edit notebook, second, [90, 90])
  expect habits.find(lesson.reviews(notebook)).is_empty()

  draw_and_reveal(edit notebook, first, [90, 90])
  expect habits.find(lesson.reviews(notebook)).map(it => it.habit) == [:overdoes_rises, :aims_high]
}
