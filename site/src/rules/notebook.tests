import ./samples { marks, yearly }

test "a sketch can be redrawn and cleared until it's revealed, and not after" {
  series = yearly([1, 2], [3, 4])
  var notebook = Notebook()
  notebook.apply(series, :draw(marks(series, [5, 5])))
  notebook.apply(series, :clear)
  expect notebook.sketch(series).years_to_guess() == [2002, 2003]

  notebook.apply(series, :draw(marks(series, [1, 1])))
  notebook.apply(series, :reveal)
  notebook.apply(series, :draw(marks(series, [3, 4])))
  notebook.apply(series, :clear)
  expect notebook.sketch(series).outcome()?.drawn == [1000, 2000, 1000, 1000]
  expect json.try_decode<Notebook>(json.encode(notebook)) == notebook
}

test "the next reader starts blank, and sees earlier sketches only after revealing" {
  series = yearly([1, 2], [3, 4])
  var notebook = Notebook()
  notebook.apply(series, :draw(marks(series, [1, 1])))
  notebook.apply(series, :reveal)
  notebook.hand_on()
  expect notebook.sketch(series) == Sketch.blank(series)
  expect notebook.earlier_outcomes(series).is_empty()

  notebook.apply(series, :draw(marks(series, [2, 2])))
  notebook.apply(series, :reveal)
  expect notebook.earlier_outcomes(series).map(outcome => outcome.drawn[3]) == [1000]
}
