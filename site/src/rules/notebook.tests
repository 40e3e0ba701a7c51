import ./samples { draw_and_reveal, marks, yearly }

test "a sketch can be redrawn and cleared until it's revealed, and not after" {
  series = yearly([1, 2], [3, 4])
  var notebook = Notebook()
  notebook.apply(series, :draw(marks(series, [5, 5])))
  notebook.apply(series, :clear)
  expect notebook.sketch(series).years_to_guess() == [2002, 2003]

  draw_and_reveal(edit notebook, series, [1, 1])
  notebook.apply(series, :draw(marks(series, [3, 4])))
  notebook.apply(series, :clear)
  expect notebook.sketch(series).outcome()?.drawn == [1000, 2000, 1000, 1000]
  expect json.try_decode<Notebook>(json.encode(notebook)) == notebook
}

test "the next reader starts blank, and sees earlier sketches only after revealing" {
  series = yearly([1, 2], [3, 4])
  var notebook = Notebook()
  draw_and_reveal(edit notebook, series, [1, 1])
  notebook.hand_on()
  expect notebook.sketch(series) == Sketch.blank(series)
  expect notebook.earlier_outcomes(series).is_empty()

  draw_and_reveal(edit notebook, series, [2, 2])
  expect notebook.earlier_outcomes(series).map(outcome => outcome.drawn[3]) == [1000]
}

// As the page saves it, after one reader has revealed a chart and the next has begun it.
const saved = `{"reader":2,"sketches":[`
  + `[{"reader":1,"series":S},{"series":S,"guesses":[1000,1000],"is_revealed":true}],`
  + `[{"reader":2,"series":S},{"series":S,"guesses":[5000,null],"is_revealed":false}]]}`

test "a saved notebook reads back, unless it has a sketch by a reader who's still to come" {
  series = yearly([1, 2], [3, 4])
  text = saved.replace("S", json.encode(series))
  expect json.try_decode<Notebook>(text)?.sketch(series).years_to_guess() == [2003]
  expect json.try_decode<Notebook>(text.replace(`2,"sketches"`, `1,"sketches"`)) is none
}
