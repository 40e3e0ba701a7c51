import ./samples { marks, yearly }

test "a series needs rising years, and two values on each side of the split" {
  expect Series.split([1, 2, 3, 9], [5, 5, 5, 5], 2) is not none
  expect Series.split([1, 2, 2, 9], [5, 5, 5, 5], 2) is none
  expect Series.split([1, 2, 3, 9], [5, 5, 5, 5], 1) is none
  expect Series.split([1, 2, 3, 9], [5, 5, 5, 5], 3) is none
  expect Series.split([1, 2, 3], [5, 5, 5, 5], 2) is none
}

test "the answer stays hidden until the last year has a guess, and the reader asks" {
  series = yearly([1, 2], [3, 4, 5])
  var sketch = Sketch.blank(series)
  sketch.draw(marks(series, [7, 8]))
  sketch.reveal()
  expect sketch.outcome() is none and sketch.years_to_guess() == [2004]

  sketch.draw(marks(series, [7, 8, 0]))
  expect sketch.outcome() is none
  sketch.reveal()
  expect sketch.outcome()?.real == [1000, 2000, 3000, 4000, 5000]
  expect sketch.outcome()?.drawn == [1000, 2000, 7000, 8000, 0]
}

test "a saved sketch can't be revealed by editing its text" {
  saved = json.encode(Sketch.blank(yearly([1, 2], [3, 4])))
  expect json.try_decode<Sketch>(saved) is not none
  expect json.try_decode<Sketch>(saved.replace("false", "true")) is none
}
