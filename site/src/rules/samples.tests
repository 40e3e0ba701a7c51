// Small series for the tests, and ways to sketch them. A test writes each value and guess as its
// chart would show it, and only the program counts in thousandths.
import random { Rng }
import ./amounts { Amount }
import ./axis { Axis }
import ./hand_in { HandIn }
import ./lesson { Lesson, Passage }
import ./names { Name }
import ./notebook { Notebook }
import ./sketch { Outcome, Series, Sketch, Year }

// A number as a chart shows it, such as 25.5. Its `units` are the program's thousandths.
pub type Figure = Decimal(3)

// What a teacher would paste. `values` has spaces between them, and there's one for each year.
pub fn rows_from(first: Year, values: Str) -> Text {
  words = values.split(' ').list()
  List.filled_by(words.size, i => "{first + i},{words[i]}").join("\n")
}

// Rows from 2000, with a tab after each year, for cells that have spaces or commas in them.
pub fn column(cells: [Text]) -> Text {
  List.filled_by(cells.size, i => "{2000 + i}\t{cells[i]}").join("\n")
}

// The series begins in 2000, and has every year.
pub fn yearly(known: [Int], hidden: [Int]) -> Series {
  values = (known + hidden).map(value => Amount(value * amounts.one))
  years = List.filled_by(values.size, i => Year(2000 + i))
  Series.split(years, values, known.size) else panic("the sample isn't a series")
}

// A series of 2000 to 2007 at any scale, whose last known value, in 2002, can be any thousandth.
pub fn unrounded(edit rng: Rng) -> Series {
  swing = (1 + rng.below(99)) * 10.pow(rng.below(10))
  last_known = rng.below(10 * swing) - 2 * swing
  values = [-2, -1, 0, 1, 0, -1, -2, -3].map(swings => Amount(last_known + swings * swing))
  years = List.filled_by(values.size, i => Year(2000 + i))
  Series.split(years, values, 3) else panic("the sample isn't a series")
}

// Marks for the first missing years of `series`.
pub fn marks(series: Series, guesses: [Figure]) -> Map<Year, Int> {
  var marked = Map<Year, Int>()
  for i, guess in guesses { marked[series.missing_years()[i]] = guess.units }

  marked
}

pub fn revealed(series: Series, guesses: [Figure]) -> Sketch {
  var sketch = Sketch.blank(series)
  sketch.draw(marks(series, guesses))
  sketch.reveal()
  sketch
}

pub fn outcome_of(series: Series, guesses: [Figure]) -> Outcome {
  revealed(series, guesses).outcome() else panic("a year has no guess")
}

pub fn draw_and_reveal(edit notebook: Notebook, series: Series, guesses: [Figure]) {
  notebook.apply(series, :draw(marks(series, guesses)))
  notebook.apply(series, :reveal)
}

// Both lines rise from 40 in 2000 to 50 in 2001, and then go their own ways.
pub fn outcome(real: [Int], drawn: [Int]) -> Outcome { outcome_after([40, 50], real, drawn) }

// The axis runs from 0 to 100, so the tolerance is 5.
pub fn outcome_after(known: [Int], real: [Int], drawn: [Int]) -> Outcome {
  found = outcome_of(yearly(known, real), drawn.map(guess => Figure(guess)))
  Outcome { ..found, axis: Axis { low: 0, high: 100_000, step: 20_000 } }
}

pub fn lesson_of(charts: [Series]) -> Lesson {
  Lesson("Lesson", "", List.filled_by(charts.size, i => {
    Passage {
      title: "Chart {i + 1}",
      story: "",
      measure: "",
      unit: "",
      series: charts[i],
      explanation: "",
    }
  }))
}

// What a reader hands in after drawing and revealing each of these.
pub fn handed(name: Name, drawn: [(Series, List<Figure>)]) -> HandIn {
  var notebook = Notebook()
  for (series, guesses) in drawn { draw_and_reveal(edit notebook, series, guesses) }

  HandIn(name, lesson_of(drawn.map(it => it.0)), notebook)
}
