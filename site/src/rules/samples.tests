// Small series for the rules' tests. Their values are in whole units.
import random { Rng }
import ./amounts { Amount }
import ./axis { Axis }
import ./hand_in { HandIn }
import ./lesson { Lesson, Passage }
import ./names { Name }
import ./notebook { Notebook }
import ./sketch { Outcome, Series, Sketch, Year }

// The series begins in 2000, and has every year.
pub fn yearly(known: [Int], hidden: [Int]) -> Series {
  values = (known + hidden).map(value => Amount(value * amounts.one))
  years = List.filled_by(values.size, i => Year(2000 + i))
  Series.split(years, values, known.size) else panic("the sample isn't a series")
}

// A series of 2000 to 2007 at any scale, whose last known value, in 2002, can be any thousandth.
pub fn unrounded(edit rng: Rng) -> Series {
  swing = (1 + rng.below(99)) * 10.pow(rng.below(10))
  last_known = rng.below(10 * swing) - 2 * swing
  values = [-2, -1, 0, 1, 0, -1, -2, -3].map(swings => Amount(last_known + swings * swing))
  years = List.filled_by(values.size, i => Year(2000 + i))
  Series.split(years, values, 3) else panic("the sample isn't a series")
}

// Marks for the first missing years of `series`.
pub fn marks(series: Series, guesses: [Int]) -> Map<Year, Int> {
  var marked = Map<Year, Int>()
  for i, guess in guesses { marked[series.missing_years()[i]] = guess * amounts.one }

  marked
}

pub fn revealed(series: Series, guesses: [Int]) -> Sketch {
  var sketch = Sketch.blank(series)
  sketch.draw(marks(series, guesses))
  sketch.reveal()
  sketch
}

// Both lines rise from 40 in 2000 to 50 in 2001, and then go their own ways.
pub fn outcome(real: [Int], drawn: [Int]) -> Outcome { outcome_after([40, 50], real, drawn) }

// The axis runs from 0 to 100, so the tolerance is 5.
pub fn outcome_after(known: [Int], real: [Int], drawn: [Int]) -> Outcome {
  found = revealed(yearly(known, real), drawn).outcome() else panic("the sample is unfinished")
  Outcome { ..found, axis: Axis { low: 0, high: 100_000, step: 20_000 } }
}

pub fn lesson_of(charts: [Series]) -> Lesson {
  Lesson("Lesson", "", List.filled_by(charts.size, i => {
    Passage {
      title: "Chart {i + 1}",
      story: "",
      measure: "",
      unit: "",
      series: charts[i],
      explanation: "",
    }
  }))
}

// What a reader hands in after drawing and revealing each of these.
pub fn handed(name: Name, drawn: [(Series, List<Int>)]) -> HandIn {
  var notebook = Notebook()
  for (series, guesses) in drawn {
    notebook.apply(series, :draw(marks(series, guesses)))
    notebook.apply(series, :reveal)
  }

  HandIn(name, lesson_of(drawn.map(it => it.0)), notebook)
}
