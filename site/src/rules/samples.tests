// Small series for the rules' tests. Their values are in whole units.
import ./amounts { Amount }
import ./sketch { Series, Year }

// The series begins in 2000, and has every year.
pub fn yearly(known: [Int], hidden: [Int]) -> Series {
  values = (known + hidden).map(value => Amount(value * amounts.one))
  years = List.filled_by(values.size, i => Year(2000 + i))
  Series.split(years, values, known.size) else panic("the sample isn't a series")
}

// Marks for the first missing years of `series`.
pub fn marks(series: Series, guesses: [Int]) -> Map<Year, Int> {
  var marked = Map<Year, Int>()
  for i, guess in guesses { marked[series.missing_years()[i]] = guess * amounts.one }

  marked
}
