import ./rules/bumpy { through }
import ./rules/review { Review }
import ./rules/samples { revealed }
import ./rules/sketch { Outcome }
import ./rules/wording

test "each explanation names only years that its chart has" {
  for passage in article.passages {
    for word in passage.explanation.replace(",", "").replace(".", "").split(' ') {
      number = word.to_int() else continue
      expect passage.series.years.any(year => year == number)
    }
  }
}

test "a scribble doesn't catch a smooth line's peak" {
  scribble = [8200, 7900, 8400, 8100, 8600, 8300, 8800, 8500, 9000, 8700, 9200, 9400]
  outcome = revealed(schools.series, scribble).outcome() else panic("every year was drawn")
  expect wording.describe(Review(outcome), :timing, "").headline == "Missed the peak"
}

test "a sketch can make a low point of a shown year that wasn't plainly one" {
  review = Review(through(burglaries.series, [(2024, 1400.0)]))
  expect wording.describe(review, :timing, "").sentences
    == ["Your line has a low point in 2010. The real line has none to match."]
}

fn timing_of(outcome: Outcome?) -> List<Text> {
  note = wording.describe(Review(outcome else panic("every year was drawn")), :timing, "")
  [note.headline] + note.sentences
}

test "a level line doesn't catch a turn that came years before it ended" {
  expect timing_of(through(bypass.series, [(2023, 25.5), (2024, 34.0)])) == [
    "Placed the low point late",
    "The real low point came in 2015, and yours between 2012 and 2023. Timed by its last year, 2023, yours is 8 years later.",
  ]
  expect timing_of(through(schools.series, [(2023, 7720.0), (2024, 6760.0)])) == [
    "Placed the peak late",
    "The real peak came in 2017, and yours between 2012 and 2023. Timed by its last year, 2023, yours is 6 years later.",
  ]
}

fn flat_top(in_2019: Int) -> Outcome? {
  guesses = [7950, 8160, 8330, 8500, 8500, 8500, in_2019, 7880, 7560, 7250, 6980, 6760]
  revealed(schools.series, guesses).outcome()
}

test "a flat top may outlast the real peak by a tenth of the span, and no more" {
  expect timing_of(flat_top(8170)) == [
    "Caught the peak",
    "The real peak came in 2017, and yours between 2016 and 2018. Timed by its last year, 2018, yours is 1 year later.",
  ]
  expect timing_of(flat_top(8500)) == [
    "Placed the peak late",
    "The real peak came in 2017, and yours between 2016 and 2019. Timed by its last year, 2019, yours is 2 years later.",
  ]
}
