import ./rules/bumpy { through }
import ./rules/review { Review }
import ./rules/samples { revealed }
import ./rules/wording

test "each explanation names only years that its chart has" {
  for passage in article.passages {
    for word in passage.explanation.replace(",", "").replace(".", "").split(' ') {
      number = word.to_int() else continue
      expect passage.series.years.any(year => year == number)
    }
  }
}

test "a scribble doesn't catch a smooth line's peak" {
  scribble = [8200, 7900, 8400, 8100, 8600, 8300, 8800, 8500, 9000, 8700, 9200, 9400]
  outcome = revealed(schools.series, scribble).outcome() else panic("every year was drawn")
  expect wording.describe(Review(outcome), :timing, "").headline == "Missed the peak"
}

test "a sketch can make a low point of a shown year that wasn't plainly one" {
  review = Review(through(burglaries.series, [(2024, 1400.0)]))
  expect wording.describe(review, :timing, "").sentences
    == ["Your line has a low point in 2010. The real line has none to match."]
}
