import ./rules/bumpy { through }
import ./rules/lesson { Passage }
import ./rules/review { Review }
import ./rules/samples { revealed }
import ./rules/sketch { Outcome, Sketch }
import ./rules/wording

test "each explanation names only years that its chart has" {
  for passage in article.passages {
    for word in passage.explanation.replace(",", "").replace(".", "").split(' ') {
      number = word.to_int() else continue
      expect passage.series.years.any(year => year == number)
    }
  }
}

test "a scribble doesn't catch a smooth line's peak" {
  scribble = [8200, 7900, 8400, 8100, 8600, 8300, 8800, 8500, 9000, 8700, 9200, 9400]
  outcome = revealed(schools.series, scribble).outcome() else panic("every year was drawn")
  expect wording.describe(Review(outcome), :timing, "").headline == "Missed the peak"
}

test "a sketch can make a low point of a shown year that wasn't plainly one" {
  review = Review(through(burglaries.series, [(2024, 1400.0)]))
  expect wording.describe(review, :timing, "").sentences
    == ["Your line has a low point in 2010. The real line has none to match."]
}

fn timing_of(outcome: Outcome?) -> List<Text> {
  note = wording.describe(Review(outcome else panic("every year was drawn")), :timing, "")
  [note.headline] + note.sentences
}

test "a level line doesn't catch a turn that came years before it ended" {
  expect timing_of(through(bypass.series, [(2023, 25.5), (2024, 34.0)])) == [
    "Placed the low point late",
    "The real low point came in 2015, and yours between 2012 and 2023. Timed by its last year, 2023, yours is 8 years later.",
  ]
  expect timing_of(through(schools.series, [(2023, 7720.0), (2024, 6760.0)])) == [
    "Placed the peak late",
    "The real peak came in 2017, and yours between 2012 and 2023. Timed by its last year, 2023, yours is 6 years later.",
  ]
}

fn flat_top(in_2019: Int) -> Outcome? {
  guesses = [7950, 8160, 8330, 8500, 8500, 8500, in_2019, 7880, 7560, 7250, 6980, 6760]
  revealed(schools.series, guesses).outcome()
}

test "a flat top may outlast the real peak by a tenth of the span, and no more" {
  expect timing_of(flat_top(8170)) == [
    "Caught the peak",
    "The real peak came in 2017, and yours between 2016 and 2018. Timed by its last year, 2018, yours is 1 year later.",
  ]
  expect timing_of(flat_top(8500)) == [
    "Placed the peak late",
    "The real peak came in 2017, and yours between 2016 and 2019. Timed by its last year, 2019, yours is 2 years later.",
  ]
}

// The level's headline, and what follows its averages and its widest gap. Guesses are in tenths.
fn crossing_of(passage: Passage, guesses: [Int]) -> List<Text> {
  sketch = Sketch.handed_in(passage.series, guesses.map(guess => some(guess * 100)))
  note = wording.describe(Review(sketch.outcome() else panic("it's revealed")), :level, "")
  [note.headline] + note.sentences[2..]
}

// Chart 1, drawn `gap(year)` tenths of a minute over the real line.
fn beside_bypass(gap: fn(Int) -> Int) -> List<Text> {
  real = [230, 215, 210, 220, 235, 255, 275, 290, 310, 325, 335, 340]
  crossing_of(bypass, List.filled_by(12, i => real[i] + gap(2013 + i)))[1..]
}

test "a crossing ends the level finding, whatever its headline" {
  expect crossing_of(bypass, List.filled(11, 255) + [340])
    == ["Right only on average", "Your line crossed the real one in 2018, from over to under."]
  expect crossing_of(bypass, List.filled_by(12, i => 245 - 10 * i))
    == ["Too low", "Your line crossed the real one in 2016, from over to under."]
}

test "lines that meet exactly halfway cross in the earlier year" {
  expect crossing_of(schools, List.filled(12, 77_200))[1..]
    == ["Your line crossed the real one in 2020, from under to over."]
  expect crossing_of(schools, List.filled(12, 77_000))[1..]
    == ["Your line crossed the real one in 2021, from under to over."]
}

test "a line that's over by just the twentieth isn't clearly over" {
  expect beside_bypass(year => if year <= 2018 { 15 } else { -30 }).is_empty()
  expect beside_bypass(year => if year <= 2018 { 16 } else { -30 })
    == ["Your line crossed the real one in 2018, from over to under."]
}

test "lines that meet several times on the way change sides once" {
  expect crossing_of(bypass, [250, 235, 205, 225, 235, 255, 255, 270, 310, 325, 335, 340])
    == ["About the right height", "Your line crossed the real one in 2015, from over to under."]
}

test "a second change of sides is counted, but not named" {
  expect beside_bypass(year => if 2015 < year <= 2019 { -20 } else { 30 }) == [
    "Your line crossed the real one in 2016, from over to under.",
    "It changed sides 2 times in all.",
  ]
  expect beside_bypass(year => if 2015 < year <= 2019 { -10 } else { 30 }).is_empty()
}

// They're 19, 20 and 21 over in 1960, and 20 under in 1970, so they meet in 1964.9, 1965 and
// 1965.1.
test "a crossing between two censuses is given the nearer one's year" {
  for (guess, year) in [(1280, 1960), (1290, 1960), (1300, 1970)] {
    expect crossing_of(census, [guess, 720, 500, 400, 400, 400, 400])[1..]
      == ["Your line crossed the real one in {year}, from over to under."]
  }
}
