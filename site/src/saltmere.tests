import ./rules/bumpy { through }
import ./rules/lesson { Passage }
import ./rules/review { Review }
import ./rules/samples { Figure, outcome_of }
import ./rules/sketch { Outcome }
import ./rules/wording

test "each explanation names only years that its chart has" {
  for passage in article.passages {
    for word in passage.explanation.replace(",", "").replace(".", "").split(' ') {
      number = word.to_int() else continue
      expect passage.series.years.any(year => year == number)
    }
  }
}

fn timing_of(outcome: Outcome) -> List<Text> {
  note = wording.describe(Review(outcome), :timing, "")
  [note.headline] + note.sentences
}

test "a scribble doesn't catch a smooth line's peak" {
  scribble: List<Figure> = [8200, 7900, 8400, 8100, 8600, 8300, 8800, 8500, 9000, 8700, 9200, 9400]
  expect timing_of(outcome_of(schools.series, scribble))[0] == "Missed the peak"
}

test "a sketch can make a low point of a shown year that wasn't plainly one" {
  review = Review(through(burglaries.series, [(2024, 1400.0)]))
  expect wording.describe(review, :timing, "").sentences
    == ["Your line has a low point in 2010. The real line has none to match."]
}

test "a level line doesn't catch a turn that came years before it ended" {
  expect timing_of(through(bypass.series, [(2023, 25.5), (2024, 34.0)])) == [
    "Placed the low point late",
    "The real low point came in 2015, and yours between 2012 and 2023. Timed by its last year, 2023, yours is 8 years later.",
  ]
  expect timing_of(through(schools.series, [(2023, 7720.0), (2024, 6760.0)])) == [
    "Placed the peak late",
    "The real peak came in 2017, and yours between 2012 and 2023. Timed by its last year, 2023, yours is 6 years later.",
  ]
}

fn flat_top(in_2019: Figure) -> Outcome {
  outcome_of(schools.series, [
    7950,
    8160,
    8330,
    8500,
    8500,
    8500,
    in_2019,
    7880,
    7560,
    7250,
    6980,
    6760,
  ])
}

test "a flat top may outlast the real peak by a tenth of the span, and no more" {
  expect timing_of(flat_top(8170)) == [
    "Caught the peak",
    "The real peak came in 2017, and yours between 2016 and 2018. Timed by its last year, 2018, yours is 1 year later.",
  ]
  expect timing_of(flat_top(8500)) == [
    "Placed the peak late",
    "The real peak came in 2017, and yours between 2016 and 2019. Timed by its last year, 2019, yours is 2 years later.",
  ]
}

// The level's headline, and what follows its averages and its widest gap.
fn crossing_of(passage: Passage, guesses: [Figure]) -> List<Text> {
  note = wording.describe(Review(outcome_of(passage.series, guesses)), :level, "")
  [note.headline] + note.sentences[2..]
}

// Chart 1, drawn `gap(year)` minutes over the real line.
fn beside_bypass(gap: fn(Int) -> Figure) -> List<Text> {
  real: List<Figure> = [23, 21.5, 21, 22, 23.5, 25.5, 27.5, 29, 31, 32.5, 33.5, 34]
  crossing_of(bypass, List.filled_by(12, i => real[i] + gap(2013 + i)))[1..]
}

test "a crossing ends the level finding, whatever its headline" {
  expect crossing_of(bypass, List.filled(11, 25.5) + [34])
    == ["Right only on average", "Your line crossed the real one in 2018, from over to under."]
  expect crossing_of(bypass, List.filled_by(12, i => 24.5 - Figure(i)))
    == ["Too low", "Your line crossed the real one in 2016, from over to under."]
}

test "lines that meet exactly halfway cross in the earlier year" {
  expect crossing_of(schools, List.filled(12, 7720))[1..]
    == ["Your line crossed the real one in 2020, from under to over."]
  expect crossing_of(schools, List.filled(12, 7700))[1..]
    == ["Your line crossed the real one in 2021, from under to over."]
}

test "a line that's over by just the twentieth isn't clearly over" {
  expect beside_bypass(year => if year <= 2018 { 1.5 } else { -3 }).is_empty()
  expect beside_bypass(year => if year <= 2018 { 1.6 } else { -3 })
    == ["Your line crossed the real one in 2018, from over to under."]
}

test "lines that meet several times on the way change sides once" {
  expect crossing_of(bypass, [25, 23.5, 20.5, 22.5, 23.5, 25.5, 25.5, 27, 31, 32.5, 33.5, 34])
    == ["About the right height", "Your line crossed the real one in 2015, from over to under."]
}

test "a second change of sides is counted, but not named" {
  expect beside_bypass(year => if 2015 < year <= 2019 { -2 } else { 3 }) == [
    "Your line crossed the real one in 2016, from over to under.",
    "It changed sides 2 times in all.",
  ]
  expect beside_bypass(year => if 2015 < year <= 2019 { -1 } else { 3 }).is_empty()
}

// They're 19, 20 and 21 over in 1960, and 20 under in 1970, so they meet in 1964.9, 1965 and
// 1965.1.
test "a crossing between two censuses is given the nearer one's year" {
  for (guess, year) in [(128, 1960), (129, 1960), (130, 1970)] {
    expect crossing_of(census, [Figure(guess), 72, 50, 40, 40, 40, 40])[1..]
      == ["Your line crossed the real one in {year}, from over to under."]
  }
}
