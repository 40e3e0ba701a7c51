// A review's claims say nothing of a call that panics. Since a revealed sketch is locked, one that
// couldn't be judged would break the lesson for good.
import random { Rng }
import ./amounts { Amount }
import ./samples { Figure, outcome, revealed }
import ./sketch { Series, Year }

// With few heights, a line often comes back to the very same one.
fn bumpy_line(edit rng: Rng, size: Int, unit: Int) -> List<Amount> {
  List.filled_by(size, _ => Amount([-10, 0, 3, 4, 7, 10][rng.below(6)] * unit))
}

test "a bumpy sketch can be judged at any scale, with gaps in its years" (seed: u64) {
  var rng = random.new(seed)
  for unit in [1, amounts.one, amounts.largest / 10] {
    size = 4 + rng.below(40)
    years = List.filled_by(size, i => Year(5 * i + rng.below(5)))
    series = Series.split(years, bumpy_line(edit rng, size, unit), 2 + rng.below(size - 3))
      else panic("each part has two years")
    drawn = bumpy_line(edit rng, size, unit)[series.known.size..].map(it => Figure.units(it))
    expect revealed(series, drawn).outcome().map(it => Review(it)) is not none
  }
}

test "the longest series can be judged when both lines turn every year" {
  set_time_limit(120s)
  zigzag = List.filled_by(249, i => if i % 2 == 0 { 10 } else { 90 })
  timings = Review(outcome(zigzag[..248], zigzag[1..])).timings

  // Each line has 247 large turns. The sketch has a peak too many, and a low point too few.
  expect timings.size == 248 and timings.count(finding => finding is :on_time(_, _)) == 246
}
