// The class's middle line, which is each year's median guess.
import ./sketch { Outcome }

// With an even number, it's halfway between the middle two, rounded down.
fn median(guesses: [Int]) -> Int {
  require guesses.size > 0

  sorted = guesses.sorted()
  (sorted[(sorted.size - 1) / 2] + sorted[sorted.size / 2]).floor_div(2)
}

// The outcomes are all of one series. Returns none if there aren't any.
pub fn line(outcomes: [Outcome]) -> Outcome? {
  first = try outcomes.first()
  drawn = List.filled_by(first.years.size, i => {
    if i <= first.anchor { first.real[i] } else { median(outcomes.map(it => it.drawn[i])) }
  })

  Outcome { ..first, drawn }
}
