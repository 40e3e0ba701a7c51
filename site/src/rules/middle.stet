// The class's middle line, which is each year's median guess.
import ./sketch { Outcome }

// With an even number, it's halfway between the middle two, rounded down.
spec fn is_median(value: Int, guesses: [Int]) -> Bool {
  (low, high) = (guesses.sorted()[(guesses.size - 1) / 2], guesses.sorted()[guesses.size / 2])
  2 * value <= low + high < 2 * value + 2
}

fn median(guesses: [Int]) -> Int {
  require guesses.size > 0
  claim is_median(result, guesses)

  // However wild the others are, it lies between two guesses that were really made.
  claim (any guess in guesses { guess <= result }) and any guess in guesses { guess >= result }

  sorted = guesses.sorted()
  (sorted[(sorted.size - 1) / 2] + sorted[sorted.size / 2]).floor_div(2)
}

// The outcomes are all of one series. Returns none if there aren't any.
pub fn line(outcomes: [Outcome]) -> Outcome? {
  require outcomes.all(it => it.years.size == outcomes[0].years.size)
  claim (result is none) == outcomes.is_empty()
  claim if result is some(middle) {
    middle == Outcome { ..outcomes[0], drawn: middle.drawn }
      and every i in middle.anchor_position + 1..middle.years.size {
        is_median(middle.drawn[i], outcomes.map(it => it.drawn[i]))
      }
  }

  first = try outcomes.first()
  drawn = List.filled_by(first.years.size, i => {
    if i <= first.anchor_position { first.real[i] } else { median(outcomes.map(it => it.drawn[i])) }
  })

  Outcome { ..first, drawn }
}
