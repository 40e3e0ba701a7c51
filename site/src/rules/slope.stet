// Did the sketch rise and fall as steeply as the real line? Each run between the real line's turns
// is judged by itself, since a rise and the fall after it would cancel out.
import ./sketch { Outcome, Reading, Year }
import ./turns

// A change is `imagined` if the real line was flat.
pub type Verdict = matched | exaggerated | understated | reversed | imagined

pub data Stretch { from: Reading, to: Reading, verdict: Verdict }

pub fn Stretch.real_change(self) -> Int { @to.real - @from.real }
pub fn Stretch.drawn_change(self) -> Int { @to.drawn - @from.drawn }
pub fn Stretch.error(self) -> Int { (@drawn_change() - @real_change()).abs() }

pub fn Stretch.is_among(self, years: [Year]) -> Bool {
  years.has(@from.year) and years.has(@to.year)
}

// What each verdict tells the reader about the two changes.
spec fn Verdict.fits(self, real: Int, drawn: Int, tolerance: Int) -> Bool {
  error = (drawn - real).abs()
  (is_real_flat, is_drawn_flat) = (real.abs() <= tolerance, drawn.abs() <= tolerance)
  is_match = error <= tolerance or 4 * error <= real.abs() or (is_real_flat and is_drawn_flat)
  is_opposite = drawn < 0 < real or real < 0 < drawn
  is_match == (self == :matched) and match self {
    :matched => true
    :exaggerated => not is_real_flat and not is_opposite and drawn.abs() > real.abs()
    :understated => (is_drawn_flat or not is_opposite) and drawn.abs() < real.abs()
    :reversed => not is_real_flat and not is_drawn_flat and is_opposite
    :imagined => is_real_flat
  }
}

// It's a part of what the reader drew, with both lines' own values and a verdict that fits them.
pub spec fn Stretch.is_true_of(self, outcome: Outcome) -> Bool {
  @from.is_of(outcome)
    and @to.is_of(outcome)
    and outcome.years[outcome.anchor_position] <= @from.year < @to.year
    and @verdict.fits(@to.real - @from.real, @to.drawn - @from.drawn, outcome.axis.tolerance())
}

// The stretches divide the whole sketch at the first year of each real turn and nowhere else, or
// not at all if there are more than three. Every hidden year is in one of them.
pub spec fn divide(stretches: [Stretch], outcome: Outcome) -> Bool {
  counted = turns.of_line(outcome, outcome.real)
  breaks = counted[..if counted.size > 3 { 0 } else { counted.size }]
  (every i in 1..stretches.size {
    any turn in breaks {
      stretches[i - 1].to.year == turn.first == stretches[i].from.year
    }
  })
    and (every stretch in stretches {
      every turn in breaks { not (stretch.from.year < turn.first < stretch.to.year) }
    })
    and every year in outcome.years[outcome.anchor_position + 1..] {
      any stretch in stretches { stretch.from.year < year <= stretch.to.year }
    }
}

pub fn compare(outcome: Outcome) -> List<Stretch> {
  claim result.size > 0 and every stretch in result { stretch.is_among(outcome.years) }
  claim every stretch in result { stretch.is_true_of(outcome) }
  claim divide(result, outcome)

  var stretches = List<Stretch>()
  var from = outcome.years[outcome.anchor_position]
  breaks = dividing_turns(outcome)
  for done, turn in breaks {
    spec start = outcome.years[outcome.anchor_position]

    invariant from == if done == 0 { start } else { max(start, breaks[done - 1].first) }
    invariant stretches.is_empty()
      or (done > 0 and stretches[stretches.size - 1].to.year == breaks[done - 1].first)
    invariant every i in 1..stretches.size {
      any it in breaks {
        stretches[i - 1].to.year == it.first == stretches[i].from.year
      }
    }

    // The turns are in order, so a later one never falls inside a stretch that is done.
    invariant every stretch in stretches {
      every it in breaks { not (stretch.from.year < it.first < stretch.to.year) }
    }

    invariant every year: Year {
      if start < year <= from {
        any stretch in stretches { stretch.from.year < year <= stretch.to.year }
      }
    }

    if turn.first <= from { continue }
    stretches.push(between(outcome, from, turn.first))
    from = turn.first
  }

  stretches.push(between(outcome, from, outcome.years[outcome.years.size - 1]))
  stretches
}

// A line that swings many times is judged from end to end.
fn dividing_turns(outcome: Outcome) -> List<turns.Turn> {
  found = turns.of_line(outcome, outcome.real)
  if found.size > turns.few_turns { [] } else { found }
}

fn between(outcome: Outcome, first: Year, last: Year) -> Stretch {
  proved require outcome.years.has(first) and outcome.years.has(last)
  proved require outcome.years[outcome.anchor_position] <= first < last
  claim result.from.year == first and result.to.year == last and result.is_true_of(outcome)

  (from, to) = (outcome.reading_in(first), outcome.reading_in(last))
  verdict = judge(to.real - from.real, to.drawn - from.drawn, outcome.axis.tolerance())
  Stretch { from, to, verdict }
}

// A change that's within a quarter of the real one is a match.
fn judge(real: Int, drawn: Int, tolerance: Int) -> Verdict {
  require tolerance >= 0
  claim result.fits(real, drawn, tolerance)

  // Nobody is told that they exaggerated a change which they drew smaller, or the other way round.
  // These four follow from `fits` as it stands. They stay because `fits` restates the rule, so a
  // change that got the rule wrong would get `fits` wrong with it.
  claim if result == :exaggerated { drawn > real > 0 or drawn < real < 0 }
  claim if result == :understated { drawn.abs() < real.abs() }
  claim if result == :reversed { drawn < 0 < real or real < 0 < drawn }
  claim if drawn == real { result == :matched }

  if (drawn - real).abs() <= max(tolerance, real.abs() / 4) { return :matched }
  is_drawn_flat = drawn.abs() <= tolerance
  if real.abs() <= tolerance {
    return if is_drawn_flat { :matched } else { :imagined }
  }

  if not is_drawn_flat and (drawn > 0) != (real > 0) { return :reversed }
  if drawn.abs() > real.abs() { :exaggerated } else { :understated }
}
