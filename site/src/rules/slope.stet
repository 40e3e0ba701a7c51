// Did the sketch rise and fall as steeply as the real line? Each run between the real line's turns
// is judged by itself, since a rise and the fall after it would cancel out.
import ./sketch { Outcome, Reading, Year }
import ./turns

// A change is `imagined` if the real line was flat.
pub type Verdict = matched | exaggerated | understated | reversed | imagined

pub data Stretch { from: Reading, to: Reading, verdict: Verdict }

pub fn Stretch.real_change(self) -> Int { @to.real - @from.real }
pub fn Stretch.drawn_change(self) -> Int { @to.drawn - @from.drawn }
pub fn Stretch.error(self) -> Int { (@drawn_change() - @real_change()).abs() }

pub fn Stretch.is_among(self, years: [Year]) -> Bool {
  years.has(@from.year) and years.has(@to.year)
}

pub fn compare(outcome: Outcome) -> List<Stretch> {
  claim result.size > 0 and every stretch in result { stretch.is_among(outcome.years) }

  var stretches = List<Stretch>()
  var from = outcome.years[outcome.anchor]
  for turn in dividing_turns(outcome) {
    if turn.first > from { stretches.push(between(outcome, from, turn.first)) }
    from = max(from, turn.last)
  }

  stretches.push(between(outcome, from, outcome.years[outcome.years.size - 1]))
  stretches
}

// A line that swings many times is judged from end to end.
fn dividing_turns(outcome: Outcome) -> List<turns.Turn> {
  found = turns.of_line(outcome, outcome.real)
  if found.size > turns.few_turns { [] } else { found }
}

fn between(outcome: Outcome, first: Year, last: Year) -> Stretch {
  proved require outcome.years.has(first) and outcome.years.has(last)

  (from, to) = (outcome.reading_in(first), outcome.reading_in(last))
  verdict = judge(to.real - from.real, to.drawn - from.drawn, outcome.axis.tolerance())
  Stretch { from, to, verdict }
}

// A change that's within a quarter of the real one is a match.
fn judge(real: Int, drawn: Int, tolerance: Int) -> Verdict {
  require tolerance >= 0

  // Nobody is told that they exaggerated a change which they drew smaller, or the other way round.
  claim if result == :exaggerated { drawn > real > 0 or drawn < real < 0 }
  claim if result == :understated { drawn.abs() < real.abs() }
  claim if result == :reversed { drawn < 0 < real or real < 0 < drawn }
  claim if drawn == real { result == :matched }

  if (drawn - real).abs() <= max(tolerance, real.abs() / 4) { return :matched }
  is_drawn_flat = drawn.abs() <= tolerance
  if real.abs() <= tolerance {
    return if is_drawn_flat { :matched } else { :imagined }
  }

  if not is_drawn_flat and (drawn > 0) != (real > 0) { return :reversed }
  if drawn.abs() > real.abs() { :exaggerated } else { :understated }
}
