// Was the sketch too high or too low, taken as a whole?
import ./amounts
import ./sketch { Outcome, Reading }

// A `mixed` sketch has the right average only because its errors cancel out.
pub type Verdict = close | high | low | mixed

// `widest` is the first year in which the lines are furthest apart.
pub data Level { verdict: Verdict, real_average: Int, drawn_average: Int, widest: Reading }

pub spec fn Level.is_true_of(self, outcome: Outcome) -> Bool {
  hidden = outcome.guessed_readings()
  allowed = outcome.axis.tolerance() * hidden.size
  over = hidden.sum(it => it.drawn - it.real)
  (@verdict == :high) == (over > allowed)
    and (@verdict == :low) == (over < -allowed)
    and (@verdict == :close)
      == (over.abs() <= allowed and hidden.sum(it => (it.drawn - it.real).abs()) <= allowed)
    and is_average(@real_average, hidden.sum(it => it.real), hidden.size, outcome.axis.grain())
    and is_average(@drawn_average, hidden.sum(it => it.drawn), hidden.size, outcome.axis.grain())
    and hidden.has(@widest)
    and every it in hidden {
      (it.drawn - it.real).abs() <= (@widest.drawn - @widest.real).abs()
    }
}

// `quoted` is within half a grain of the exact average.
spec fn is_average(quoted: Int, total: Int, count: Int, grain: Int) -> Bool {
  2 * (quoted * count - total).abs() <= grain * count
}

pub fn compare(outcome: Outcome) -> Level {
  claim outcome.years.has(result.widest.year)
  claim result.is_true_of(outcome)

  // Nobody is called too high who was never over the real line, or the other way round.
  claim if result.verdict == :high {
    any it in outcome.guessed_readings() { it.drawn > it.real }
  }

  claim if result.verdict == :low {
    any it in outcome.guessed_readings() { it.drawn < it.real }
  }

  readings = outcome.guessed_readings()
  grain = outcome.axis.grain()
  Level {
    verdict: judge(readings, outcome.axis.tolerance()),
    real_average: average(readings.sum(reading => reading.real), readings.size, grain),
    drawn_average: average(readings.sum(reading => reading.drawn), readings.size, grain),
    widest: readings.min_by(reading => -reading.gap().abs()) else panic("some years are guessed"),
  }
}

fn average(total: Int, count: Int, grain: Int) -> Int {
  require count > 0 and grain > 0
  claim is_average(result, total, count, grain)

  amounts.round_to(total, grain * count) / count
}

fn judge(readings: [Reading], tolerance: Int) -> Verdict {
  allowed = tolerance * readings.size
  net_gap = readings.sum(reading => reading.gap())
  if net_gap > allowed { return :high }
  if net_gap < -allowed { return :low }
  if readings.sum(reading => reading.gap().abs()) > allowed { :mixed } else { :close }
}
