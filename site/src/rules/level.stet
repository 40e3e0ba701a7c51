// Was the sketch too high or too low, taken as a whole?
import ./amounts
import ./sketch { Outcome, Reading }

// A `mixed` sketch has the right average only because its errors cancel out.
pub type Verdict = close | high | low | mixed

// `widest` is the first year in which the lines are furthest apart.
pub data Level { verdict: Verdict, real_average: Int, drawn_average: Int, widest: Reading }

pub fn compare(outcome: Outcome) -> Level {
  claim outcome.years.has(result.widest.year)

  readings = outcome.guessed_readings()
  grain = outcome.axis.grain()
  Level {
    verdict: judge(readings, outcome.axis.tolerance()),
    real_average: amounts.round_to(readings.sum(reading => reading.real) / readings.size, grain),
    drawn_average: amounts.round_to(readings.sum(reading => reading.drawn) / readings.size, grain),
    widest: readings.min_by(reading => -reading.gap().abs()) else panic("some years are guessed"),
  }
}

fn judge(readings: [Reading], tolerance: Int) -> Verdict {
  allowed = tolerance * readings.size
  net_gap = readings.sum(reading => reading.gap())
  if net_gap > allowed { return :high }
  if net_gap < -allowed { return :low }
  if readings.sum(reading => reading.gap().abs()) > allowed { :mixed } else { :close }
}
