// All that the page has to say about one revealed sketch.
import ./crossing { Crossing }
import ./crossing_spec
import ./level { Level }
import ./sketch { Outcome }
import ./slope { Stretch }
import ./timing { Timing }
import ./timing_spec

pub type Review {
  pub readonly outcome: Outcome,
  pub readonly level: Level,
  pub readonly crossing: Crossing?,
  pub readonly stretches: List<Stretch>,
  pub readonly timings: List<Timing>,
}
  // Every year in a finding is one of the data's years.
  claim @outcome.years.has(@level.widest.year)
  claim if @crossing is some(told) { @outcome.years.has(told.year) }
  claim every stretch in @stretches { stretch.is_among(@outcome.years) }
  claim every finding in @timings { finding.is_among(@outcome.years) }
  // No finding is about a turn that was already plain in the years shown.
  claim every finding in @timings { finding.was_unseen(@outcome) }
  // What's said of the level and the slope is true.
  claim @level.is_true_of(@outcome)
  claim every stretch in @stretches { stretch.is_true_of(@outcome) }
  // The stretches meet at the real turns, and no year of the sketch goes unjudged.
  claim @stretches.size > 0 and slope.divide(@stretches, @outcome)
  // What's said of a crossing is true, and it's told just to those who were clearly on both sides.
  claim (@crossing is not none) == crossing_spec.is_clearly_on_both_sides(@outcome)
  claim if @crossing is some(told) { crossing_spec.is_true(told, @outcome) }
  claim if @crossing is some(told) { crossing_spec.really_happened(told, @outcome) }
  // So is what's said of the timing, and no turn that counts goes unjudged.
  claim every finding in @timings { timing_spec.is_true(finding, @outcome) }
  claim every finding in @timings { timing_spec.is_not_caught_by_waiting(finding, @outcome) }
  claim timing_spec.are_complete(@timings, @outcome)
  claim timing_spec.are_plain_if_smooth(@timings, @outcome)
  // A turn that both lines make isn't counted against the student, but one answers for only one.
  claim timing_spec.are_fair(@timings, @outcome)
  claim timing_spec.keep_those_on_time(@timings, @outcome)
  claim timing_spec.are_one_for_one(@timings)
  // A sketch that traces the real line exactly has no mistake.
  claim if @outcome.drawn == @outcome.real {
    @level.verdict == :close
      and (every stretch in @stretches { stretch.verdict == :matched })
      and every finding in @timings { finding is :on_time(_, _) }
  }

pub fn Review.new(outcome: Outcome) -> Review {
  claim result.outcome == outcome

  Review {
    outcome,
    level: level.compare(outcome),
    crossing: crossing.find(outcome),
    stretches: slope.compare(outcome),
    timings: timing.compare(outcome),
  }
}
