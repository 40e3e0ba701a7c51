// What the timing findings promise, in README.md's terms. None of this runs. It's kept apart from
// the code that works them out, so that one slip can't change both.
import ./pairs { Pair }
import ./sketch { Outcome }
import ./timing { Timing }
import ./turns { Turn }

// Which of the two lines a turn is on.
pub type ChartLine = real | drawn

pub spec fn ChartLine.all_turns(self, outcome: Outcome) -> [Turn] {
  if self == :real {
    turns.all_of(outcome, outcome.real)
  } else {
    turns.all_of(outcome, outcome.drawn)
  }
}

pub spec fn ChartLine.counted_turns(self, outcome: Outcome) -> [Turn] {
  if self == :real {
    turns.of_line(outcome, outcome.real)
  } else {
    turns.of_line(outcome, outcome.drawn)
  }
}

pub spec fn ChartLine.turn_in(self, finding: Timing) -> Turn? {
  match finding {
    :on_time(real, drawn) | :late(real, drawn) | :early(real, drawn) =>
      some(if self == :real { real } else { drawn })
    :missed(real) => if self == :real { some(real) } else { none }
    :imagined(drawn) => if self == :drawn { some(drawn) } else { none }
  }
}

pub spec fn tenth_of_span(outcome: Outcome) -> Int {
  (outcome.years[outcome.years.size - 1] - outcome.years[outcome.anchor_position]) / 10
}

pub spec fn is_jagged(outcome: Outcome) -> Bool { ChartLine.real.all_turns(outcome).size > 3 }

spec fn years_between(a: Turn, b: Turn) -> Int { max(0, max(a.first - b.last, b.first - a.last)) }

// Of two that are equally near, it's the earlier.
pub spec fn is_nearest(found: Turn, to: Turn, among: [Turn]) -> Bool {
  among.has(found) and found.kind == to.kind and every other in among {
    other.kind != to.kind
      or years_between(found, to) < years_between(other, to)
      or (years_between(found, to) == years_between(other, to) and found.first <= other.first)
  }
}

pub spec fn are_partners(real: Turn, drawn: Turn, all_real: [Turn], all_drawn: [Turn]) -> Bool {
  is_nearest(drawn, real, all_drawn) and is_nearest(real, drawn, all_real)
}

// A flat top or bottom in the sketch is late by its last year, and a twin only if all of it is.
spec fn is_late(real: Turn, drawn: Turn, leeway: Int) -> Bool {
  (if drawn.is_twin { drawn.first } else { drawn.last }) - real.last > leeway
}

pub spec fn is_timely(real: Turn, drawn: Turn, leeway: Int) -> Bool {
  Pair { real, drawn }.is_within(leeway) and not is_late(real, drawn, leeway)
}

// The finding follows from pairing the turns that are each other's nearest.
pub spec fn is_by_nearest(
  finding: Timing,
  all_real: [Turn],
  all_drawn: [Turn],
  leeway: Int,
) -> Bool {
  match finding {
    :on_time(real, drawn) =>
      are_partners(real, drawn, all_real, all_drawn) and is_timely(real, drawn, leeway)
    :late(real, drawn) =>
      are_partners(real, drawn, all_real, all_drawn) and is_late(real, drawn, leeway)
    :early(real, drawn) =>
      are_partners(real, drawn, all_real, all_drawn) and real.first - drawn.last > leeway
    :missed(real) => all_real.has(real)
      and every drawn in all_drawn { not are_partners(real, drawn, all_real, all_drawn) }
    :imagined(drawn) => all_drawn.has(drawn)
      and every real in all_real { not are_partners(real, drawn, all_real, all_drawn) }
  }
}

// A finding names a place where the line turns, and a mistake is about a turn that counts.
pub spec fn ChartLine.is_named_truly(self, finding: Timing, outcome: Outcome) -> Bool {
  turn = @turn_in(finding) else return true
  turn.is_made_of(@all_turns(outcome))
    and (finding is :on_time(_, _) or any whole in @counted_turns(outcome) { whole.includes(turn) })
}

// A late turn is later and an early one earlier, by more than a tenth of the span. Two that are on
// time are the same turn, or else are parts of turns that count and are no further apart than that.
pub spec fn is_timed_truly(finding: Timing, outcome: Outcome) -> Bool {
  leeway = tenth_of_span(outcome)
  match finding {
    :late(real, drawn) => real.kind == drawn.kind and is_late(real, drawn, leeway) and leeway >= 0
    :early(real, drawn) => real.kind == drawn.kind and real.first - drawn.last > leeway >= 0
    :on_time(real, drawn) => Pair { real, drawn }.is_same_turn(outcome, leeway)
      or any whole_real in ChartLine.real.counted_turns(outcome) {
        any whole_drawn in ChartLine.drawn.counted_turns(outcome) {
          whole_real.includes(real)
            and whole_drawn.includes(drawn)
            and is_timely(whole_real, whole_drawn, leeway)
        }
      }
    :missed(_) | :imagined(_) => true
  }
}

// A sketch can't catch a turn by staying level. Unless it has twins there, or makes the same turn
// as a jagged line, it has to leave its top or bottom at about the time of the real one.
pub spec fn is_not_caught_by_waiting(finding: Timing, outcome: Outcome) -> Bool {
  :on_time(real, drawn) = finding else return true
  leeway = tenth_of_span(outcome)
  not (ChartLine.drawn.all_turns(outcome).has(drawn)
      and ChartLine.drawn.counted_turns(outcome).has(drawn))
    or (is_jagged(outcome) and Pair { real, drawn }.is_same_turn(outcome, leeway))
    or any whole in ChartLine.real.counted_turns(outcome) {
      whole.includes(real) and whole.first - leeway <= drawn.last <= whole.last + leeway
    }
}

pub spec fn is_true(finding: Timing, outcome: Outcome) -> Bool {
  ChartLine.real.is_named_truly(finding, outcome)
    and ChartLine.drawn.is_named_truly(finding, outcome)
    and is_timed_truly(finding, outcome)
}

// Unless the real line is jagged, the turns that count are simply paired with their nearest.
pub spec fn are_plain_if_smooth(findings: [Timing], outcome: Outcome) -> Bool {
  (real, drawn) = (ChartLine.real.counted_turns(outcome), ChartLine.drawn.counted_turns(outcome))
  is_jagged(outcome) or every finding in findings {
    any whole: Timing {
      is_by_nearest(whole, real, drawn, tenth_of_span(outcome)) and is_part_of(finding, whole)
    }
  }
}

// They say the same, though `part` may name only a part of a large turn.
pub spec fn is_part_of(part: Timing, whole: Timing) -> Bool {
  match (part, whole) {
    (:on_time(real, drawn), :on_time(whole_real, whole_drawn))
      | (:late(real, drawn), :late(whole_real, whole_drawn))
      | (:early(real, drawn), :early(whole_real, whole_drawn)) =>
        whole_real.includes(real) and whole_drawn.includes(drawn)
    (:missed(turn), :missed(whole_turn)) | (:imagined(turn), :imagined(whole_turn)) =>
      whole_turn.includes(turn)
    else => false
  }
}

pub spec fn ChartLine.is_judged_in(self, whole: Turn, findings: [Timing]) -> Bool {
  any finding in findings { @turn_in(finding) is some(turn) and whole.includes(turn) }
}

// Every turn that counts has a finding.
pub spec fn are_complete(findings: [Timing], outcome: Outcome) -> Bool {
  (every turn in ChartLine.real.counted_turns(outcome) {
    ChartLine.real.is_judged_in(turn, findings)
  })
    and every turn in ChartLine.drawn.counted_turns(outcome) {
      ChartLine.drawn.is_judged_in(turn, findings)
    }
}

// A turn is in two findings only if it's the middle of a large one, and both are on time.
pub spec fn ChartLine.keeps_apart(self, one: Timing, other: Timing) -> Bool {
  a = @turn_in(one) else return true
  b = @turn_in(other) else return true
  not a.meets(b)
    or (one is :on_time(_, _) and other is :on_time(_, _) and a.first < b.first and b.last < a.last)
}

// One turn answers for only one.
pub spec fn are_one_for_one(findings: [Timing]) -> Bool {
  every later in 0..findings.size {
    every earlier in 0..later {
      ChartLine.real.keeps_apart(findings[earlier], findings[later])
        and ChartLine.drawn.keeps_apart(findings[earlier], findings[later])
    }
  }
}

pub spec fn ChartLine.is_blamed(self, part: Turn, findings: [Timing]) -> Bool {
  any finding in findings {
    finding is not :on_time(_, _) and @turn_in(finding) is some(turn) and turn.includes(part)
  }
}

pub spec fn ChartLine.is_on_time(self, part: Turn, findings: [Timing]) -> Bool {
  any finding in findings {
    finding is :on_time(_, _) and @turn_in(finding) is some(turn) and turn.includes(part)
  }
}

// On a jagged series, a turn that both lines make isn't counted against the student, unless its
// counterpart is already on time with another.
pub spec fn are_fair(findings: [Timing], outcome: Outcome) -> Bool {
  not is_jagged(outcome) or every pair: Pair {
    if pair.is_same_turn(outcome, tenth_of_span(outcome)) { is_treated_fairly(pair, findings) }
  }
}

pub spec fn is_treated_fairly(pair: Pair, findings: [Timing]) -> Bool {
  (if ChartLine.real.is_blamed(pair.real, findings) {
    ChartLine.drawn.is_on_time(pair.drawn, findings)
  })
    and if ChartLine.drawn.is_blamed(pair.drawn, findings) {
      ChartLine.real.is_on_time(pair.real, findings)
    }
}

// Two turns that count are each other's nearest, and are close enough.
pub spec fn is_plainly_on_time(pair: Pair, outcome: Outcome) -> Bool {
  (real, drawn) = (ChartLine.real.counted_turns(outcome), ChartLine.drawn.counted_turns(outcome))
  are_partners(pair.real, pair.drawn, real, drawn)
    and is_timely(pair.real, pair.drawn, tenth_of_span(outcome))
}

// Such a pair is called on time, whatever the small turns around it do.
pub spec fn keep_those_on_time(findings: [Timing], outcome: Outcome) -> Bool {
  every pair: Pair {
    if is_plainly_on_time(pair, outcome) {
      any finding in findings { is_part_of(finding, :on_time(pair.real, pair.drawn)) }
    }
  }
}
