part of timing

spec fn turn_of(side: Side, pair: Pair) -> Turn {
  if side == :real { pair.real } else { pair.drawn }
}

spec fn names_each(side: Side, findings: [Timing], wanted: [Turn]) -> Bool {
  every turn in wanted {
    any finding in findings { side.turn_in(finding) == turn }
  }
}

spec fn is_judged_or_excused(
  side: Side,
  findings: [Timing],
  same: [Pair],
  outcome: Outcome,
) -> Bool {
  every whole in side.counted_turns(outcome) {
    side.is_judged_in(whole, findings) or any pair in same { whole.includes(turn_of(side, pair)) }
  }
}

spec fn are_joined(findings: [Timing], rest: [Timing], same: [Pair]) -> Bool {
  findings.size == rest.size + same.size
    and (every i, finding in rest { findings[i] == finding })
    and (every i, pair in same { findings[rest.size + i] == :on_time(pair.real, pair.drawn) })
    and every i in rest.size..findings.size {
      findings[i] == :on_time(same[i - rest.size].real, same[i - rest.size].drawn)
    }
}

proof fn narrowed_is_true(
  finding: Timing,
  whole: Timing,
  outcome: Outcome,
  real: [Turn],
  drawn: [Turn],
  real_parts: [Turn],
  drawn_parts: [Turn],
) {
  require finding.narrows(whole, real_parts, drawn_parts)
  require is_by_nearest(whole, real, drawn, tenth_of_span(outcome)) and tenth_of_span(outcome) >= 0
  require every turn in real { Side.real.counted_turns(outcome).has(turn) }
  require every turn in drawn { Side.drawn.counted_turns(outcome).has(turn) }
  require every turn in real_parts { Side.real.all_turns(outcome).has(turn) }
  require every turn in drawn_parts { Side.drawn.all_turns(outcome).has(turn) }
  claim timing_spec.is_true(finding, outcome)
}

proof fn narrowed_are_complete(side: Side, findings: [Timing], wholes: [Timing], left: [Turn]) {
  require findings.size == wholes.size and names_each(side, wholes, left)
  require every i, whole in wholes { timing_spec.is_part_of(findings[i], whole) }
  claim every turn in left { side.is_judged_in(turn, findings) }
}

proof fn joined_are_true(findings: [Timing], rest: [Timing], same: [Pair], outcome: Outcome) {
  require are_joined(findings, rest, same)
  require every finding in rest { timing_spec.is_true(finding, outcome) }
  require every pair in same { pair.is_same_turn(outcome, tenth_of_span(outcome)) }
  claim every finding in findings { timing_spec.is_true(finding, outcome) }
}

proof fn joined_are_complete(findings: [Timing], rest: [Timing], same: [Pair], outcome: Outcome) {
  require are_joined(findings, rest, same)
  require is_judged_or_excused(:real, rest, same, outcome)
  require is_judged_or_excused(:drawn, rest, same, outcome)
  claim timing_spec.are_complete(findings, outcome)
}

proof fn true_is_unseen(finding: Timing, outcome: Outcome) {
  require timing_spec.is_true(finding, outcome)
  claim finding.is_among(outcome.years) and finding.was_unseen(outcome)
}
