// The proof that `timing.compare` keeps the promises in timing_spec.stet. It follows the code:
// turns are paired, the rest are judged and narrowed, and the two lists of findings are joined.
part of timing

// The pairs that are found first: those that are plainly on time, and those that are the same turn.
spec data Paired { outcome: Outcome, on_time: List<Pair>, same: List<Pair> }

// The turns that are then left to judge, and the parts of them that are left to name.
spec data Left {
  real: List<Turn>,
  drawn: List<Turn>,
  real_parts: List<Turn>,
  drawn_parts: List<Turn>,
}

spec fn turn_of(line: ChartLine, pair: Pair) -> Turn {
  if line == :real { pair.real } else { pair.drawn }
}

spec fn names_each(line: ChartLine, findings: [Timing], wanted: [Turn]) -> Bool {
  every turn in wanted {
    any finding in findings { line.turn_in(finding) == turn }
  }
}

spec fn is_judged_or_excused(
  line: ChartLine,
  findings: [Timing],
  same: [Pair],
  outcome: Outcome,
) -> Bool {
  every whole in line.counted_turns(outcome) {
    line.is_judged_in(whole, findings) or any pair in same { whole.includes(turn_of(line, pair)) }
  }
}

spec fn are_joined(findings: [Timing], rest: [Timing], same: [Pair]) -> Bool {
  findings.size == rest.size + same.size
    and (every i, finding in rest { findings[i] == finding })
    and (every i, pair in same { findings[rest.size + i] == :on_time(pair.real, pair.drawn) })
    and every i in rest.size..findings.size {
      findings[i] == :on_time(same[i - rest.size].real, same[i - rest.size].drawn)
    }
}

proof fn narrowed_is_true(
  finding: Timing,
  whole: Timing,
  outcome: Outcome,
  real: [Turn],
  drawn: [Turn],
  real_parts: [Turn],
  drawn_parts: [Turn],
) {
  require finding.narrows(whole, real_parts, drawn_parts)
  require is_by_nearest(whole, real, drawn, tenth_of_span(outcome)) and tenth_of_span(outcome) >= 0
  require every turn in real { ChartLine.real.counted_turns(outcome).has(turn) }
  require every turn in drawn { ChartLine.drawn.counted_turns(outcome).has(turn) }
  require every turn in real_parts { ChartLine.real.all_turns(outcome).has(turn) }
  require every turn in drawn_parts { ChartLine.drawn.all_turns(outcome).has(turn) }
  claim timing_spec.is_true(finding, outcome)
}

proof fn joined_are_true(findings: [Timing], rest: [Timing], same: [Pair], outcome: Outcome) {
  require are_joined(findings, rest, same)
  require every finding in rest { timing_spec.is_true(finding, outcome) }
  require every pair in same { pair.is_same_turn(outcome, tenth_of_span(outcome)) }
  claim every finding in findings { timing_spec.is_true(finding, outcome) }
}

proof fn joined_are_complete(findings: [Timing], rest: [Timing], same: [Pair], outcome: Outcome) {
  require are_joined(findings, rest, same)
  require is_judged_or_excused(:real, rest, same, outcome)
  require is_judged_or_excused(:drawn, rest, same, outcome)
  claim timing_spec.are_complete(findings, outcome)
}

proof fn true_is_unseen(finding: Timing, outcome: Outcome) {
  require timing_spec.is_true(finding, outcome)
  claim finding.is_among(outcome.years) and finding.was_unseen(outcome)
}

// A turn that counts is a part of no other that does, so it was timed by its own last year.
proof fn true_is_not_by_waiting(finding: Timing, outcome: Outcome) {
  require timing_spec.is_true(finding, outcome)
  require timing_spec.are_plain_if_smooth([finding], outcome)
  claim timing_spec.is_not_caught_by_waiting(finding, outcome)

  counted = ChartLine.drawn.counted_turns(outcome)
  if finding is :on_time(_, drawn) and counted.has(drawn) {
    prove every whole in counted { not whole.includes(drawn) or whole == drawn }
  }
}

spec fn lists_those_on_time(on_time: [Pair], outcome: Outcome) -> Bool {
  (every pair in on_time { timing_spec.is_plainly_on_time(pair, outcome) }) and every pair: Pair {
    if timing_spec.is_plainly_on_time(pair, outcome) { on_time.has(pair) }
  }
}

// No two findings have any part of a turn in common.
spec fn are_apart(line: ChartLine, findings: [Timing]) -> Bool {
  every later in 0..findings.size {
    every earlier in 0..later {
      if line.turn_in(findings[earlier]) is some(a) and line.turn_in(findings[later]) is some(b) {
        not a.meets(b)
      }
    }
  }
}

// Once the `same` turns are set aside, these `wholes` are left to judge, and these `parts` to name.
spec fn is_left(line: ChartLine, wholes: [Turn], parts: [Turn], paired: Paired) -> Bool {
  counted = line.counted_turns(paired.outcome)
  turns.are_in_order(wholes)
    and (every part in parts { is_free(line, part, paired.same, paired.outcome) })
    and (every part in line.all_turns(paired.outcome) {
      parts.has(part) or not is_free(line, part, paired.same, paired.outcome)
    })
    and (every whole in wholes { counted.has(whole) and not is_excused(line, whole, paired) })
    and every whole in counted { wholes.has(whole) or is_excused(line, whole, paired) }
}

spec fn is_excused(line: ChartLine, whole: Turn, paired: Paired) -> Bool {
  (any pair in paired.same { whole.includes(turn_of(line, pair)) })
    and every pair in paired.on_time { turn_of(line, pair) != whole }
}

// The `wholes` come from pairing what's left, and the `findings` from narrowing those.
spec fn are_from(findings: [Timing], wholes: [Timing], left: Left, paired: Paired) -> Bool {
  leeway_years = tenth_of_span(paired.outcome)
  leeway_years >= 0
    and is_left(:real, left.real, left.real_parts, paired)
    and is_left(:drawn, left.drawn, left.drawn_parts, paired)
    and (every whole in wholes { is_by_nearest(whole, left.real, left.drawn, leeway_years) })
    and names_each(:real, wholes, left.real)
    and names_each(:drawn, wholes, left.drawn)
    and findings.size == wholes.size
    and every i, whole in wholes {
      findings[i].narrows(whole, left.real_parts, left.drawn_parts)
    }
}

spec fn is_free(line: ChartLine, part: Turn, same: [Pair], outcome: Outcome) -> Bool {
  line.all_turns(outcome).has(part) and every pair in same { turn_of(line, pair) != part }
}

// The finding doesn't begin or end with one of the `same` turns. If it's a mistake, it's about a
// turn that has no part in any pair.
spec fn spares(line: ChartLine, finding: Timing, paired: Paired) -> Bool {
  turn = line.turn_in(finding) else return true
  all = line.all_turns(paired.outcome)
  (any part in all {
    turn.includes(part)
      and part.first == turn.first
      and is_free(line, part, paired.same, paired.outcome)
  })
    and (any part in all {
      turn.includes(part)
        and part.last == turn.last
        and is_free(line, part, paired.same, paired.outcome)
    })
    and (finding is :on_time(_, _) or any whole in line.counted_turns(paired.outcome) {
      whole.includes(turn)
        and (every pair in paired.same { not whole.includes(turn_of(line, pair)) })
        and every pair in paired.on_time { turn_of(line, pair) != whole }
    })
}

// The finding calls `pair` on time, with all of its parts that have no finding of their own.
spec fn is_kept(pair: Pair, finding: Timing, same: [Pair], outcome: Outcome) -> Bool {
  :on_time(real, drawn) = finding else return false
  pair.real.includes(real)
    and pair.drawn.includes(drawn)
    and (every part in ChartLine.real.all_turns(outcome) {
      if pair.real.includes(part) {
        real.includes(part) or any other in same { other.real == part }
      }
    })
    and every part in ChartLine.drawn.all_turns(outcome) {
      if pair.drawn.includes(part) {
        drawn.includes(part) or any other in same { other.drawn == part }
      }
    }
}

proof fn close_partners_are_on_time(
  pair: Pair,
  findings: [Timing],
  real: [Turn],
  drawn: [Turn],
  leeway_years: Int,
) {
  require turns.are_in_order(drawn) and names_each(:real, findings, real)
  require every finding in findings { is_by_nearest(finding, real, drawn, leeway_years) }
  require are_partners(pair.real, pair.drawn, real, drawn)
  require timing_spec.is_timely(pair.real, pair.drawn, leeway_years)
  claim findings.has(:on_time(pair.real, pair.drawn))
}

proof fn narrowed_are_apart(line: ChartLine, findings: [Timing], wholes: [Timing]) {
  require findings.size == wholes.size and are_apart(line, wholes)
  require every i, whole in wholes { timing_spec.is_part_of(findings[i], whole) }
  claim are_apart(line, findings)
}

proof fn narrowed_spares(
  line: ChartLine,
  finding: Timing,
  at: Int,
  wholes: [Timing],
  left: [Turn],
  parts: [Turn],
  paired: Paired,
) {
  require 0 <= at < wholes.size and timing_spec.is_part_of(finding, wholes[at])
  require if line.turn_in(finding) is some(turn) { turn.is_made_of(parts) }
  require if line.turn_in(wholes[at]) is some(whole) {
    left.has(whole) and whole.first <= whole.last
  }

  require is_left(line, left, parts, paired) and are_apart(line, wholes)
  require every pair in paired.on_time { wholes.has(:on_time(pair.real, pair.drawn)) }
  claim spares(line, finding, paired)
}

proof fn rest_are_true(findings: [Timing], wholes: [Timing], left: Left, paired: Paired) {
  require are_from(findings, wholes, left, paired)
  claim every i, whole in wholes { timing_spec.is_part_of(findings[i], whole) }
  claim every finding in findings { timing_spec.is_true(finding, paired.outcome) }
  claim is_judged_or_excused(:real, findings, paired.same, paired.outcome)
  claim is_judged_or_excused(:drawn, findings, paired.same, paired.outcome)

  prove every i, finding in findings { timing_spec.is_true(finding, paired.outcome) } by {
    narrowed_is_true(
      finding,
      wholes[i],
      paired.outcome,
      left.real,
      left.drawn,
      left.real_parts,
      left.drawn_parts,
    )
  }
}

proof fn rest_are_fair(findings: [Timing], wholes: [Timing], left: Left, paired: Paired) {
  require are_from(findings, wholes, left, paired)
  require lists_those_on_time(paired.on_time, paired.outcome)
  require are_apart(:real, wholes) and are_apart(:drawn, wholes)
  claim are_apart(:real, findings) and are_apart(:drawn, findings)
  claim every finding in findings {
    spares(:real, finding, paired) and spares(:drawn, finding, paired)
  }

  claim every pair in paired.on_time {
    any finding in findings { is_kept(pair, finding, paired.same, paired.outcome) }
  }

  // Narrowing only takes years away, on either line.
  narrowed_are_apart(:drawn, findings, wholes)
  narrowed_are_apart(:real, findings, wholes)

  // Two turns are still each other's nearest when others have been set aside.
  prove every pair in paired.on_time { are_partners(pair.real, pair.drawn, left.real, left.drawn) }
  prove every pair in paired.on_time { wholes.has(:on_time(pair.real, pair.drawn)) } by {
    close_partners_are_on_time(pair, wholes, left.real, left.drawn, tenth_of_span(paired.outcome))
  }

  prove every i, finding in findings { spares(:real, finding, paired) } by {
    narrowed_spares(:real, finding, i, wholes, left.real, left.real_parts, paired)
  }

  prove every i, finding in findings { spares(:drawn, finding, paired) } by {
    narrowed_spares(:drawn, finding, i, wholes, left.drawn, left.drawn_parts, paired)
  }

  prove every i, whole in wholes {
    if whole is :on_time(real, drawn) {
      is_kept(Pair { real, drawn }, findings[i], paired.same, paired.outcome)
    }
  }
}

// Two turns of one line meet only if they're the same, or one is a part of the other.
spec fn are_nested(all: [Turn], counted: [Turn]) -> Bool {
  (every a in all {
    a.first <= a.last and every b in all { a == b or a.last < b.first or b.last < a.first }
  })
    and (every a in counted {
      every b in counted { a == b or not a.meets(b) }
    })
    and every whole in counted {
      every part in all {
        if whole.meets(part) { whole.includes(part) }
      }
    }
}

proof fn joined_are_one_for_one(findings: [Timing], rest: [Timing], paired: Paired) {
  require are_joined(findings, rest, paired.same) and pairs.are_one_for_one(paired.same)
  require is_ready(:real, rest, paired) and is_ready(:drawn, rest, paired)
  claim timing_spec.are_one_for_one(findings)
}

// What's known of one line when the `rest` of the findings are joined to the `same` turns.
spec fn is_ready(line: ChartLine, rest: [Timing], paired: Paired) -> Bool {
  are_nested(line.all_turns(paired.outcome), line.counted_turns(paired.outcome))
    and are_apart(line, rest)
    and (every finding in rest { spares(line, finding, paired) })
    and (every pair in paired.same { line.all_turns(paired.outcome).has(turn_of(line, pair)) })
    and every pair in paired.on_time { line.counted_turns(paired.outcome).has(turn_of(line, pair)) }
}

proof fn joined_keep_those_on_time(findings: [Timing], rest: [Timing], paired: Paired) {
  require are_joined(findings, rest, paired.same)
    and lists_those_on_time(paired.on_time, paired.outcome)
  require every pair in paired.on_time {
    any finding in rest { is_kept(pair, finding, paired.same, paired.outcome) }
  }

  claim timing_spec.keep_those_on_time(findings, paired.outcome)
}

// A turn that has a part in some pair is called on time.
proof fn paired_is_on_time(line: ChartLine, findings: [Timing], rest: [Timing], paired: Paired) {
  require are_joined(findings, rest, paired.same) and is_ready(line, rest, paired)
  require every pair in paired.on_time {
    any finding in rest { is_kept(pair, finding, paired.same, paired.outcome) }
  }

  claim every part in line.all_turns(paired.outcome) {
    every pair in paired.same + paired.on_time {
      if turn_of(line, pair).meets(part) { line.is_on_time(part, findings) }
    }
  }

  prove every pair in paired.same { line.is_on_time(turn_of(line, pair), findings) }
}

proof fn blamed_is_unpaired(line: ChartLine, findings: [Timing], rest: [Timing], paired: Paired) {
  require are_joined(findings, rest, paired.same) and is_ready(line, rest, paired)
  claim every part in line.all_turns(paired.outcome) {
    not line.is_blamed(part, findings) or any whole in line.counted_turns(paired.outcome) {
      whole.includes(part)
        and every pair in paired.same + paired.on_time { not turn_of(line, pair).meets(whole) }
    }
  }
}

spec fn overlooks_none(paired: Paired) -> Bool {
  every pair: Pair {
    if pair.is_same_turn(paired.outcome, tenth_of_span(paired.outcome)) {
      pair.is_not_overlooked(
        ChartLine.real.counted_turns(paired.outcome),
        ChartLine.drawn.counted_turns(paired.outcome),
        paired.same + paired.on_time,
      )
    }
  }
}

proof fn joined_are_fair(findings: [Timing], rest: [Timing], paired: Paired) {
  require are_joined(findings, rest, paired.same)
  require is_ready(:real, rest, paired) and is_ready(:drawn, rest, paired)
  require every pair in paired.on_time {
    any finding in rest { is_kept(pair, finding, paired.same, paired.outcome) }
  }

  require overlooks_none(paired)
  claim timing_spec.are_fair(findings, paired.outcome)

  paired_is_on_time(:real, findings, rest, paired)
  paired_is_on_time(:drawn, findings, rest, paired)
  blamed_is_unpaired(:real, findings, rest, paired)
  blamed_is_unpaired(:drawn, findings, rest, paired)
  prove every pair: Pair {
    if pair.is_same_turn(paired.outcome, tenth_of_span(paired.outcome)) {
      timing_spec.is_treated_fairly(pair, findings)
    }
  } by {
    unfold pair.is_not_overlooked(
      ChartLine.real.counted_turns(paired.outcome),
      ChartLine.drawn.counted_turns(paired.outcome),
      paired.same + paired.on_time,
    )
    prove ChartLine.real.all_turns(paired.outcome).has(pair.real)
    prove ChartLine.drawn.all_turns(paired.outcome).has(pair.drawn)
  }
}

// All that's known of the findings about the turns that count.
spec fn are_the_rest(rest: [Timing], paired: Paired) -> Bool {
  (every finding in rest { timing_spec.is_true(finding, paired.outcome) })
    and is_judged_or_excused(:real, rest, paired.same, paired.outcome)
    and is_judged_or_excused(:drawn, rest, paired.same, paired.outcome)
    and are_apart(:real, rest)
    and are_apart(:drawn, rest)
    and (every finding in rest {
      spares(:real, finding, paired) and spares(:drawn, finding, paired)
    })
    and every pair in paired.on_time {
      any finding in rest { is_kept(pair, finding, paired.same, paired.outcome) }
    }
}

proof fn joined_keep_their_promises(findings: [Timing], rest: [Timing], paired: Paired) {
  outcome = paired.outcome

  require are_joined(findings, rest, paired.same) and are_the_rest(rest, paired)
  require lists_those_on_time(paired.on_time, outcome) and pairs.are_one_for_one(paired.same)
  require every pair in paired.same { pair.is_same_turn(outcome, tenth_of_span(outcome)) }
  require if timing_spec.is_jagged(outcome) { overlooks_none(paired) }

  claim every finding in findings {
    finding.is_among(outcome.years) and finding.was_unseen(outcome)
  }

  claim every finding in findings { timing_spec.is_true(finding, outcome) }
  claim timing_spec.are_complete(findings, outcome) and timing_spec.are_one_for_one(findings)
  claim timing_spec.are_fair(findings, outcome)
    and timing_spec.keep_those_on_time(findings, outcome)

  joined_are_true(findings, rest, paired.same, outcome)
  joined_are_complete(findings, rest, paired.same, outcome)
  joined_are_one_for_one(findings, rest, paired)
  joined_keep_those_on_time(findings, rest, paired)
  if timing_spec.is_jagged(outcome) { joined_are_fair(findings, rest, paired) }
  prove every finding in findings {
    finding.is_among(outcome.years) and finding.was_unseen(outcome)
  } by {
    true_is_unseen(finding, outcome)
  }
}

// In an exact tracing each turn is its own partner, and a mistake is about a turn that has none.
proof fn tracing_is_on_time(rest: [Timing], paired: Paired) {
  outcome = paired.outcome

  require are_the_rest(rest, paired) and lists_those_on_time(paired.on_time, outcome)
  require tenth_of_span(outcome) >= 0

  claim outcome.drawn != outcome.real or every finding in rest { finding is :on_time(_, _) }

  if outcome.drawn == outcome.real {
    prove ChartLine.drawn.counted_turns(outcome) == ChartLine.real.counted_turns(outcome)
    prove every turn in ChartLine.real.counted_turns(outcome) {
      timing_spec.is_plainly_on_time(Pair { real: turn, drawn: turn }, outcome)
    }

    prove every turn in ChartLine.real.counted_turns(outcome) {
      paired.on_time.has(Pair { real: turn, drawn: turn })
    }
  }
}
