// Did the sketch turn when the real line did?
import ./pairs { Pair }
import ./sketch { Outcome, Year }
import ./timing_spec { ChartLine, are_partners, is_by_nearest, is_nearest, tenth_of_span }
import ./turns { Turn }

part proofs/timing

pub type Timing =
  | on_time(real: Turn, drawn: Turn)
  | late(real: Turn, drawn: Turn)
  | early(real: Turn, drawn: Turn)
  | missed(real: Turn)
  | imagined(drawn: Turn)

pub fn Timing.real(self) -> Turn? {
  match self {
    :on_time(real, _) | :late(real, _) | :early(real, _) | :missed(real) => real
    :imagined(_) => none
  }
}

pub fn Timing.drawn(self) -> Turn? {
  match self {
    :on_time(_, drawn) | :late(_, drawn) | :early(_, drawn) | :imagined(drawn) => drawn
    :missed(_) => none
  }
}

// The year by which a flat top or bottom in the sketch was timed. It's none for any other turn.
pub fn Timing.flat_year(self, leeway_years: Int) -> Year? {
  require leeway_years >= 0
  claim if result is some(year) {
    @drawn() is some(drawn) and drawn.first <= year <= drawn.last
  }

  claim if self is :late(_, drawn) | :early(_, drawn) and result is some(year) {
    year == drawn.last
  }

  (real, drawn) = (try @real(), try @drawn())
  if drawn.first >= drawn.last or drawn.is_twin { return none }

  // On a jagged series, any year of a flat top can make it the same turn as a real one.
  is_near_only_earlier = drawn.years_after(real) <= leeway_years < drawn.delay_after(real)
  if self is :on_time(_, _) and is_near_only_earlier {
    max(drawn.first, real.last)
  } else {
    drawn.last
  }
}

fn Timing.pair_on_time(self) -> Pair? {
  if self is :on_time(real, drawn) { Pair { real, drawn } } else { none }
}

pub fn Timing.is_among(self, years: [Year]) -> Bool {
  (@real()?.is_among(years) else true) and (@drawn()?.is_among(years) else true)
}

pub spec fn Timing.was_unseen(self, outcome: Outcome) -> Bool {
  (@real()?.was_unseen(outcome, outcome.real) else true)
    and (@drawn()?.was_unseen(outcome, outcome.drawn) else true)
}

spec fn Timing.narrows(self, whole: Timing, real_turns: [Turn], drawn_turns: [Turn]) -> Bool {
  match (self, whole) {
    (:on_time(real, drawn), :on_time(whole_real, whole_drawn))
      | (:late(real, drawn), :late(whole_real, whole_drawn))
      | (:early(real, drawn), :early(whole_real, whole_drawn)) =>
        real.narrows(whole_real, real_turns) and drawn.narrows(whole_drawn, drawn_turns)
    (:missed(real), :missed(whole_real)) => real.narrows(whole_real, real_turns)
    (:imagined(drawn), :imagined(whole_drawn)) => drawn.narrows(whole_drawn, drawn_turns)
    else => false
  }
}

fn Timing.narrowed_to(self, real_turns: [Turn], drawn_turns: [Turn]) -> Timing {
  proved require turns.are_in_order(real_turns) and turns.are_in_order(drawn_turns)
  claim result.narrows(self, real_turns, drawn_turns)

  match self {
    :on_time(real, drawn) => :on_time(real.narrowed_to(real_turns), drawn.narrowed_to(drawn_turns))
    :late(real, drawn) => :late(real.narrowed_to(real_turns), drawn.narrowed_to(drawn_turns))
    :early(real, drawn) => :early(real.narrowed_to(real_turns), drawn.narrowed_to(drawn_turns))
    :missed(real) => :missed(real.narrowed_to(real_turns))
    :imagined(drawn) => :imagined(drawn.narrowed_to(drawn_turns))
  }
}

// The pairs that are on time only for being the same turn come last, so they can't bury a mistake.
pub fn compare(outcome: Outcome) -> List<Timing> {
  claim every finding in result { finding.is_among(outcome.years) }
  claim every finding in result { finding.was_unseen(outcome) }
  claim every finding in result { timing_spec.is_true(finding, outcome) }
  claim every finding in result { timing_spec.is_not_caught_by_waiting(finding, outcome) }
  claim timing_spec.are_complete(result, outcome)
  claim timing_spec.are_plain_if_smooth(result, outcome)
  claim timing_spec.are_fair(result, outcome)
  claim timing_spec.keep_those_on_time(result, outcome)
  claim timing_spec.are_one_for_one(result)
  claim outcome.drawn != outcome.real or every finding in result { finding is :on_time(_, _) }

  on_time = plainly_on_time(outcome)

  // Most of a jagged line's turns are too small to miss, but the reader may have drawn them.
  all_real = turns.all_of(outcome, outcome.real)
  is_jagged = all_real.size > turns.few_turns
  same = if is_jagged { pairs.find_same(outcome, on_time, leeway(outcome)) } else { [] }

  rest = judge_the_rest(outcome, on_time, same)
  spec others = rest
  proof tracing_is_on_time(others, Paired { outcome, on_time, same })
  findings = rest + same.map(pair => Timing.on_time(pair.real, pair.drawn))
  proof joined_keep_their_promises(findings, others, Paired { outcome, on_time, same })
  prove every finding in findings { timing_spec.is_not_caught_by_waiting(finding, outcome) } by {
    true_is_not_by_waiting(finding, outcome)
  }

  findings
}

fn plainly_on_time(outcome: Outcome) -> List<Pair> {
  claim lists_those_on_time(result, outcome)

  (real, drawn) = (turns.of_line(outcome, outcome.real), turns.of_line(outcome, outcome.drawn))
  findings = pair_nearest(real, drawn, leeway(outcome))
  prove every pair: Pair {
    if timing_spec.is_plainly_on_time(pair, outcome) {
      findings.has(:on_time(pair.real, pair.drawn))
    }
  } by {
    close_partners_are_on_time(pair, findings, real, drawn, tenth_of_span(outcome))
  }

  findings.filter_map(finding => finding.pair_on_time())
}

// Judges the turns that count, apart from those that are excused by being the `same`.
fn judge_the_rest(outcome: Outcome, on_time: [Pair], same: [Pair]) -> List<Timing> {
  spec paired = Paired { outcome, on_time, same }
  proved require lists_those_on_time(on_time, outcome)
  claim are_the_rest(result, paired)
  claim if same.is_empty() { timing_spec.are_plain_if_smooth(result, outcome) }

  (same_real, same_drawn) = (same.map(pair => pair.real), same.map(pair => pair.drawn))
  real =
    left_to_judge(turns.of_line(outcome, outcome.real), same_real, on_time.map(pair => pair.real))
  drawn = left_to_judge(
    turns.of_line(outcome, outcome.drawn),
    same_drawn,
    on_time.map(pair => pair.drawn),
  )
  wholes = pair_nearest(real, drawn, leeway(outcome))

  // A finding doesn't name a part of a large turn that has a finding of its own.
  real_parts = without(turns.all_of(outcome, outcome.real), same_real)
  drawn_parts = without(turns.all_of(outcome, outcome.drawn), same_drawn)
  findings = narrow_each(wholes, real_parts, drawn_parts)

  prove is_left(:real, real, real_parts, paired) and is_left(:drawn, drawn, drawn_parts, paired)
  proof rest_are_true(findings, wholes, Left { real, drawn, real_parts, drawn_parts }, paired)
  proof rest_are_fair(findings, wholes, Left { real, drawn, real_parts, drawn_parts }, paired)
  findings
}

fn narrow_each(wholes: [Timing], real_parts: [Turn], drawn_parts: [Turn]) -> List<Timing> {
  proved require turns.are_in_order(real_parts) and turns.are_in_order(drawn_parts)
  claim result.size == wholes.size
  claim every i, finding in result { finding.narrows(wholes[i], real_parts, drawn_parts) }

  wholes.map(finding => finding.narrowed_to(real_parts, drawn_parts))
}

fn without(all: [Turn], taken: [Turn]) -> List<Turn> {
  proved require turns.are_in_order(all)
  claim turns.are_in_order(result)
  claim every turn in result { all.has(turn) and not taken.has(turn) }
  claim every turn in all { result.has(turn) or taken.has(turn) }

  all.filter(turn => not taken.has(turn))
}

// A turn is excused if both lines make any part of it. One that's on time keeps its finding anyway.
fn left_to_judge(counted: [Turn], same: [Turn], on_time: [Turn]) -> List<Turn> {
  proved require turns.are_in_order(counted)
  claim turns.are_in_order(result)
  claim if same.is_empty() { result == counted }
  claim every turn in result {
    counted.has(turn) and (on_time.has(turn) or every part in same { not turn.includes(part) })
  }

  claim every turn in counted {
    result.has(turn) or (not on_time.has(turn) and any part in same { turn.includes(part) })
  }

  counted.filter(turn => on_time.has(turn) or turn.parts_in(same).is_empty())
}

// Returns a finding for each real turn, and then one for each drawn turn that's left over.
pub fn pair_nearest(real: [Turn], drawn: [Turn], leeway_years: Int) -> List<Timing> {
  proved require turns.are_in_order(real) and turns.are_in_order(drawn) and leeway_years >= 0
  claim every finding in result { is_by_nearest(finding, real, drawn, leeway_years) }
  claim names_each(:real, result, real) and names_each(:drawn, result, drawn)
  claim are_apart(:real, result) and are_apart(:drawn, result)

  var findings = List<Timing>()
  for done, turn in real {
    invariant findings.size == done
    invariant every i in 0..done { ChartLine.real.turn_in(findings[i]) == real[i] }
    invariant every finding in findings { is_by_nearest(finding, real, drawn, leeway_years) }

    findings.push(judge(turn, partner(turn, real, drawn), leeway_years))
  }

  for done, turn in drawn {
    invariant names_each(:real, findings, real) and names_each(:drawn, findings, drawn[..done])

    // A drawn turn is added here only if it has no partner, so no finding has it yet.
    invariant are_apart(:real, findings) and are_apart(:drawn, findings)
    invariant every finding in findings {
      if finding is :imagined(earlier) { drawn[..done].has(earlier) }
    }

    invariant every finding in findings { is_by_nearest(finding, real, drawn, leeway_years) }

    if partner(turn, drawn, real) is none { findings.push(:imagined(turn)) }
  }

  findings
}

// A turn is on time if it's out by no more than a tenth of the hidden span.
pub fn leeway(outcome: Outcome) -> Int {
  claim result == tenth_of_span(outcome) >= 0

  (outcome.years[outcome.years.size - 1] - outcome.years[outcome.anchor_position]) / 10
}

fn judge(real: Turn, matched: Turn?, leeway_years: Int) -> Timing {
  drawn = matched else return :missed(real)
  delay = drawn.delay_after(real)
  if delay.abs() <= leeway_years { return :on_time(real, drawn) }
  if delay > 0 { :late(real, drawn) } else { :early(real, drawn) }
}

// Two turns are partners if each is the other's nearest, so one drawn peak can't answer for two.
fn partner(turn: Turn, own_line: [Turn], other_line: [Turn]) -> Turn? {
  proved require turns.are_in_order(own_line)
    and turns.are_in_order(other_line)
    and own_line.has(turn)
  claim if result is some(other) { are_partners(turn, other, own_line, other_line) }
  claim every other in other_line {
    if are_partners(turn, other, own_line, other_line) { result == other }
  }

  other = try nearest(turn, other_line)
  if nearest(other, own_line) == turn { other } else { none }
}

fn nearest(turn: Turn, others: [Turn]) -> Turn? {
  proved require turns.are_in_order(others) and turn.first <= turn.last
  claim if result is some(found) { is_nearest(found, turn, others) }
  claim every other in others {
    if is_nearest(other, turn, others) { result == other }
  }

  others.filter(other => other.kind == turn.kind).min_by(other => other.years_after(turn).abs())
}
