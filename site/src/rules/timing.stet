// Did the sketch turn when the real line did?
import ./pairs { Pair }
import ./sketch { Outcome, Year }
import ./turns { Turn }

pub type Timing =
  | on_time(real: Turn, drawn: Turn)
  | late(real: Turn, drawn: Turn)
  | early(real: Turn, drawn: Turn)
  | missed(real: Turn)
  | imagined(drawn: Turn)

pub fn Timing.real(self) -> Turn? {
  match self {
    :on_time(real, _) | :late(real, _) | :early(real, _) | :missed(real) => real
    :imagined(_) => none
  }
}

pub fn Timing.drawn(self) -> Turn? {
  match self {
    :on_time(_, drawn) | :late(_, drawn) | :early(_, drawn) | :imagined(drawn) => drawn
    :missed(_) => none
  }
}

fn Timing.pair_on_time(self) -> Pair? {
  if self is :on_time(real, drawn) { Pair { real, drawn } } else { none }
}

pub fn Timing.is_among(self, years: [Year]) -> Bool {
  (@real()?.is_among(years) else true) and (@drawn()?.is_among(years) else true)
}

pub spec fn Timing.was_unseen(self, outcome: Outcome) -> Bool {
  (@real()?.was_unseen(outcome, outcome.real) else true)
    and (@drawn()?.was_unseen(outcome, outcome.drawn) else true)
}

spec fn Timing.narrows(self, whole: Timing, real_turns: [Turn], drawn_turns: [Turn]) -> Bool {
  match (self, whole) {
    (:on_time(real, drawn), :on_time(whole_real, whole_drawn))
      | (:late(real, drawn), :late(whole_real, whole_drawn))
      | (:early(real, drawn), :early(whole_real, whole_drawn)) =>
        real.narrows(whole_real, real_turns) and drawn.narrows(whole_drawn, drawn_turns)
    (:missed(real), :missed(whole_real)) => real.narrows(whole_real, real_turns)
    (:imagined(drawn), :imagined(whole_drawn)) => drawn.narrows(whole_drawn, drawn_turns)
    else => false
  }
}

fn Timing.narrowed_to(self, real_turns: [Turn], drawn_turns: [Turn]) -> Timing {
  proved require turns.are_in_order(real_turns) and turns.are_in_order(drawn_turns)
  claim result.narrows(self, real_turns, drawn_turns)

  match self {
    :on_time(real, drawn) => :on_time(real.narrowed_to(real_turns), drawn.narrowed_to(drawn_turns))
    :late(real, drawn) => :late(real.narrowed_to(real_turns), drawn.narrowed_to(drawn_turns))
    :early(real, drawn) => :early(real.narrowed_to(real_turns), drawn.narrowed_to(drawn_turns))
    :missed(real) => :missed(real.narrowed_to(real_turns))
    :imagined(drawn) => :imagined(drawn.narrowed_to(drawn_turns))
  }
}

// The pairs that are on time only for being the same turn come last, so they can't bury a mistake.
pub fn compare(outcome: Outcome) -> List<Timing> {
  claim every finding in result { finding.is_among(outcome.years) }
  claim every finding in result { finding.was_unseen(outcome) }

  (real, drawn) = (turns.of_line(outcome, outcome.real), turns.of_line(outcome, outcome.drawn))
  on_time = pair_nearest(real, drawn, leeway(outcome)).filter_map(finding => finding.pair_on_time())

  // Most of a jagged line's turns are too small to miss, but the reader may have drawn them.
  all_real = turns.all_of(outcome, outcome.real)
  is_jagged = all_real.size > turns.few_turns
  same = if is_jagged { pairs.find_same(outcome, on_time, leeway(outcome)) } else { [] }

  (same_real, same_drawn) = (same.map(pair => pair.real), same.map(pair => pair.drawn))
  rest = pair_nearest(
    left_to_judge(real, same_real, on_time.map(pair => pair.real)),
    left_to_judge(drawn, same_drawn, on_time.map(pair => pair.drawn)),
    leeway(outcome),
  )

  // A finding doesn't name a part of a large turn that was shown, or that has a finding of its own.
  real_parts = all_real.filter(turn => not same_real.has(turn))
  drawn_parts = turns.all_of(outcome, outcome.drawn).filter(turn => not same_drawn.has(turn))
  narrowed = rest.map(finding => finding.narrowed_to(real_parts, drawn_parts))
  prove every i, finding in narrowed { finding.narrows(rest[i], real_parts, drawn_parts) }
  prove every finding in narrowed {
    (finding.real()?.is_made_of(real_parts) else true)
      and (finding.drawn()?.is_made_of(drawn_parts) else true)
  }

  prove every finding in narrowed {
    finding.is_among(outcome.years) and finding.was_unseen(outcome)
  }

  narrowed + same.map(pair => Timing.on_time(pair.real, pair.drawn))
}

// A turn is excused if both lines make any part of it. One that's on time keeps its finding anyway.
fn left_to_judge(counted: [Turn], same: [Turn], on_time: [Turn]) -> List<Turn> {
  counted.filter(turn => on_time.has(turn) or turn.parts_in(same).is_empty())
}

// Returns a finding for each real turn, and then one for each drawn turn that's left over.
pub fn pair_nearest(real: [Turn], drawn: [Turn], leeway_years: Int) -> List<Timing> {
  var findings = List<Timing>()
  for turn in real {
    findings.push(judge(turn, partner(turn, real, drawn), leeway_years))
  }

  for turn in drawn {
    if partner(turn, drawn, real) is none { findings.push(:imagined(turn)) }
  }

  findings
}

// A turn is on time if it's out by no more than a tenth of the hidden span.
fn leeway(outcome: Outcome) -> Int {
  (outcome.years[outcome.years.size - 1] - outcome.years[outcome.anchor]) / 10
}

fn judge(real: Turn, matched: Turn?, leeway_years: Int) -> Timing {
  drawn = matched else return :missed(real)
  delay = drawn.years_after(real)
  if delay.abs() <= leeway_years { return :on_time(real, drawn) }
  if delay > 0 { :late(real, drawn) } else { :early(real, drawn) }
}

// Two turns are partners if each is the other's nearest, so one drawn peak can't answer for two.
fn partner(turn: Turn, own_line: [Turn], other_line: [Turn]) -> Turn? {
  other = try nearest(turn, other_line)
  if nearest(other, own_line) == turn { other } else { none }
}

fn nearest(turn: Turn, others: [Turn]) -> Turn? {
  others.filter(other => other.kind == turn.kind).min_by(other => other.years_after(turn).abs())
}
