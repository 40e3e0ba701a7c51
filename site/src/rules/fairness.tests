// Judges many random sketches, and checks that the timing blames only what it has to.
import random { Rng }
import ./samples { outcome_after }
import ./sketch { Outcome }
import ./timing { Timing }
import ./turns { Kind, Turn }

const tolerance = 5000

// With few heights, ties are common, and so are differences of just the tolerance, or one more.
const heights = [34, 40, 45, 46, 51, 56, 62]

// A line that often rests has few turns, so some lines are jagged and some aren't.
fn random_line(edit rng: Rng, size: Int) -> List<Int> {
  restlessness = 0.2 + rng.float()
  var line = List<Int>(), height = 45
  for _ in 0..size {
    if rng.float() < restlessness { height = heights[rng.below(heights.size)] }
    line.push(height)
  }

  line
}

fn random_outcomes(seed: u64) -> List<Outcome> {
  var rng = random.new(seed), outcomes = List<Outcome>()
  for hidden in 4..=32 {
    known = random_line(edit rng, 5)
    outcomes.push(
      outcome_after(known, random_line(edit rng, hidden), random_line(edit rng, hidden))
    )
  }

  outcomes
}

// Finds the turns from their definition. On each side, the line leaves the tolerance before it
// goes any further, and it takes a hidden year to do that.
fn swings(outcome: Outcome, line: [Int]) -> List<Turn> {
  var found = List<Turn>()
  for at, value in line {
    for kind in Kind.all {
      drops = line.map(other => if kind == :peak { value - other } else { other - value })
      from = drops[..at].find_last_where(drop => drop <= 0 or drop > tolerance) else continue
      to = at + (drops[at..].find_where(drop => drop < 0 or drop > tolerance) else continue)
      if drops[from] <= tolerance or drops[to] <= tolerance or to <= outcome.anchor_position {
        continue
      }

      last = drops[..to].find_last_where(drop => drop == 0) else panic("the turn itself is one")
      found.push(Turn { kind, value, first: outcome.years[at], last: outcome.years[last] })
    }
  }

  found
}

fn leeway(outcome: Outcome) -> Int { (outcome.years.size - 1 - outcome.anchor_position) / 10 }

data Couple { real: Turn, drawn: Turn }

fn Couple.distance(self) -> Int {
  max(0, max(@real.first - @drawn.last, @drawn.first - @real.last))
}

fn Couple.is_same(self, outcome: Outcome) -> Bool {
  @real.kind == @drawn.kind
    and @distance() <= leeway(outcome)
    and (@real.value - @drawn.value).abs() <= tolerance
}

fn Couple.is_real_in(self, finding: Timing) -> Bool { finding.real()?.includes(@real) else false }

fn Couple.is_drawn_in(self, finding: Timing) -> Bool {
  finding.drawn()?.includes(@drawn) else false
}

fn couples(outcome: Outcome) -> List<Couple> {
  all_drawn = swings(outcome, outcome.drawn)
  swings(outcome, outcome.real).flat_map(real => all_drawn.map(drawn => Couple { real, drawn }))
}

// The findings if no small turn is looked at.
fn plain_findings(outcome: Outcome) -> List<Timing> {
  (real, drawn) = (turns.of_line(outcome, outcome.real), turns.of_line(outcome, outcome.drawn))
  timing.pair_nearest(real, drawn, leeway(outcome))
}

// Tries every way to take a couple from each list, without using a turn in two couples.
fn can_take_from_each(lists: [List<Couple>], taken: [Couple]) -> Bool {
  list = lists.first() else return true
  if list.any(couple => taken.has(couple)) { return can_take_from_each(lists[1..], taken) }
  list.any(couple => {
    taken.all(other => other.real != couple.real and other.drawn != couple.drawn)
      and can_take_from_each(lists[1..], taken + [couple])
  })
}

test "on a jagged series, a turn is blamed only if excusing it would cost another" (seed: u64) {
  for outcome in random_outcomes(seed).filter(it => swings(it, it.real).size > 3) {
    all = couples(outcome)
    same = all.filter(couple => couple.is_same(outcome))
    mistakes = timing.compare(outcome).filter(finding => finding is not :on_time(_, _))

    // For each turn that counts, the couples that would excuse it.
    var excused = List<List<Couple>>(), blamed = List<List<Couple>>()
    for plain in plain_findings(outcome) {
      if plain is :on_time(_, _) {
        own = all.filter(it => it.is_real_in(plain) and it.is_drawn_in(plain))
        excused.push(
          own.filter(
            it => own.all(other => it.distance() <= max(other.distance(), leeway(outcome)))
          )
        )
        continue
      }

      (real, drawn) =
        (same.filter(it => it.is_real_in(plain)), same.filter(it => it.is_drawn_in(plain)))
      if real.all(it => mistakes.any(mistake => it.is_real_in(mistake))) {
        blamed.push(real)
      } else {
        excused.push(real)
      }

      if drawn.all(it => mistakes.any(mistake => it.is_drawn_in(mistake))) {
        blamed.push(drawn)
      } else {
        excused.push(drawn)
      }
    }

    for excuses in blamed { expect not can_take_from_each([excuses] + excused, []) }
  }
}

test "a turn that counts is judged once, and a small one is never a mistake" (seed: u64) {
  for outcome in random_outcomes(seed) {
    findings = timing.compare(outcome)
    mistakes = findings.filter(finding => finding is not :on_time(_, _))
    sides = [
      (outcome.real, findings.filter_map(it => it.real()), mistakes.filter_map(it => it.real())),
      (outcome.drawn, findings.filter_map(it => it.drawn()), mistakes.filter_map(it => it.drawn())),
    ]
    for (line, named, blamed) in sides {
      counted = turns.of_line(outcome, line)
      expect counted.all(turn => named.any(part => turn.includes(part)))
      expect named.all(turn => named.count(other => other.first == turn.first) == 1)
      for turn in blamed {
        expect counted.any(
          whole => whole.includes(turn) and named.count(it => whole.includes(it)) == 1
        )
      }
    }
  }
}

test "small turns undo no pair that's on time, and make one only of the same turn" (seed: u64) {
  for outcome in random_outcomes(seed) {
    (all, plain) = (couples(outcome), plain_findings(outcome))
    on_time = timing.compare(outcome).filter(finding => finding is :on_time(_, _))
    named =
      on_time.map(finding => all.filter(it => it.is_real_in(finding) and it.is_drawn_in(finding)))
    for finding in plain.filter(it => it is :on_time(_, _)) {
      expect named.any(own => own.all(it => it.is_real_in(finding) and it.is_drawn_in(finding)))
    }

    is_jagged = swings(outcome, outcome.real).size > 3
    for own in named {
      both_count =
        plain.any(it => own[0].is_real_in(it)) and plain.any(it => own[0].is_drawn_in(it))
      expect both_count or (is_jagged and own.any(it => it.is_same(outcome)))
    }
  }
}

test "between smooth lines, a drawn turn is timed by the year when it's left" (seed: u64) {
  for outcome in random_outcomes(seed) {
    if [outcome.real, outcome.drawn].any(line => swings(outcome, line).size > 3) { continue }
    for finding in timing.compare(outcome) {
      real = finding.real() else continue
      drawn = finding.drawn() else continue
      expect (finding is :late(_, _)) == (drawn.last > real.last + leeway(outcome))
      expect (finding is :early(_, _)) == (drawn.last < real.first - leeway(outcome))
    }
  }
}

test "an exact tracing is on time, whatever flat tops and twins it has" (seed: u64) {
  for outcome in random_outcomes(seed) {
    findings = timing.compare(Outcome { ..outcome, drawn: outcome.real })
    expect findings.all(finding => finding is :on_time(_, _))
  }
}
