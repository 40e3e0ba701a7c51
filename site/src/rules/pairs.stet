// Finds the turns that both lines make, however small they are.
import ./sketch { Outcome }
import ./turns { Turn }

pub data Pair { real: Turn, drawn: Turn }

fn Pair.years_apart(self) -> Int { @drawn.years_after(@real).abs() }
fn Pair.height_apart(self) -> Int { (@drawn.value - @real.value).abs() }

fn Pair.includes(self, part: Pair) -> Bool {
  @real.includes(part.real) and @drawn.includes(part.drawn)
}

// One turn answers for only one.
fn Pair.clashes_with(self, other: Pair) -> Bool { @real == other.real or @drawn == other.drawn }

// Something is counted against the reader unless one of these pairs is chosen.
data Need { options: List<Pair> }

fn Need.is_met_by(self, pairs: [Pair]) -> Bool { @options.any(option => pairs.has(option)) }

// Returns pairs that are the same turn, in order of year. They leave alone the pairs that are
// already `on_time`, and excuse as many as they can of the other turns that count.
pub fn find_same(outcome: Outcome, on_time: [Pair], leeway_years: Int) -> List<Pair> {
  claim every pair in result {
    turns.all_of(outcome, outcome.real).has(pair.real)
      and turns.all_of(outcome, outcome.drawn).has(pair.drawn)
  }

  (real, drawn) = (turns.all_of(outcome, outcome.real), turns.all_of(outcome, outcome.drawn))
  same =
    within(real, drawn, leeway_years).filter(it => it.height_apart() <= outcome.axis.tolerance())

  var needs = on_time.map(whole => to_stay_on_time(whole, real, drawn, leeway_years))
  options = needs.flat_map(need => need.options) + same
  for turn in turns.of_line(outcome, outcome.real) {
    needs.push(Need { options: options.filter(pair => turn.includes(pair.real)) })
  }

  for turn in turns.of_line(outcome, outcome.drawn) {
    needs.push(Need { options: options.filter(pair => turn.includes(pair.drawn)) })
  }

  chosen = choose(options, needs)
  same
    .filter(pair => chosen.has(pair) and not on_time.any(whole => whole.includes(pair)))
    .sorted_by(pair => pair.real.first)
}

// Every pair of one kind that's no more than `years` apart, with the closest first.
fn within(real: [Turn], drawn: [Turn], years: Int) -> List<Pair> {
  claim every pair in result { real.has(pair.real) and drawn.has(pair.drawn) }

  real
    .flat_map(turn => drawn.map(other => Pair { real: turn, drawn: other }))
    .filter(pair => pair.real.kind == pair.drawn.kind and pair.years_apart() <= years)
    .sorted_by(pair => (pair.years_apart(), pair.height_apart()))
}

// A pair needs only one part of a twin peak, which leaves the other free. That's a part that's on
// time by itself, or else the nearest.
fn to_stay_on_time(whole: Pair, real: [Turn], drawn: [Turn], leeway_years: Int) -> Need {
  parts = within(whole.real.parts_in(real), whole.drawn.parts_in(drawn), Int.max_value())
  furthest = max(leeway_years, parts[0].years_apart())
  Need { options: parts.filter(pair => pair.years_apart() <= furthest) }
}

// Takes the options in order, and then rearranges them only where that meets another need.
fn choose(options: [Pair], needs: [Need]) -> List<Pair> {
  var chosen = List<Pair>()
  for pair in options {
    if not chosen.any(other => other.clashes_with(pair)) { chosen.push(pair) }
  }

  for need in needs {
    var tried = List<Pair>()
    _ = meet(need, needs, edit chosen, edit tried)
  }

  chosen
}

// Chooses one of the need's options, if the needs that it takes a turn from can be met in some
// other way. Returns false, and leaves `chosen` alone, if there's no such option.
fn meet(need: Need, needs: [Need], edit chosen: List<Pair>, edit tried: List<Pair>) -> Bool {
  if need.is_met_by(chosen) { return true }
  for pair in need.options {
    displaced = chosen.filter(other => other.clashes_with(pair))
    if displaced.any(other => tried.has(other)) { continue }
    tried += displaced + [pair]
    var trial = chosen.filter(other => not other.clashes_with(pair)) + [pair]
    robbed = needs.filter(other => other.is_met_by(displaced))
    if robbed.all(other => meet(other, needs, edit trial, edit tried)) {
      chosen = trial
      return true
    }
  }

  false
}
