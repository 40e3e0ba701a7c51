// Finds the turns that both lines make, however small they are.
import ./sketch { Outcome }
import ./turns { Turn }

part proofs/pairs

pub data Pair { real: Turn, drawn: Turn }

fn Pair.years_apart(self) -> Int { @drawn.years_after(@real).abs() }
fn Pair.height_apart(self) -> Int { (@drawn.value - @real.value).abs() }

pub spec fn Pair.is_within(self, years: Int) -> Bool {
  @real.kind == @drawn.kind
    and @drawn.first - @real.last <= years
    and @real.first - @drawn.last <= years
}

// Both lines make this turn, at about one time and one height.
pub spec fn Pair.is_same_turn(self, outcome: Outcome, leeway_years: Int) -> Bool {
  turns.all_of(outcome, outcome.real).has(@real)
    and turns.all_of(outcome, outcome.drawn).has(@drawn)
    and @is_within(leeway_years)
    and (@drawn.value - @real.value).abs() <= outcome.axis.tolerance()
}

fn Pair.includes(self, part: Pair) -> Bool {
  @real.includes(part.real) and @drawn.includes(part.drawn)
}

// One turn answers for only one.
fn Pair.clashes_with(self, other: Pair) -> Bool { @real == other.real or @drawn == other.drawn }

pub spec fn are_one_for_one(pairs: [Pair]) -> Bool {
  every later in 0..pairs.size {
    every earlier in 0..later {
      pairs[earlier].real != pairs[later].real and pairs[earlier].drawn != pairs[later].drawn
    }
  }
}

// One of these turns has a part in one of the `pairs`.
pub spec fn is_either_paired(real: Turn, drawn: Turn, pairs: [Pair]) -> Bool {
  any pair in pairs { pair.real.meets(real) or pair.drawn.meets(drawn) }
}

// This pair could excuse no turn that counts, except by taking a turn from one of the `pairs`.
pub spec fn Pair.is_not_overlooked(self, real: [Turn], drawn: [Turn], pairs: [Pair]) -> Bool {
  opaque

  (every whole in real {
    if whole.includes(@real) { is_either_paired(whole, @drawn, pairs) }
  })
    and every whole in drawn {
      if whole.includes(@drawn) { is_either_paired(@real, whole, pairs) }
    }
}

// Something is counted against the reader unless one of these pairs is chosen.
data Need { options: List<Pair> }

fn Need.is_met_by(self, pairs: [Pair]) -> Bool { @options.any(option => pairs.has(option)) }

spec fn Need.is_among(self, pairs: [Pair]) -> Bool {
  every option in @options { pairs.has(option) }
}

// It's met, or else none of its options is free.
spec fn Need.is_settled_by(self, pairs: [Pair]) -> Bool {
  @is_met_by(pairs) or every option in @options {
    any other in pairs { other.clashes_with(option) }
  }
}

// Returns pairs that are the same turn, in order of year. They leave alone the pairs that are
// already `on_time`, and excuse as many as they can of the other turns that count.
pub fn find_same(outcome: Outcome, on_time: [Pair], leeway_years: Int) -> List<Pair> {
  require leeway_years >= 0
  claim every pair in result {
    turns.all_of(outcome, outcome.real).has(pair.real)
      and turns.all_of(outcome, outcome.drawn).has(pair.drawn)
  }

  claim are_one_for_one(result)
  claim every pair in result { pair.is_same_turn(outcome, leeway_years) }
  claim every pair: Pair {
    if pair.is_same_turn(outcome, leeway_years) {
      pair.is_not_overlooked(
        turns.of_line(outcome, outcome.real),
        turns.of_line(outcome, outcome.drawn),
        result + on_time,
      )
    }
  }

  (real, drawn) = (turns.all_of(outcome, outcome.real), turns.all_of(outcome, outcome.drawn))
  same =
    within(real, drawn, leeway_years).filter(it => it.height_apart() <= outcome.axis.tolerance())
  prove every pair: Pair { same.has(pair) == pair.is_same_turn(outcome, leeway_years) }

  staying = on_time.map(whole => to_stay_on_time(whole, real, drawn, leeway_years))
  options = staying.flat_map(need => need.options) + same
  prove every pair in options {
    real.has(pair.real)
      and drawn.has(pair.drawn)
      and (same.has(pair) or any whole in on_time { whole.includes(pair) })
  }

  (counted_real, counted_drawn) =
    (turns.of_line(outcome, outcome.real), turns.of_line(outcome, outcome.drawn))
  chosen = excuse(counted_real, counted_drawn, options, staying)
  found = chosen
    .filter(pair => same.has(pair) and not on_time.any(whole => whole.includes(pair)))
    .sorted_by(pair => pair.real.first)

  // A chosen pair is left out only if it's within one that's already on time.
  prove every pair in chosen {
    any other in found + on_time { other.includes(pair) }
  }

  prove every pair in same {
    pair.is_not_overlooked(counted_real, counted_drawn, found + on_time)
  } by {
    wider_pairs_overlook_no_more(pair, counted_real, counted_drawn, chosen, found + on_time)
  }

  found
}

// Chooses pairs for the turns that count, `real` and `drawn`, once the needs in `staying` are met.
fn excuse(real: [Turn], drawn: [Turn], options: [Pair], staying: [Need]) -> List<Pair> {
  proved require every need in staying { need.is_among(options) }
  proved require every pair in options {
    pair.real.first <= pair.real.last and pair.drawn.first <= pair.drawn.last
  }

  claim are_one_for_one(result) and every pair in result { options.has(pair) }
  claim every pair in options { pair.is_not_overlooked(real, drawn, result) }

  of_real = real.map(turn => Need { options: options.filter(pair => turn.includes(pair.real)) })
  of_drawn = drawn.map(turn => Need { options: options.filter(pair => turn.includes(pair.drawn)) })
  needs = staying + of_real + of_drawn
  chosen = choose(options, needs)
  prove every i, _ in real { needs[staying.size + i].is_settled_by(chosen) }
  prove every i, _ in drawn { needs[staying.size + real.size + i].is_settled_by(chosen) }
  chosen
}

// Every pair of one kind that's no more than `years` apart, with the closest first.
fn within(real: [Turn], drawn: [Turn], years: Int) -> List<Pair> {
  proved require turns.are_in_order(real) and turns.are_in_order(drawn)
  claim every pair in result { real.has(pair.real) and drawn.has(pair.drawn) }
  claim every pair in result { pair.is_within(years) }
  claim every turn in real {
    every other in drawn {
      pair = Pair { real: turn, drawn: other }
      if years >= 0 and pair.is_within(years) { result.has(pair) }
    }
  }

  real
    .flat_map(turn => drawn.map(other => Pair { real: turn, drawn: other }))
    .filter(pair => pair.real.kind == pair.drawn.kind and pair.years_apart() <= years)
    .sorted_by(pair => (pair.years_apart(), pair.height_apart()))
}

// A pair needs only one part of a twin peak, which leaves the other free. That's a part that's on
// time by itself, or else the nearest.
fn to_stay_on_time(whole: Pair, real: [Turn], drawn: [Turn], leeway_years: Int) -> Need {
  proved require turns.are_in_order(real) and turns.are_in_order(drawn)
  claim every pair in result.options {
    real.has(pair.real) and drawn.has(pair.drawn) and whole.includes(pair)
  }

  parts = within(whole.real.parts_in(real), whole.drawn.parts_in(drawn), Int.max_value())
  furthest = max(leeway_years, parts[0].years_apart())
  Need { options: parts.filter(pair => pair.years_apart() <= furthest) }
}

// Takes the options in order, and then rearranges them only where that meets another need.
fn choose(options: [Pair], needs: [Need]) -> List<Pair> {
  proved require every need in needs { need.is_among(options) }
  claim are_one_for_one(result) and every pair in result { options.has(pair) }
  claim every need in needs { need.is_settled_by(result) }

  var chosen = List<Pair>()
  for pair in options {
    if not chosen.any(other => other.clashes_with(pair)) { chosen.push(pair) }
  }

  for need in needs {
    var tried = List<Pair>()
    _ = meet(need, needs, edit chosen, edit tried)
  }

  // A rearrangement frees turns, so an earlier need gets a last look at its options.
  for done, need in needs {
    invariant every earlier in needs[..done] { earlier.is_settled_by(chosen) }

    if need.is_met_by(chosen) { continue }
    free = need.options.first_where(pair => not chosen.any(other => other.clashes_with(pair)))
    chosen.push(free else continue)
  }

  chosen
}

// Chooses one of the need's options, if the needs that it takes a turn from can be met in some
// other way. Returns false, and leaves `chosen` alone, if there's no such option.
fn meet(need: Need, needs: [Need], edit chosen: List<Pair>, edit tried: List<Pair>) -> Bool {
  proved require needs.has(need) and are_one_for_one(chosen)
  claim are_one_for_one(chosen)
  claim every pair in chosen {
    (old chosen).has(pair) or any other in needs { other.options.has(pair) }
  }

  if need.is_met_by(chosen) { return true }
  for pair in need.options {
    displaced = chosen.filter(other => other.clashes_with(pair))
    if displaced.any(other => tried.has(other)) { continue }
    tried += displaced + [pair]
    var trial = chosen.filter(other => not other.clashes_with(pair)) + [pair]
    robbed = needs.filter(other => other.is_met_by(displaced))
    if robbed.all(other => meet(other, needs, edit trial, edit tried)) {
      chosen = trial
      return true
    }
  }

  false
}
