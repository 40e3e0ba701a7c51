// Finds where a line changes direction, and overlooks its wobbles.
import ./sketch { Outcome, Year }

part proofs/turns

// A line with more turns than this is jagged.
pub const few_turns = 3

pub type Kind = peak | trough

// `first` and `last` differ if the line had its extreme value in more than one year. It's a twin if
// the line made a turn the other way in between, and otherwise it's a flat top or bottom.
pub data Turn { kind: Kind, value: Int, first: Year, last: Year, is_twin: Bool = false }

pub fn Turn.is_among(self, years: [Year]) -> Bool { years.has(@first) and years.has(@last) }

// How far `value` is below a peak at `extreme`, or above a low point there.
spec fn Kind.depth(self, extreme: Int, value: Int) -> Int {
  if self == :peak { extreme - value } else { value - extreme }
}

// The line really turns here, and swings by more than `least` on each side.
pub spec fn Turn.is_made_by(self, years: [Year], line: [Int], least: Int) -> Bool {
  opaque

  line.size == years.size and @lies_on(years, line) and any from in 0..years.size {
    any to in from..years.size {
      @stands_out(years, line, least, from, to)
        and years[to] > @last
        and @kind.depth(@value, line[to]) > least
    }
  }
}

spec fn Turn.lies_on(self, years: [Year], line: [Int]) -> Bool {
  @first <= @last
    and (any i, year in years { year == @first and line[i] == @value })
    and (any i, year in years { year == @last and line[i] == @value })
}

// The line comes more than `least` from the position `from` to this turn, and then stays that near
// it until `to`. Meanwhile it never goes past the turn, and reaches it only in the turn's years.
spec fn Turn.stands_out(self, years: [Year], line: [Int], least: Int, from: Int, to: Int) -> Bool {
  years[from] < @first and @kind.depth(@value, line[from]) > least and every i in from..to {
    depth = @kind.depth(@value, line[i])
    (depth > 0 or (depth == 0 and @first <= years[i] <= @last))
      and (years[i] < @first or depth <= least)
  }
}

// Three positions on a line, which may go out from the first to the second, and back by the third.
pub data Swing { kind: Kind, from: Size, at: Size, to: Size }

// It does, by more than `least` each way, and `to` is the first position where it's that far back.
pub spec fn Swing.is_made_by(self, line: [Int], least: Int) -> Bool {
  @from < @at < @to < line.size
    and @kind.depth(line[@at], line[@from]) > least
    and @kind.depth(line[@at], line[@to]) > least
    and (every i in @from..@to { @kind.depth(line[@at], line[i]) >= 0 })
    and every i in @at..@to { @kind.depth(line[@at], line[i]) <= least }
}

// This swing's extreme will move a possible turn of its own kind on, and end one of the other kind.
spec fn Swing.overtakes(self, turn: Turn, line: [Int], least: Int) -> Bool {
  depth = @kind.depth(line[@at], turn.value)
  if turn.kind == @kind { depth >= 0 } else { depth > least }
}

pub spec fn Turn.covers(self, swing: Swing, years: [Year], line: [Int]) -> Bool {
  @kind == swing.kind and @value == line[swing.at] and @first <= years[swing.at] <= @last
}

// Each turn is over before the next begins, so none is there twice.
pub spec fn are_in_order(turns: [Turn]) -> Bool {
  every later in 0..turns.size {
    turns[later].first <= turns[later].last
      and every earlier in 0..later { turns[earlier].last < turns[later].first }
  }
}

// It took the hidden years to show that `line` turns here.
pub spec fn Turn.was_unseen(self, outcome: Outcome, line: [Int]) -> Bool {
  @is_held_by(outcome.years, line[..outcome.anchor_position + 1], outcome.axis.tolerance())
}

// None of the `values` that come after this turn is more than `tolerance` away from it.
spec fn Turn.is_held_by(self, years: [Year], values: [Int], tolerance: Int) -> Bool {
  every i, value in values { years[i] <= @first or (value - @value).abs() <= tolerance }
}

// How many years this comes after `other`. It's negative if this is earlier, and 0 if they overlap.
pub fn Turn.years_after(self, other: Turn) -> Int {
  if @first > other.last { @first - other.last } else { min(0, @last - other.first) }
}

// How late this drawn turn is for `real`. A flat top or bottom is timed by its last year.
pub fn Turn.delay_after(self, real: Turn) -> Int {
  if @is_twin { @years_after(real) } else { Turn.at(@kind, @last, @value).years_after(real) }
}

// A large turn is made of several small ones if the line came back to the very same height.
pub fn Turn.includes(self, part: Turn) -> Bool {
  @kind == part.kind and @value == part.value and @first <= part.first and part.last <= @last
}

// They have a part in common.
pub spec fn Turn.meets(self, other: Turn) -> Bool {
  @kind == other.kind and @value == other.value and @first <= other.last and other.first <= @last
}

pub fn Turn.parts_in(self, turns: [Turn]) -> List<Turn> { turns.filter(part => @includes(part)) }

// This begins with one of `parts`, and ends with one. It's a twin just if they differ.
pub spec fn Turn.is_made_of(self, parts: [Turn]) -> Bool {
  (any part in parts {
    @includes(part) and part.first == @first and @is_twin == (part.last < @last)
  }) and any part in parts { @includes(part) and part.last == @last }
}

pub spec fn Turn.narrows(self, whole: Turn, kept: [Turn]) -> Bool {
  whole.includes(self)
    and @is_made_of(kept)
    and every part in kept { @includes(part) == whole.includes(part) }
}

// This turn, without the years before and after those of its parts that are in `kept`.
pub fn Turn.narrowed_to(self, kept: [Turn]) -> Turn {
  proved require are_in_order(kept)
  claim kept.any(part => part.first == result.first and part.value == result.value)
  claim kept.any(part => part.last == result.last)
  claim result.narrows(self, kept)

  parts = @parts_in(kept)
  Turn { ..parts[0], last: parts[parts.size - 1].last, is_twin: parts.size > 1 }
}

fn Turn.at(kind: Kind, year: Year, value: Int) -> Turn {
  Turn { kind, value, first: year, last: year }
}

// Moves a possible turn on to this year, if the line is at least as extreme here.
fn Turn.follow(edit self, year: Year, value: Int) {
  is_further = if @kind == :peak { value > @value } else { value < @value }
  if is_further { self = Turn.at(@kind, year, value) } else if value == @value { @last = year }
}

// A turn counts if the line moves by more than `tolerance` on its way there, and again on its way
// back. It's left out if the line was already back by `anchor_position`.
fn find_unseen(years: [Year], values: [Int], anchor_position: Size, tolerance: Int) -> List<Turn> {
  require values.size == years.size and anchor_position < years.size
  require every i in 1..years.size { years[i - 1] < years[i] }
  require tolerance >= 0
  claim are_in_order(result)
  claim every turn in result { turn.is_made_by(years, values, tolerance) }
  claim every swing: Swing {
    if swing.is_made_by(values, tolerance) and swing.to > anchor_position {
      any turn in result { turn.covers(swing, years, values) }
    }
  }

  claim every turn in result { turn.is_among(years) and not turn.is_twin }
  claim every turn in result { turn.last < years[years.size - 1] }
  claim every turn in result {
    turn.is_held_by(years, values[..anchor_position + 1], tolerance)
  }

  var turns = List<Turn>()
  var top = Turn.at(:peak, years[0], values[0]), bottom = Turn.at(:trough, years[0], values[0])
  var heading_for: Kind? = none

  // The positions of the previous extreme, and of the last years of `top` and `bottom`.
  spec var from = 0, top_at = 0, bottom_at = 0
  prove every j in 0..years.size {
    every k in 0..j { years[k] < years[j] }
  }

  for i, value in values {
    spec next = if heading_for == Kind.peak { top } else { bottom }
    spec reached = max(i - 1, 0)

    invariant top.kind == :peak and bottom.kind == :trough
    invariant 0 <= from <= reached and 0 <= top_at <= reached and 0 <= bottom_at <= reached
    invariant i > 0 or heading_for is none
    invariant years[top_at] == top.last and values[top_at] == top.value
    invariant years[bottom_at] == bottom.last and values[bottom_at] == bottom.value
    invariant top.lies_on(years, values) and bottom.lies_on(years, values)
    invariant heading_for is not none or turns.is_empty()
    invariant heading_for is none or next.stands_out(years, values, tolerance, from, i)
    invariant every turn in turns { turn.last < next.first }
    invariant every turn in turns { turn.is_made_by(years, values, tolerance) }

    // Any swing is followed on its way out, and is `next` on its way back.
    invariant every swing: Swing {
      if swing.is_made_by(values, tolerance) and swing.from < i <= swing.at {
        (heading_for == Kind.trough or swing.overtakes(top, values, tolerance))
          and (heading_for == Kind.peak or swing.overtakes(bottom, values, tolerance))
      }
    }

    invariant every swing: Swing {
      if swing.is_made_by(values, tolerance) and swing.at < i <= swing.to {
        heading_for == swing.kind and next.covers(swing, years, values)
      }
    }

    // Once it's back, it's in the list.
    invariant every swing: Swing {
      if swing.is_made_by(values, tolerance) and anchor_position < swing.to < i {
        any turn in turns { turn.covers(swing, years, values) }
      }
    }

    invariant heading_for == Kind.trough or top.is_held_by(years, values[..i], tolerance)
    invariant heading_for == Kind.peak or bottom.is_held_by(years, values[..i], tolerance)

    top.follow(years[i], value)
    bottom.follow(years[i], value)
    if heading_for != Kind.trough and top.value - value > tolerance {
      if heading_for is not none and i > anchor_position { turns.push(top) }
      spec from = top_at
      heading_for = Kind.trough
      bottom = Turn.at(:trough, years[i], value)
    } else if heading_for != Kind.peak and value - bottom.value > tolerance {
      if heading_for is not none and i > anchor_position { turns.push(bottom) }
      spec from = bottom_at
      heading_for = Kind.peak
      top = Turn.at(:peak, years[i], value)
    }

    spec top_at = if value == top.value { i } else { top_at }
    spec bottom_at = if value == bottom.value { i } else { bottom_at }
  }

  turns
}

// Each turn, large or small, that it took the hidden years to show in one of an outcome's lines.
pub fn all_of(outcome: Outcome, line: [Int]) -> List<Turn> {
  claim every turn in result {
    turn.is_among(outcome.years) and turn.was_unseen(outcome, line) and not turn.is_twin
  }

  // Each is where the line really turns, and no such place is left out or listed twice.
  claim every turn in result {
    turn.is_made_by(outcome.years, line, outcome.axis.tolerance())
  }

  claim every swing: Swing {
    if swing.is_made_by(line, outcome.axis.tolerance()) and swing.to > outcome.anchor_position {
      any turn in result { turn.covers(swing, outcome.years, line) }
    }
  }

  claim are_in_order(result)
  claim every turn in result { turn.last < outcome.years[outcome.years.size - 1] }

  find_unseen(outcome.years, line, outcome.anchor_position, outcome.axis.tolerance())
}

// The turns to judge one of an outcome's lines by. Real data are often jagged, and nobody could
// foresee each bump, so in such a line it takes a larger swing to count. It takes no more than
// usual for a turn to be plain in the shown years.
pub fn of_line(outcome: Outcome, line: [Int]) -> List<Turn> {
  spec all = all_of(outcome, line)
  spec large_swing = 3 * outcome.axis.tolerance()
  claim are_in_order(result)

  // A sketch is judged by no year of a turn that was plain in the shown years.
  claim every turn in result { turn.is_made_of(all) and turn.was_unseen(outcome, line) }

  claim every turn in result {
    turn.is_among(outcome.years) and turn.last < outcome.years[outcome.years.size - 1]
  }

  claim every turn in result {
    every part in all {
      if turn.meets(part) { turn.includes(part) }
    }
  }

  claim if all.size <= 3 { result == all }

  // A jagged line is judged by the unseen parts of its large turns, and by all of them.
  claim all.size <= 3 or every turn in result {
    any whole: Turn {
      whole.is_made_by(outcome.years, line, large_swing) and turn.narrows(whole, all)
    }
  }

  claim all.size <= 3 or every swing: Swing {
    if swing.is_made_by(line, large_swing) and swing.to > outcome.anchor_position {
      every part in all {
        if part.covers(swing, outcome.years, line) {
          any turn in result { turn.includes(part) }
        }
      }
    }
  }

  found = all_of(outcome, line)
  if found.size <= few_turns { return found }
  large = find_unseen(outcome.years, line, outcome.anchor_position, 3 * outcome.axis.tolerance())
  prove every whole in large {
    every part in found {
      if whole.meets(part) { whole.includes(part) }
    }
  } by {
    meeting_is_including(whole, part, outcome, line, outcome.axis.tolerance())
  }

  large
    .filter(whole => found.any(part => whole.includes(part)))
    .map(whole => whole.narrowed_to(found))
}
