// Finds where a line changes direction, and overlooks its wobbles.
import ./sketch { Outcome, Year }

// A line with more turns than this is jagged.
pub const few_turns = 3

pub type Kind = peak | trough

// `first` and `last` differ if the line had its extreme value in more than one year.
pub data Turn { kind: Kind, value: Int, first: Year, last: Year }

pub fn Turn.is_among(self, years: [Year]) -> Bool { years.has(@first) and years.has(@last) }

// It took the hidden years to show that `line` turns here.
pub spec fn Turn.was_unseen(self, outcome: Outcome, line: [Int]) -> Bool {
  @is_held_by(outcome.years, line[..outcome.anchor + 1], outcome.axis.tolerance())
}

// None of the `values` that come after this turn is more than `tolerance` away from it.
spec fn Turn.is_held_by(self, years: [Year], values: [Int], tolerance: Int) -> Bool {
  every i, value in values { years[i] <= @first or (value - @value).abs() <= tolerance }
}

// How many years this comes after `other`. It's negative if this is earlier, and 0 if they overlap.
pub fn Turn.years_after(self, other: Turn) -> Int {
  if @first > other.last { @first - other.last } else { min(0, @last - other.first) }
}

// A large turn is made of several small ones if the line came back to the very same height.
pub fn Turn.includes(self, part: Turn) -> Bool {
  @kind == part.kind and @value == part.value and @first <= part.first and part.last <= @last
}

pub fn Turn.parts_in(self, turns: [Turn]) -> List<Turn> { turns.filter(part => @includes(part)) }

// This turn, without the years before and after those of its parts that are in `kept`.
pub fn Turn.narrowed_to(self, kept: [Turn]) -> Turn {
  claim kept.any(part => part.first == result.first and part.value == result.value)
  claim kept.any(part => part.last == result.last)

  parts = @parts_in(kept)
  Turn { ..parts[0], last: parts[parts.size - 1].last }
}

fn Turn.at(kind: Kind, year: Year, value: Int) -> Turn {
  Turn { kind, value, first: year, last: year }
}

// Moves a possible turn on to this year, if the line is at least as extreme here.
fn Turn.follow(edit self, year: Year, value: Int) {
  is_further = if @kind == :peak { value > @value } else { value < @value }
  if is_further { self = Turn.at(@kind, year, value) } else if value == @value { @last = year }
}

// A turn counts if the line moves by more than `tolerance` on its way there, and again on its way
// back. It's left out if the line was already back by the position `anchor`.
fn find_unseen(years: [Year], values: [Int], anchor: Size, tolerance: Int) -> List<Turn> {
  require values.size == years.size and anchor < years.size
  require every i in 1..years.size { years[i - 1] < years[i] }
  claim every turn in result { turn.is_among(years) }
  claim every turn in result { turn.is_held_by(years, values[..anchor + 1], tolerance) }

  var turns = List<Turn>()
  var top = Turn.at(:peak, years[0], values[0]), bottom = Turn.at(:trough, years[0], values[0])
  var heading_for: Kind? = none
  for i, value in values {
    invariant heading_for == Kind.trough or top.is_held_by(years, values[..i], tolerance)
    invariant heading_for == Kind.peak or bottom.is_held_by(years, values[..i], tolerance)

    top.follow(years[i], value)
    bottom.follow(years[i], value)
    if heading_for != Kind.trough and top.value - value > tolerance {
      if heading_for is not none and i > anchor { turns.push(top) }
      heading_for = Kind.trough
      bottom = Turn.at(:trough, years[i], value)
    } else if heading_for != Kind.peak and value - bottom.value > tolerance {
      if heading_for is not none and i > anchor { turns.push(bottom) }
      heading_for = Kind.peak
      top = Turn.at(:peak, years[i], value)
    }
  }

  turns
}

// Each turn, large or small, that it took the hidden years to show in one of an outcome's lines.
pub fn all_of(outcome: Outcome, line: [Int]) -> List<Turn> {
  claim every turn in result {
    turn.is_among(outcome.years) and turn.was_unseen(outcome, line)
  }

  find_unseen(outcome.years, line, outcome.anchor, outcome.axis.tolerance())
}

// The turns to judge one of an outcome's lines by. Real data are often jagged, and nobody could
// foresee each bump, so in such a line it takes a larger swing to count. It takes no more than
// usual for a turn to be plain in the shown years.
pub fn of_line(outcome: Outcome, line: [Int]) -> List<Turn> {
  found = all_of(outcome, line)
  if found.size <= few_turns { return found }
  find_unseen(outcome.years, line, outcome.anchor, 3 * outcome.axis.tolerance())
    .filter(large => found.any(turn => large.includes(turn)))
}
