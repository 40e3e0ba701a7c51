// Finds where a line changes direction, and overlooks its wobbles.
import ./sketch { Outcome, Year }

// A line with more turns than this is jagged.
pub const few_turns = 3

pub type Kind = peak | trough

// `first` and `last` differ if the line had its extreme value in more than one year.
pub data Turn { kind: Kind, value: Int, first: Year, last: Year }

pub fn Turn.is_among(self, years: [Year]) -> Bool { years.has(@first) and years.has(@last) }

// It took the hidden years to show this turn: after it, no shown value of `line` is more than the
// tolerance away.
pub spec fn Turn.was_unseen(self, outcome: Outcome, line: [Int]) -> Bool {
  every i in 0..=outcome.anchor {
    outcome.years[i] <= @first or (line[i] - @value).abs() <= outcome.axis.tolerance()
  }
}

// How many years this comes after `other`. It's negative if this is earlier, and 0 if they overlap.
pub fn Turn.years_after(self, other: Turn) -> Int {
  if @first > other.last { @first - other.last } else { min(0, @last - other.first) }
}

fn Turn.at(kind: Kind, year: Year, value: Int) -> Turn {
  Turn { kind, value, first: year, last: year }
}

// Moves a possible turn on to this year, if the line is at least as extreme here.
fn Turn.follow(edit self, year: Year, value: Int) {
  is_further = if @kind == :peak { value > @value } else { value < @value }
  if is_further { self = Turn.at(@kind, year, value) } else if value == @value { @last = year }
}

// A turn counts if the line moves by more than `tolerance` on its way there, and again on its way
// back.
fn find(years: [Year], values: [Int], tolerance: Int) -> List<Turn> {
  require values.size == years.size and years.size > 0
  claim every turn in result { turn.is_among(years) }

  var turns = List<Turn>()
  var top = Turn.at(:peak, years[0], values[0]), bottom = Turn.at(:trough, years[0], values[0])
  var heading_for: Kind? = none
  for i, value in values {
    top.follow(years[i], value)
    bottom.follow(years[i], value)
    if heading_for != Kind.trough and top.value - value > tolerance {
      if heading_for is not none { turns.push(top) }
      heading_for = Kind.trough
      bottom = Turn.at(:trough, years[i], value)
    } else if heading_for != Kind.peak and value - bottom.value > tolerance {
      if heading_for is not none { turns.push(bottom) }
      heading_for = Kind.peak
      top = Turn.at(:peak, years[i], value)
    }
  }

  turns
}

// Leaves out the turns that anyone could see in the values up to `anchor`. A turn at the anchor, or
// just before it, stays if it took the hidden years to show that it was one.
fn find_unseen(years: [Year], values: [Int], anchor: Size, tolerance: Int) -> List<Turn> {
  require values.size == years.size and anchor < years.size
  claim every turn in result { turn.is_among(years) }

  seen = find(years[..anchor + 1], values[..anchor + 1], tolerance)
  find(years, values, tolerance)[seen.size..]
}

// The turns to judge one of an outcome's lines by. Real data are often jagged, and nobody could
// foresee each bump, so in such a line it takes a larger swing to count.
pub fn of_line(outcome: Outcome, line: [Int]) -> List<Turn> {
  tolerance = outcome.axis.tolerance()
  found = find_unseen(outcome.years, line, outcome.anchor, tolerance)
  if found.size <= few_turns { return found }
  find_unseen(outcome.years, line, outcome.anchor, 3 * tolerance)
}
