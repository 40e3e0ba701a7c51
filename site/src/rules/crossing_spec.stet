// What it means for a sketch to cross the real line. `hidden` has the years that were guessed.
import ./crossing { Crossing, Side }
import ./sketch { Outcome, Reading }

// How far the sketch is on that side of the real line. It's negative on the other side.
pub spec fn lead(reading: Reading, side: Side) -> Int {
  if side == :over { reading.drawn - reading.real } else { reading.real - reading.drawn }
}

// The sketch is clearly on `side` at `earlier`, and clearly on the other side at `later`.
pub spec fn leaves(
  hidden: [Reading],
  tolerance: Int,
  side: Side,
  earlier: Int,
  later: Int,
) -> Bool {
  0 <= earlier < later < hidden.size
    and lead(hidden[earlier], side) > tolerance
    and lead(hidden[later], side) < -tolerance
}

pub spec fn is_clearly_on_both_sides(outcome: Outcome) -> Bool {
  (hidden, tolerance) = (outcome.guessed_readings(), outcome.axis.tolerance())
  (any it in hidden { lead(it, :over) > tolerance })
    and any it in hidden { lead(it, :under) > tolerance }
}

// The sketch was on the two sides in the order that's told, and the year isn't outside that span.
pub spec fn really_happened(told: Crossing, outcome: Outcome) -> Bool {
  hidden = outcome.guessed_readings()
  any later in 0..hidden.size {
    any earlier in 0..later {
      leaves(hidden, outcome.axis.tolerance(), told.from, earlier, later)
        and hidden[earlier].year <= told.year <= hidden[later].year
    }
  }
}

// One change of sides, with no clear year in between.
pub spec fn is_change(hidden: [Reading], tolerance: Int, earlier: Int, later: Int) -> Bool {
  (leaves(hidden, tolerance, :over, earlier, later)
      or leaves(hidden, tolerance, :under, earlier, later))
    and every at in earlier + 1..later { lead(hidden[at], :over).abs() <= tolerance }
}

pub spec fn ends_change(hidden: [Reading], tolerance: Int, later: Int) -> Bool {
  any earlier in 0..later { is_change(hidden, tolerance, earlier, later) }
}

pub spec fn count_changes(hidden: [Reading], tolerance: Int, until: Int) -> Int {
  range_list(0, until).count(later => ends_change(hidden, tolerance, later))
}

pub spec fn starts_first_change(hidden: [Reading], tolerance: Int, earlier: Int) -> Bool {
  any later in 0..hidden.size {
    is_change(hidden, tolerance, earlier, later)
      and every at in 0..later { not ends_change(hidden, tolerance, at) }
  }
}

// Straight pieces from `before` to `after` meet at `meeting / scale`. No year of the data is nearer
// to that than `year`, and none that's as near is earlier.
pub spec fn is_nearest(year: Int, before: Reading, after: Reading, hidden: [Reading]) -> Bool {
  (near, far) = (lead(before, :over).abs(), lead(after, :over).abs())
  (meeting, scale) = (before.year * far + after.year * near, near + far)
  every other in hidden {
    (miss, other_miss) = ((year * scale - meeting).abs(), (other.year * scale - meeting).abs())
    miss < other_miss or (miss == other_miss and year <= other.year)
  }
}

// `year` is the nearest to where the lines first meet after the sketch is on `side` at `earlier`.
pub spec fn is_first_meeting(year: Int, hidden: [Reading], side: Side, earlier: Int) -> Bool {
  any met in earlier + 1..hidden.size {
    (every at in earlier..met { lead(hidden[at], side) > 0 })
      and lead(hidden[met], side) <= 0
      and is_nearest(year, hidden[met - 1], hidden[met], hidden)
  }
}

pub spec fn is_true(told: Crossing, outcome: Outcome) -> Bool {
  (hidden, tolerance) = (outcome.guessed_readings(), outcome.axis.tolerance())
  told.changes == count_changes(hidden, tolerance, hidden.size) and any earlier in 0..hidden.size {
    starts_first_change(hidden, tolerance, earlier)
      and is_first_meeting(told.year, hidden, told.from, earlier)
  }
}
