// When did the sketch go from too high to too low, or the other way round?
import ./crossing_spec { count_changes, ends_change, is_first_meeting, lead, starts_first_change }
import ./sketch { Outcome, Reading, Year }

pub type Side = over | under

pub table Side.opposite(self) -> Side {
  :over  => :under
  :under => :over
}

// `year` and `from` are of the first change of sides, and `changes` counts them all.
pub data Crossing { year: Year, from: Side, changes: Size }

// Returns none if the sketch never changes sides.
pub fn find(outcome: Outcome) -> Crossing? {
  claim (result is not none) == crossing_spec.is_clearly_on_both_sides(outcome)
  claim if result is some(told) { outcome.years.has(told.year) }
  claim if result is some(told) { crossing_spec.is_true(told, outcome) }
  claim if result is some(told) { crossing_spec.really_happened(told, outcome) }

  readings = outcome.guessed_readings()
  departures = find_departures(readings, outcome.axis.tolerance())
  first = try departures.first()
  Crossing {
    year: meeting_year(readings, first),
    from: side_of(readings[first]),
    changes: departures.size,
  }
}

fn side_of(reading: Reading) -> Side {
  require reading.gap() != 0

  if reading.gap() > 0 { :over } else { :under }
}

// For each change of sides, the position of the last year that was clearly on the old side.
fn find_departures(readings: [Reading], tolerance: Int) -> List<Size> {
  require tolerance >= 0
  claim result.size == count_changes(readings, tolerance, readings.size)
  claim if result.first() is some(first) { starts_first_change(readings, tolerance, first) }
  claim if result.is_empty() {
    (every it in readings { it.gap() <= tolerance })
      or every it in readings { it.gap() >= -tolerance }
  }

  var departures = List<Size>(), last_clear: Size? = none
  for at, reading in readings {
    invariant departures.size == count_changes(readings, tolerance, at)
    invariant if last_clear is some(last) { last < at and readings[last].gap().abs() > tolerance }
    invariant every i in 0..at {
      readings[i].gap().abs() <= tolerance or (last_clear is some(last) and i <= last)
    }

    invariant if departures.first() is some(first) {
      starts_first_change(readings, tolerance, first)
    }

    invariant if departures.is_empty() {
      every i in 0..at { not ends_change(readings, tolerance, i) }
    }

    invariant if departures.is_empty() and last_clear is some(last) {
      every i in 0..at { lead(readings[i], side_of(readings[last])) >= -tolerance }
    }

    if reading.gap().abs() <= tolerance { continue }
    if last_clear is some(last) and side_of(readings[last]) != side_of(reading) {
      departures.push(last)
    }

    last_clear = at
  }

  departures
}

// The data's year that's nearest to where the lines first meet after `departure`.
fn meeting_year(readings: [Reading], departure: Size) -> Year {
  proved require every later in 0..readings.size {
    every earlier in 0..later { readings[earlier].year < readings[later].year }
  }

  claim is_first_meeting(result, readings, side_of(readings[departure]), departure)
  claim any it in readings { it.year == result }
  claim result >= readings[departure].year
  claim every at in departure..readings.size {
    if lead(readings[at], side_of(readings[departure])) <= 0 { result <= readings[at].year }
  }

  side = side_of(readings[departure])
  var at = departure + 1
  while readings[at].gap() != 0 and side_of(readings[at]) == side { at += 1 }

  // Both pieces are straight, so they meet nearer to the end where they're closer together.
  (before, after) = (readings[at - 1], readings[at])
  if before.gap().abs() <= after.gap().abs() { before.year } else { after.year }
}
