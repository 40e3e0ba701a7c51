// When did the sketch go from too high to too low, or the other way round?
import ./sketch { Outcome, Reading, Year }

pub type Side = over | under

pub table Side.opposite(self) -> Side {
  :over  => :under
  :under => :over
}

// `year` and `from` are of the first change of sides, and `changes` counts them all.
pub data Crossing { year: Year, from: Side, changes: Size }

// Returns none if the sketch never changes sides.
pub fn find(outcome: Outcome) -> Crossing? {
  readings = outcome.guessed_readings()
  departures = find_departures(readings, outcome.axis.tolerance())
  first = try departures.first()
  Crossing {
    year: meeting_year(readings, first),
    from: side_of(readings[first]),
    changes: departures.size,
  }
}

fn side_of(reading: Reading) -> Side {
  require reading.gap() != 0

  if reading.gap() > 0 { :over } else { :under }
}

// For each change of sides, the position of the last year that was clearly on the old side.
fn find_departures(readings: [Reading], tolerance: Int) -> List<Size> {
  var departures = List<Size>(), last_clear: Size? = none
  for at, reading in readings {
    if reading.gap().abs() <= tolerance { continue }
    if last_clear is some(last) and side_of(readings[last]) != side_of(reading) {
      departures.push(last)
    }

    last_clear = at
  }

  departures
}

// The data's year that's nearest to where the lines first meet after `departure`.
fn meeting_year(readings: [Reading], departure: Size) -> Year {
  side = side_of(readings[departure])
  var at = departure + 1
  while readings[at].gap() != 0 and side_of(readings[at]) == side { at += 1 }

  // Both pieces are straight, so they meet nearer to the end where they're closer together.
  (before, after) = (readings[at - 1], readings[at])
  if before.gap().abs() <= after.gap().abs() { before.year } else { after.year }
}
