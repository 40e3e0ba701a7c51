// Jagged series like those that teachers paste, and a way to sketch them.
import ./plan { Draft }
import ./samples { Figure, outcome_of, rows_from }
import ./sketch { Outcome, Point, Series, Year }

pub const jobless = Draft {
  title: "Jobless",
  unit: "%",
  last_shown: 2001,
  rows: rows_from(
    1995,
    "5.6 5.4 4.9 4.5 4.2 4 4.7 5.8 6 5.5 5.1 4.6 4.6 5.8 9.3 9.6 8.9 8.1 7.4 6.2 5.3 4.9 4.4 3.9 "
      + "3.7 8.1 5.4 3.6 3.6",
  ),
}

pub const zigzag = Draft {
  title: "Zigzag",
  last_shown: 2003,
  rows: rows_from(2000, "20 30 40 50 60 50 60 50 60 70"),
}

pub const prices = Draft {
  title: "Prices",
  last_shown: 2006,
  rows: rows_from(
    1990,
    "5.4 4.2 3 3 2.6 2.8 3 2.3 1.6 2.2 3.4 2.8 1.6 2.3 2.7 3.4 3.2 2.8 3.8 -0.4 1.6 3.2 2.1 1.5 "
      + "1.6 0.1 1.3 2.1 2.4 1.8 1.2 4.7 8 4.1",
  ),
}

// The last known point, and then `points`.
pub fn corners(series: Series, points: [(Year, Figure)]) -> List<Point> {
  [series.anchor()] + points.map(((year, value)) => Point { year, value: value.units })
}

// A sketch that runs in straight lines from the last known value through `points`.
pub fn through(series: Series, points: [(Year, Figure)]) -> Outcome {
  path = corners(series, points)
  outcome_of(series, series.missing_years().map(year => {
    next = path.find_where(it => year <= it.year) else panic("the points stop short of {year}")
    (from, to) = (path[next - 1], path[next])
    Figure.units(from.value + (to.value - from.value) * (year - from.year) / (to.year - from.year))
  }))
}
