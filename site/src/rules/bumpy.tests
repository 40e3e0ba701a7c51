// Jagged series like those that teachers paste, and a way to sketch them.
import ./amounts
import ./plan { Draft }
import ./sketch { Outcome, Point, Series, Sketch, Year }

pub const jobless = Draft {
  title: "Jobless",
  unit: "%",
  last_shown: 2001,
  rows: rows_from(
    1995,
    "5.6 5.4 4.9 4.5 4.2 4 4.7 5.8 6 5.5 5.1 4.6 4.6 5.8 9.3 9.6 8.9 8.1 7.4 6.2 5.3 4.9 4.4 3.9 "
      + "3.7 8.1 5.4 3.6 3.6",
  ),
}

pub const zigzag = Draft {
  title: "Zigzag",
  last_shown: 2003,
  rows: rows_from(2000, "20 30 40 50 60 50 60 50 60 70"),
}

pub const prices = Draft {
  title: "Prices",
  last_shown: 2006,
  rows: rows_from(
    1990,
    "5.4 4.2 3 3 2.6 2.8 3 2.3 1.6 2.2 3.4 2.8 1.6 2.3 2.7 3.4 3.2 2.8 3.8 -0.4 1.6 3.2 2.1 1.5 "
      + "1.6 0.1 1.3 2.1 2.4 1.8 1.2 4.7 8 4.1",
  ),
}

pub fn rows_from(first: Year, values: Str) -> Text {
  words = values.split(' ').list()
  List.filled_by(words.size, i => "{first + i},{words[i]}").join("\n")
}

// The last known value, and then `points` in thousandths.
pub fn corners(series: Series, points: [(Year, F64)]) -> List<Point> {
  [series.anchor()] + points.map(((year, value)) => {
    Point { year, value: (value * F64(amounts.one)).round().to_int() else panic("it's small") }
  })
}

// A sketch that runs in straight lines from the last known value through `points`.
pub fn through(series: Series, points: [(Year, F64)]) -> Outcome {
  path = corners(series, points)
  var sketch = Sketch.blank(series)
  for i in 1..path.size {
    (from, to) = (path[i - 1], path[i])
    sketch.draw(Map.of(series.years.filter(year => from.year < year <= to.year), year => {
      (year, from.value + (to.value - from.value) * (year - from.year) / (to.year - from.year))
    }))
  }

  sketch.reveal()
  sketch.outcome() else panic("the points stop short of the last year")
}
