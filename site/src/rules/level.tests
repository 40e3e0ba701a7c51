import ./bumpy { through }
import ./plan { Draft }
import ./samples { outcome, rows_from }

test "the averages leave out the years that were shown" {
  expect compare(outcome([60, 70, 80], [70, 95, 90])) == Level {
    verdict: :high,
    real_average: 70_000,
    drawn_average: 85_000,
    widest: Reading { year: 2003, real: 70_000, drawn: 95_000 },
  }
}

test "a gap within the tolerance is close" {
  expect compare(outcome([60, 70], [65, 75])).verdict == :close
  expect compare(outcome([60, 70], [55, 65])).verdict == :close
  expect compare(outcome([60, 70], [55, 64])).verdict == :low
}

test "errors that cancel out aren't called close" {
  level = compare(outcome([60, 70], [30, 100]))
  expect level.verdict == :mixed and level.widest.year == 2002
}

test "an average is rounded to the nearest, and isn't cut short" {
  series = Draft { rows: rows_from(2000, "0.3 0.32 0.34 0.345 0.346 0.346") }.series()
  expect compare(through(series, [(2005, 0.34)])).real_average == 346
}
