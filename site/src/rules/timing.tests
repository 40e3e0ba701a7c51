import ./bumpy { jobless, prices, through, zigzag }
import ./samples { Figure, outcome, outcome_after }

fn peak(year: Year, value: Int) -> Turn {
  Turn { kind: :peak, value: value * 1000, first: year, last: year }
}

test "a peak can be drawn on time, late, early or not at all" {
  real = [60, 70, 60, 50]
  expect compare(outcome(real, [70, 90, 20, 10])) == [:on_time(peak(2003, 70), peak(2003, 90))]
  expect compare(outcome(real, [60, 70, 80, 50])) == [:late(peak(2003, 70), peak(2004, 80))]
  expect compare(outcome(real, [40, 30, 20, 10])) == [:early(peak(2003, 70), peak(2001, 50))]
  expect compare(outcome(real, [60, 70, 70, 66])) == [:missed(peak(2003, 70))]
}

test "a turn in the last known year can be missed" {
  expect compare(outcome([40, 30], [60, 70])) == [:missed(peak(2001, 50))]
}

test "a turn that never came is imagined, and a shaky hand isn't" {
  real = [60, 70, 80]
  expect compare(outcome(real, [60, 70, 64])) == [:imagined(peak(2003, 70))]
  expect compare(outcome(real, [60, 70, 65])).is_empty()
}

test "one drawn peak answers only for the nearer of two" {
  findings = compare(outcome([70, 40, 60, 80, 50], [55, 60, 70, 80, 50]))
  expect findings is [:missed(_), :missed(_), _]
  expect findings[2] == :on_time(peak(2005, 80), peak(2005, 80))
}

test "with ten hidden years, a year out is on time and two are late" {
  real = [60, 70, 60, 50, 40, 30, 30, 30, 30, 30]
  expect compare(outcome(real, [60, 70, 80, 50, 40, 30, 30, 30, 30, 30])) is [:on_time(_, _)]
  expect compare(outcome(real, [60, 70, 80, 90, 40, 30, 30, 30, 30, 30])) is [:late(_, _)]
}

test "in jagged data, only the large swings count" {
  findings = compare(outcome([60, 52, 70, 62, 90, 60, 68, 40], [50, 50, 50, 50, 50, 50, 50, 50]))
  expect findings == [:missed(peak(2006, 90))]
}

test "jagged data don't hide the turn in a smooth sketch" {
  findings = compare(outcome([60, 52, 70, 62, 80, 72, 90], [55, 60, 65, 70, 67, 64, 60]))
  expect findings == [:imagined(peak(2005, 70))]
}

fn when(turn: Turn) -> Text {
  if turn.first == turn.last { "{turn.first}" } else { "{turn.first}-{turn.last}" }
}

fn summary(sketched: Outcome) -> List<Text> {
  compare(sketched).map(finding => match finding {
    :on_time(real, drawn) => "{when(real)} on time in {when(drawn)}"
    :late(real, drawn) => "{when(real)} late in {when(drawn)}"
    :early(real, drawn) => "{when(real)} early in {when(drawn)}"
    :missed(real) => "{when(real)} missed"
    :imagined(drawn) => "{when(drawn)} imagined"
  })
}

test "the low points of 1998 and 2002 were shown, so they can't be missed" {
  sketched = through(prices.series(), [(2008, 3.8), (2009, -0.4), (2022, 8.0), (2023, 4.1)])
  expect summary(sketched) == [
    "2008 on time in 2008",
    "2009 on time in 2009",
    "2011 missed",
    "2015 missed",
    "2022 on time in 2022",
  ]
}

test "a shown turn counts in neither line, unless it took the hidden years to show" {
  (jagged, flat) = ([30, 20, 26, 19, 25, 18], [55; 6])
  expect summary(outcome_after([30, 60, 54], jagged, flat)).is_empty()
  expect summary(outcome_after([30, 60, 54], flat, jagged)).is_empty()
  expect summary(outcome_after([30, 60, 55], jagged, flat)) == ["2001 missed"]
  expect summary(outcome_after([30, 60, 55], flat, jagged)) == ["2001 imagined"]
}

test "of two peaks at one height, only the hidden one is named" {
  (known, real) = ([30, 60, 50], [52, 55, 60, 20, 26, 19, 25, 18])
  expect summary(outcome_after(known, real, [50; 8])) == ["2005 missed"]
}

test "a small turn that both lines make is on time" {
  exact = through(jobless.series(), [(2003, 6.0), (2006, 4.6), (2010, 9.6), (2023, 3.6)])
  near = through(jobless.series(), [(2004, 6.4), (2007, 4.3), (2010, 9.6), (2023, 3.6)])
  large: List<Text> = ["2010 on time in 2010", "2019 missed", "2020 missed"]
  expect summary(exact) == large + ["2003 on time in 2003", "2006-2007 on time in 2006"]
  expect summary(near) == large + ["2003 on time in 2004", "2006-2007 on time in 2007"]

  drawn: List<(Year, Figure)> = [
    (2004, 60.0), (2005, 50.0), (2006, 54.0), (2007, 60.0), (2008, 64.0), (2009, 70.0),
  ]
  expect summary(through(zigzag.series(), drawn))
    == ["2004 on time in 2004", "2005 on time in 2005"]
}

test "a small bump needn't be drawn, and doesn't excuse a peak that's far above it" {
  expect summary(through(jobless.series(), [(2014, 9.6), (2023, 3.6)]))
    == ["2010 late in 2014", "2019 missed", "2020 missed"]

  drawn: List<(Year, Figure)> = [(2005, 70.0), (2006, 84.0), (2007, 70.0), (2009, 50.0)]
  expect summary(through(zigzag.series(), drawn)) == ["2006 imagined"]
}

// Ten hidden years, so a year out is on time. Its only large turn is the peak of 2010.
const ripples = [60, 52, 62, 54, 64, 56, 70, 80, 90, 70]

test "the same turn may be out by the tolerance and the leeway, and no more" {
  expect summary(outcome(ripples, [55, 60, 62, 65, 68, 69, 63, 80, 90, 70]))
    .has("2006 on time in 2007")
  expect summary(outcome(ripples, [55, 60, 62, 65, 68, 70, 63, 80, 90, 70])).has("2007 imagined")
  expect summary(outcome(ripples, [55, 60, 62, 65, 66, 68, 69, 63, 90, 70])).has("2008 imagined")
}

test "a turn gives up its nearest match if that excuses another" {
  expect summary(outcome(ripples, [55, 56, 57, 64, 55, 65, 59, 50, 40, 30]))
    == ["2010 missed", "2004 on time in 2005", "2005 on time in 2006", "2006 on time in 2007"]
}

test "a large real turn isn't missed by a jagged sketch that makes it small" {
  expect summary(outcome(ripples, [40, 46, 40, 46, 50, 60, 70, 80, 90, 84]))
    .has("2010 on time in 2010")
}

test "twin peaks answer for two drawn ones" {
  real = [60, 80, 72, 80, 60, 50, 40, 47, 38, 30]
  expect summary(outcome(real, [80, 72, 79, 70, 60, 50, 45, 40, 35, 30]))
    == ["2005 on time in 2004", "2003 on time in 2002", "2004 on time in 2003"]
}

test "a pair that's on time moves to its other twin, though it couldn't give way to another turn" {
  real = [
    51, 56, 46, 40, 40, 34, 34, 45, 34, 62, 62, 40, 51, 51, 40, 46, 46, 56, 51, 40, 34, 34, 45, 56,
    46, 51, 40, 34, 56, 56, 45, 51,
  ]
  drawn = [
    51, 51, 34, 34, 62, 46, 40, 40, 40, 62, 62, 62, 62, 56, 56, 56, 56, 56, 51, 51, 51, 51, 62, 62,
    51, 46, 46, 40, 34, 40, 56, 51,
  ]
  found = summary(outcome_after([45, 51, 46, 40, 56], real, drawn))
  expect found.has("2013 on time in 2011-2013") and found.has("2016-2019 missed")
  expect found.has("2010-2011 on time in 2007-2008")
}

test "of two peaks drawn beside one real peak, one is still imagined" {
  real = [60, 52, 62, 54, 60, 70, 90, 70, 60, 50]
  expect summary(outcome(real, [55, 60, 65, 70, 80, 90, 80, 89, 60, 50]))
    == ["2008 on time in 2007", "2008 imagined", "2009 imagined"]
}

test "a peak that's drawn midway between two answers for the earlier" {
  expect summary(outcome([70, 40, 80, 50], [60, 70, 60, 50]))
    == ["2002 late in 2003", "2003 missed", "2004 missed"]
}

test "a peak between a shown twin and a hidden one is timed by the hidden one" {
  (known, real) = ([30, 60, 50], [52, 55, 60, 20, 26, 19, 25, 18])
  expect summary(outcome_after(known, real, [80, 60, 50, 40, 30, 30, 30, 30]))
    .has("2005 early in 2003")
}

test "a peak between hidden twins stays on time when one of them answers for another" {
  real = [60, 80, 72, 74, 76, 78, 80, 60, 40, 47, 30]
  expect summary(outcome(real, [60, 70, 80, 95, 85, 60, 79, 50, 40, 35, 30]))
    == ["2003 on time in 2005", "2007 imagined", "2008 on time in 2008"]
}

test "a peak that's drawn ten years early is early, though a shown peak had the same height" {
  real = [58, 51, 57, 50, 57, 51, 58, 52, 58, 52, 60, 20]
  drawn = [80, 75, 70, 65, 60, 55, 50, 45, 40, 35, 30, 20]
  for shown_peak in [59, 60] {
    expect summary(outcome_after([20, shown_peak, 50], real, drawn)).has("2013 early in 2003")
  }
}

test "a flat top's last year is timed against the whole of a real one" {
  (known, real) = ([10, 20, 30], [40, 60, 60, 60, 60, 40, 20])
  expect summary(outcome_after(known, real, real)) == ["2004-2007 on time in 2004-2007"]
  expect summary(outcome_after(known, real, [40, 50, 60, 50, 40, 30, 20]))
    == ["2004-2007 on time in 2005"]
  expect summary(outcome_after(known, real, [40, 60, 60, 60, 60, 60, 20]))
    == ["2004-2007 late in 2004-2008"]
}

test "a level line is late on a jagged series too, and answers for the first peak under it" {
  expect summary(through(jobless.series(), [(2022, 4.7), (2023, 3.6)]))
    == ["2010 late in 2001-2022", "2019 missed", "2020 missed"]
}

test "a level line that's drawn by a shaky hand is still timed by its last year" {
  expect summary(outcome([60, 70, 60, 50, 40, 30], [60, 59, 58, 59, 60, 30]))
    == ["2003 late in 2002-2006"]
}
