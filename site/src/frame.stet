// Where things go on a chart. Positions are percentages of the plot from its top left corner, so a
// chart fits any screen without being measured.
import ./rules/axis { Axis }
import ./rules/sketch { Point, Series, Year }

// Labels that are this far apart don't touch on a phone.
const label_spacing = 14.0

// `anchor` is the last known point.
pub data Frame { first_year: Year, last_year: Year, anchor: Point, axis: Axis }

pub fn Frame.new(series: Series) -> Frame {
  years = series.years
  Frame {
    first_year: years[0],
    last_year: years[years.size - 1],
    anchor: series.anchor(),
    axis: series.axis(),
  }
}

pub fn Frame.x(self, year: Year) -> F64 {
  100.0 * F64(year - @first_year) / F64(@last_year - @first_year)
}

pub fn Frame.y(self, value: Int) -> F64 { 100.0 * F64(@axis.high - value) / F64(@axis.height()) }

// Where the hidden part begins.
pub fn Frame.hidden_from(self) -> F64 { @x(@anchor.year) }

pub fn Frame.nearest_year(self, years: [Year], x: F64) -> Year {
  var nearest = years[0]
  for year in years {
    if (@x(year) - x).abs() < (@x(nearest) - x).abs() { nearest = year }
  }

  nearest
}

// How far apart the two closest years are.
pub fn Frame.least_gap(self, years: [Year]) -> F64 {
  var least = 100.0
  for i in 1..years.size { least = min(least, @x(years[i]) - @x(years[i - 1])) }

  least
}

// The round value that's nearest `y`, which may be outside the plot. steps.stet says what's drawn.
pub fn Frame.round_value_at(self, y: F64) -> Int {
  exact = F64(@axis.high) - y / 100.0 * F64(@axis.height())
  @axis.snap(exact.round().to_int_clamped(@axis.low, @axis.high))
}

// The `points` of an SVG polyline.
pub fn Frame.trace(self, points: [Point]) -> Text {
  points.map(it => "{@x(it.year).to_fixed(2)},{@y(it.value).to_fixed(2)}").join(" ")
}

// The ends and the anchor are labeled, and then as many of the data's other years as fit.
pub fn Frame.years_to_label(self, series: Series) -> List<Year> {
  var labeled = List<Year>()
  for year in [@anchor.year, @last_year] + series.years {
    if labeled.all(other => (@x(other) - @x(year)).abs() >= label_spacing) { labeled.push(year) }
  }

  labeled.sorted()
}
