// Turns one drag of a pointer into guesses.
import ./frame { Frame }
import ./rules/sketch { Series, Year }

// A pointer that's within this percentage of the plot's width from a year is on that year.
const on_the_spot = 0.75

pub type Stroke {
  pub readonly pointer_id: Int,
  pub readonly marks: Map<Year, Int> = Map(),
  series: Series,
  frame: Frame,
  x: F64,
  y: F64,
  crossed: Set<Year> = Set(),
}

pub fn Stroke.begin(series: Series, pointer_id: Int, x: F64, y: F64) -> Stroke {
  var stroke = Stroke { pointer_id, series, frame: Frame(series), x: min(x, 100.0), y }
  stroke.move_to(x, y)
  stroke
}

// The missing year that's nearest the pointer. It's none while the pointer is over the known part.
pub fn Stroke.year(self) -> Year? {
  nearest = @frame.nearest_year(@series.years, @x)
  if nearest > @series.anchor().year { nearest } else { none }
}

pub fn Stroke.move_to(edit self, x: F64, y: F64) {
  @mark_years_crossed(min(x, 100.0), y)
  (@x, @y) = (min(x, 100.0), y)

  // A year that's been crossed stays put. If it followed the pointer until the next year took over,
  // each guess would be half a year ahead of what was drawn.
  year = @year() else return
  if not @crossed.has(year) or (@frame.x(year) - @x).abs() <= on_the_spot {
    @marks[year] = @frame.value_at(y)
  }
}

// A quick hand passes several years between two events.
fn Stroke.mark_years_crossed(edit self, x: F64, y: F64) {
  if x == @x { return }
  for year in @series.missing_years() {
    along = (@frame.x(year) - @x) / (x - @x)
    if 0.0 <= along <= 1.0 {
      @marks[year] = @frame.value_at(@y + along * (y - @y))
      @crossed.add(year)
    }
  }
}
