// Drawing with the arrow keys, like walking a pen across the chart.
import ./rules/sketch { Point, Sketch, Year }

// Returns where `key` takes the pen from the missing year `year`, or none for any other key. The
// pen carries its height into a year that has no guess, and leaves other guesses as they are.
pub fn move_pen(sketch: Sketch, year: Year, key: Str, is_fine: Bool) -> Point? {
  years = sketch.series.missing_years()
  from = years.find(year) else panic("the pen is on a missing year")
  axis = sketch.series.axis()
  nudge = if is_fine { axis.grain() } else { max(axis.step / 5, axis.grain()) }
  (to, change) = match key {
    "ArrowUp" => (Int(from), nudge)
    "ArrowDown" => (Int(from), -nudge)
    "ArrowLeft" => (max(0, from - 1), 0)
    "ArrowRight" if sketch.guesses[from] is none => (Int(from), 0)
    "ArrowRight" => (min(from + 1, years.size - 1), 0)
    else => return none
  }

  height = sketch.guesses[to] else sketch.guesses[from] else sketch.series.anchor().value
  Point { year: years[to], value: axis.snap(height + change) }
}
