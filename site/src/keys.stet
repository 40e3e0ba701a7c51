// Drawing with the arrow keys, like walking a pen across the chart.
import ./frame { Frame }
import ./rules/sketch { Point, Sketch, Year }
import ./steps

// Returns where `key` takes the pen from the missing year `year`, or none for any other key. The
// pen carries its height into a year that has no guess, and leaves other guesses as they are.
pub fn move_pen(sketch: Sketch, year: Year, key: Str, is_fine: Bool) -> Point? {
  years = sketch.series.missing_years()
  from = years.find(year) else panic("the pen is on a missing year")
  (to, direction) = match key {
    "ArrowUp" => (Int(from), 1)
    "ArrowDown" => (Int(from), -1)
    "ArrowLeft" => (max(0, from - 1), 0)
    "ArrowRight" if sketch.guesses[from] is none => (Int(from), 0)
    "ArrowRight" => (min(from + 1, years.size - 1), 0)
    else => return none
  }

  height = sketch.guesses[to] else sketch.guesses[from] else sketch.series.anchor().value
  value = if direction == 0 {
    height
  } else if is_fine {
    steps.next(Frame(sketch.series), height, direction)
  } else {
    steps.leap(Frame(sketch.series), height, direction)
  }

  Point { year: years[to], value }
}
