// Drawing with the arrow keys, like walking a pen across the chart.
import ./rules/sketch { Point, Series, Sketch, Year }

// Returns where `key` takes the pen from the missing year `year`, or none for any other key. The
// pen carries its height into a year that has no guess, and leaves other guesses as they are.
pub fn move_pen(sketch: Sketch, year: Year, key: Str, is_fine: Bool) -> Point? {
  years = sketch.series.missing_years()
  from = years.find(year) else panic("the pen is on a missing year")
  (to, direction) = match key {
    "ArrowUp" => (Int(from), 1)
    "ArrowDown" => (Int(from), -1)
    "ArrowLeft" => (max(0, from - 1), 0)
    "ArrowRight" if sketch.guesses[from] is none => (Int(from), 0)
    "ArrowRight" => (min(from + 1, years.size - 1), 0)
    else => return none
  }

  height = sketch.guesses[to] else sketch.guesses[from] else sketch.series.anchor().value
  value = if direction == 0 { height } else { nudged(sketch.series, height, direction, is_fine) }
  Point { year: years[to], value }
}

// The last known value may lie between the axis's steps, and the pen has to be able to get back to
// it. A small step stops there on its way, and a large one lands there in place of the nearest
// step.
fn nudged(series: Series, height: Int, direction: Int, is_fine: Bool) -> Int {
  (axis, level) = (series.axis(), series.anchor().value)
  grain = axis.grain()
  if is_fine {
    from = if direction > 0 { height.floor_div(grain) } else { height.ceil_div(grain) }
    next = axis.snap((from + direction) * grain)
    return if min(height, next) < level < max(height, next) { level } else { next }
  }

  next = axis.snap(height + direction * max(axis.step / 5, grain))
  if next == axis.snap(level) and (level - height) * direction > 0 { level } else { next }
}
