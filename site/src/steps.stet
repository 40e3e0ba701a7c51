// The values that a guess can be drawn at, by a pointer or by the keys. They're the axis's round
// values, and the last known value. That one may lie between two round ones, and it's a step of its
// own so that a line can be drawn exactly level from it.
import ./frame { Frame }

// The step that's nearest a pointer at `y`, which may be outside the plot. The last known value is
// found both at its own height and at `level_y`, where the hand takes it to be.
pub fn nearest(frame: Frame, y: F64, level_y: F64) -> Int {
  (level, round) = (frame.anchor.value, frame.round_value_at(y))
  off_level = min((y - frame.y(level)).abs(), (y - level_y).abs())
  if off_level <= (y - frame.y(round)).abs() { level } else { round }
}

// The very next step from `value`. `direction` is 1 for up, and -1 for down.
pub fn next(frame: Frame, value: Int, direction: Int) -> Int {
  (level, grain) = (frame.anchor.value, frame.axis.grain())
  grains = if direction > 0 { value.floor_div(grain) } else { value.ceil_div(grain) }
  round = frame.axis.snap((grains + direction) * grain)
  if min(value, round) < level < max(value, round) { level } else { round }
}

// The step that's a fifth of a gridline's gap from `value`. On the way toward the last known value,
// that's taken in place of the round value beside it, so a leap can be taken back.
pub fn leap(frame: Frame, value: Int, direction: Int) -> Int {
  (level, axis) = (frame.anchor.value, frame.axis)
  round = axis.snap(value + direction * max(axis.step / 5, axis.grain()))
  is_toward_level = (level - value) * direction > 0
  if is_toward_level and round == axis.snap(level) { level } else { round }
}
