import random { Rng }
import ./gestures
import ./rules/samples { unrounded, yearly }

// The years 2000 to 2004 are at x = 0, 25, 50, 75 and 100. The axis has 70 at y = 0, and 0 at 100.
fn guesses(path: [(F64, F64)]) -> List<Int?> {
  var stroke = Stroke.begin(yearly([10, 30], [60, 40, 20]), 1, path[0].0, path[0].1)
  for (x, y) in path[1..] { stroke.move_to(x, y) }

  [2001, 2002, 2003, 2004].map(year => stroke.marks().get(Year(year)))
}

test "one quick sweep gives each missing year the height at which it was crossed" {
  expect guesses([(0.0, 100.0), (100.0, 0.0)]) == [none, 35_000, 52_500, 70_000]
  expect guesses([(100.0, 0.0), (0.0, 100.0)]) == [none, 35_000, 52_500, 70_000]
}

test "a tap guesses only the nearest year, if that's a missing one" {
  expect guesses([(70.0, 50.0)]) == [none, none, 35_000, none]
  expect guesses([(30.0, 50.0)]) == [none, none, none, none]
}

test "a year stays put once the pointer has moved on, and follows one that's still on it" {
  expect guesses([(40.0, 50.0), (51.0, 50.0), (60.0, 0.0)])[1] == 35_000
  expect guesses([(49.8, 50.0), (50.2, 50.0), (50.3, 0.0)])[1] == 70_000
}

test "a pointer that's over or under the plot draws along its edge" {
  expect guesses([(75.0, 300.0), (100.0, -80.0)]) == [none, none, 0, 70_000]
  expect guesses([(75.0, 300.0), (140.0, -80.0)]) == [none, none, 0, 0]
}

test "a year keeps the height at which a stroke began, though it's lifted before the next" {
  expect guesses([(50.5, 50.0), (55.0, 60.0), (60.0, 70.0)]) == [none, 35_000, none, none]
  expect guesses([(70.0, 50.0), (67.0, 60.0), (64.0, 70.0)]) == [none, none, 35_000, none]
}

test "a year that's set straight up or down stays there when the stroke goes on" {
  expect guesses([(52.0, 50.0), (52.2, 25.0), (52.1, 0.0), (60.0, 10.0), (75.0, 50.0)])
    == [none, 70_000, 35_000, none]
  expect guesses([(30.0, 50.0), (50.2, 50.0), (50.3, 0.0), (60.0, 10.0), (75.0, 50.0)])
    == [none, 70_000, 35_000, none]
}

test "a stroke that comes back short of its first year, from another, doesn't set it on the way" {
  expect guesses([
    (54.0, 50.0), (80.0, 100.0), (45.0, 100.0), (80.0, 100.0), (54.0, 0.0), (60.0, 0.0),
  ]) == [none, 0, 13_500, none]
}

test "a hand that leans as it moves up or down still sets its year" {
  expect guesses([(51.0, 50.0), (52.0, 35.0), (53.0, 20.0)]) == [none, 56_000, none, none]
}

// Every year but the first two is hidden.
fn some_series(edit rng: Rng) -> Series {
  size = [4, 8, 15, 25, 60, 250][rng.below(6)]
  yearly([10, 30], List.filled_by(size - 2, i => if i == 0 { 60 } else { 40 }))
}

fn draw_slowly(series: Series, corners: [(F64, F64)], stride: F64) -> Map<Year, Int> {
  var stroke = Stroke.begin(series, 1, corners[0].0, corners[0].1)
  for (x, y) in gestures.moves_along(corners, stride) { stroke.move_to(x, y) }

  stroke.marks()
}

// It begins anywhere near a hidden year, and each leg ends a little past another. The last may stop
// short instead. No leg is so steep as to be straight up or down.
fn some_corners(edit rng: Rng, series: Series) -> List<(F64, F64)> {
  (frame, years) = (Frame(series), series.missing_years())
  (gap, legs) = (frame.x(series.years[1]), 1 + rng.below(4))
  var at = rng.below(years.size)
  var x = frame.x(years[at]) + (rng.float() - 0.5) * gap, y = 100.0 * rng.float()
  var corners: List<(F64, F64)> = [(x, y)]
  for leg in 1..=legs {
    to = (at + 1 + rng.below(min(years.size - 1, 6))) % years.size
    past = gap * if leg == legs { rng.float() - 0.5 } else { 0.4 * rng.float() }
    to_x = frame.x(years[to]) + if to > at { past } else { -past }
    climb = (2.0 * rng.float() - 1.0) * (to_x - x) * max(15.0, 75.0 / gap)
    (at, x, y) = (to, to_x, (y + climb).clamp(0.0, 100.0))
    corners.push((x, y))
  }

  corners
}

// It's within a pixel, or three if it's been taken as level with the last known value.
fn is_drawn_at(height: F64, guess: Int, series: Series) -> Bool {
  (Frame(series).y(guess) - height).abs() < if guess == series.anchor().value { 0.9 } else { 0.2 }
}

// The heights that a year may be given, worked out from the whole stroke's corners.
fn fair_heights(corners: [(F64, F64)], year_x: F64, gap: F64) -> List<F64> {
  (first, last) = (corners[0], corners[corners.size - 1])
  var heights = List<F64>()
  if (first.0 - year_x).abs() < gap / 2.0 { heights = [first.1] }
  for i in 1..corners.size {
    ((x, y), (to_x, to_y)) = (corners[i - 1], corners[i])
    if x != to_x and min(x, to_x) <= year_x <= max(x, to_x) {
      heights = [y + (to_y - y) * (year_x - x) / (to_x - x)]
    }
  }

  if (last.0 - year_x).abs() < gap / 2.0 { heights.push(last.1) }
  heights
}

test "a guess is the height at which the stroke last passed its year, or began or ended beside it" (
  seed: u64,
) {
  var rng = random.new(seed)
  series = some_series(edit rng)
  (frame, corners) = (Frame(series), some_corners(edit rng, series))
  marks = draw_slowly(series, corners, [0.4, 1.5, 200.0][rng.below(3)])
  for year in series.missing_years() {
    heights = fair_heights(corners, frame.x(year), frame.x(series.years[1]))
    expect marks.has(year) == not heights.is_empty()
    guess = marks.get(year) else continue
    expect heights.any(height => is_drawn_at(height, guess, series))
  }
}

test "a press near a year and a shaky move up or down sets that year alone" (seed: u64) {
  var rng = random.new(seed)
  series = some_series(edit rng)
  (frame, year) = (Frame(series), series.missing_years()[rng.below(series.missing_years().size)])
  gap = frame.x(series.years[1])
  (x, wobble) = (frame.x(year) + (rng.float() - 0.5) * 0.6 * gap, min(0.35 * gap, 0.7))
  (from, to) = (100.0 * rng.float(), 100.0 * rng.float())
  corners =
    List.filled_by(11, i => (x + (rng.float() - 0.5) * wobble, from + (to - from) * F64(i) / 10.0))
  marks = draw_slowly(series, corners, 1.0)
  expect marks.keys() == [year] and is_drawn_at(to, marks.values()[0], series)
}

test "wherever a stroke goes once it's well past the right edge, no guess changes" (seed: u64) {
  var rng = random.new(seed)
  series = some_series(edit rng)
  corners: List<(F64, F64)> = [(0.0, 100.0 * rng.float()), (101.0, 100.0 * rng.float())]
  beyond =
    List.filled_by(1 + rng.below(4), _ => (101.0 + 20.0 * rng.float(), 200.0 * rng.float() - 50.0))
  marks = draw_slowly(series, corners + beyond, 1.5)
  expect marks == draw_slowly(series, corners, 1.5)

  last_year = series.years[series.years.size - 1]
  guess = marks.get(last_year) else panic("it was passed")
  expect is_drawn_at(fair_heights(corners, 100.0, 0.0)[0], guess, series)
}

test "a level drag keeps the last known value, whatever that is" (seed: u64) {
  var rng = random.new(seed)
  series = unrounded(edit rng)
  (frame, anchor) = (Frame(series), series.anchor())

  // The plot is 336 pixels high. A press can miss the last known point's middle by two, and any
  // other is on its row of pixels.
  (from, to, miss) = [(2002, 2007, 4.0), (2003, 2007, 1.0), (2007, 2002, 1.0)][rng.below(3)]
  y = frame.y(anchor.value) + (rng.float() - 0.5) * miss / 3.36
  marks = draw_slowly(series, [(frame.x(Year(from)), y), (frame.x(Year(to)), y)], 1.0)
  expect marks.values() == List.filled(5, anchor.value)
}

test "a tracing can still go from the last known value to the steps on each side of it" (
  seed: u64,
) {
  var rng = random.new(seed)
  series = unrounded(edit rng)
  (frame, anchor, grain) = (Frame(series), series.anchor(), series.axis().grain())
  steps = [0, 1, 0, -1, 2].map(it => (anchor.value.floor_div(grain) + it) * grain)
  points = [anchor] + List.filled_by(5, i => sketch.Point { year: Year(2003 + i), value: steps[i] })
  marks = draw_slowly(series, points.map(it => (frame.x(it.year), frame.y(it.value))), 1.0)
  expect marks.values() == steps.map(step => frame.axis.snap(step))
}
