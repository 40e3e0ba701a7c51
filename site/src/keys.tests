import random
import ./rules/samples { unrounded }
import ./rules/sketch { Series }

// The guesses after pressing each key. A capital letter holds Shift.
fn guesses(series: Series, presses: Str) -> List<Int> {
  var sketch = Sketch.blank(series), year = series.missing_years()[0]
  for letter in presses.chars {
    key = match letter {
      'u' | 'U' => "ArrowUp"
      'd' | 'D' => "ArrowDown"
      'l' => "ArrowLeft"
      else => "ArrowRight"
    }

    pen = move_pen(sketch, year, key, letter is 'U' | 'D') else panic("it's an arrow")
    year = pen.year
    sketch.draw(Map.of([pen], it => (it.year, it.value)))
  }

  sketch.guesses.filter_map(guess => guess)
}

test "a level line keeps the last known value, even after a nudge is taken back" (seed: u64) {
  var rng = random.new(seed)
  series = unrounded(edit rng)
  for slip in ["", "lr", "ud", "du", "uudd", "UD", "DU", "UUDD", "DDUU"] {
    expect guesses(series, "rr{slip}rrr") == List.filled(5, series.anchor().value)
  }
}

test "small steps reach every height near the last known value, so it can be traced" (seed: u64) {
  var rng = random.new(seed)
  series = unrounded(edit rng)
  (level, grain) = (series.anchor().value, series.axis().grain())
  (under, over) = ((level - 1).floor_div(grain) * grain, (level + 1).ceil_div(grain) * grain)
  expect guesses(series, "rDrD") == [under, under - grain]
  expect guesses(series, "rUrU") == [over, over + grain]
}

test "down reaches zero and stays there, though the last known value is less than a step over it" {
  series = Series.split([1, 2, 3, 4], [90_000, 300, 0, 0], 2) else panic("it has two of each")
  expect guesses(series, "rdrd") == [0, 0]
}
