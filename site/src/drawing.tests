import test_tabs { BrowserTab, open_tab }
import ./gestures {
  Hand, at, drag, lesson_in, lock_in, open_lesson, part, path_through, pixels, saved_guesses,
  sketch_by_keys, spot,
}
import ./rules/samples { Figure, rows_from }
import ./rules/plan { Draft }
import ./rules/sketch { Year }
import ./saltmere

with test_tabs

// Chart 6 hides the censuses from 1960, at x = 57, to 2020, at x = 100.
test "a sketch with a gap in it can't be revealed" {
  tab = open_tab("/")
  expect tab.is_disabled(part(6, ".reveal"))
  drag(tab, 6, [spot(50.0, 50.0), spot(72.0, 50.0)])
  expect tab.texts(part(6, ".remaining")) == ["4 years still need a guess, starting with 1990."]

  drag(tab, 6, [spot(85.0, 25.0), spot(101.0, 25.0)])
  expect tab.texts(part(6, ".remaining")) == ["Only 1990 still needs a guess."]
  expect tab.count(part(6, ".line.drawn")) == 2 and tab.is_disabled(part(6, ".reveal"))

  drag(tab, 6, [spot(78.0, 75.0)])
  expect tab.is_enabled(part(6, ".reveal"))
  expect tab.attribute(part(6, ".line.drawn"), "points")
    == "50.00,51.00 57.14,50.00 64.29,50.00 71.43,50.00 78.57,75.00 85.71,25.00 92.86,25.00 100.00,25.00"
}

test "only a pressed pointer draws, and it shows the value that it's on" {
  tab = open_tab("/")
  (left, top) = pixels(tab, 6, [spot(64.0, 25.0)])[0]
  tab.point_at(part(6, ".plot"), left, top)
  expect tab.count(part(6, ".guess")) == 0
  tab.pointer_down()
  expect tab.texts(part(6, ".guess .tag")) == ["1970: 150 thousand"]
}

test "an unfinished sketch outlasts a reload, and can be erased" {
  tab = open_tab("/")
  drag(tab, 6, [spot(50.0, 50.0), spot(72.0, 20.0)])
  tab.reload()
  expect tab.count(part(6, ".guess")) == 3
  tab.click(part(6, ".controls .ghost"))
  expect tab.count(part(6, ".guess")) == 0 and tab.is_visible(part(6, ".invitation"))
}

test "a second finger doesn't draw, and an interrupted stroke is kept" {
  tab = open_tab("/")
  pad = part(6, ".pad")
  (width, height) = pixels(tab, 6, [spot(100.0, 100.0)])[0]
  tab.finger_down(pad, 0.52 * width, 0.5 * height)
  tab.finger_move(pad, 0.65 * width, 0.5 * height)
  tab.finger_down(pad, 0.9 * width, 0.2 * height, finger: 2)
  tab.finger_move(pad, 0.99 * width, 0.2 * height, finger: 2)
  tab.cancel_touch()
  tab.reload()
  expect tab.texts(part(6, ".remaining")) == ["5 years still need a guess, starting with 1980."]
}

test "the keys draw a whole sketch, and can go back to mend one year" {
  tab = open_tab("/")
  sketch_by_keys(tab, 6, [0, 1, 0, 0, -12, 0, 1])
  expect tab.texts(part(6, ".pen")) == ["2020: 10 thousand"] and tab.is_enabled(part(6, ".reveal"))

  tab.press("left")
  tab.press("shift+up")
  expect tab.texts(part(6, ".pen")) == ["2010: 1 thousand"]
  expect tab.attribute(part(6, ".line.drawn"), "points")
    == "50.00,51.00 57.14,51.00 64.29,46.00 71.43,46.00 78.57,46.00 85.71,100.00 92.86,99.50 100.00,95.00"
}

test "after erasing, the keys start again from the first missing year" {
  tab = open_tab("/")
  sketch_by_keys(tab, 6, [1, 1, 1])
  tab.click(part(6, ".controls .ghost"))
  sketch_by_keys(tab, 6, [-1])
  expect tab.texts(part(6, ".pen")) == ["1960: 88 thousand"]
}

// The level's, the slope's and the timing's.
fn reveal_headlines(tab: BrowserTab, chart: Int) -> List<Text> {
  lock_in(tab, chart)
  tab.texts(part(chart, ".finding h3"))
}

test "a tracing of the example that starts just right of 2005 has no mistake" {
  set_time_limit(120s)
  (hand, right) = (each(Hand.mouse, Hand.finger), each(1.0, 10.0))
  tab = open_tab("/#teach")
  tab.set_reduced_motion(true)
  for button in ["Fill in an example", "Add to the lesson", "Try it as a student"] {
    tab.press_in(button, "enter")
  }

  series = lesson_in(tab.address()).passages[0].series
  path = [
    at(series, 2005, 36.0, right: right),
    at(series, 2010, 17.0),
    at(series, 2015, 4.0),
    at(series, 2020, 1.0),
  ]
  drag(tab, 1, path, hand: hand)
  expect (saved_guesses(tab, series)[0] - 36.0).abs() <= 1.5
  expect reveal_headlines(tab, 1)
    == ["About the right height", "About the right slope", "Caught the peak"]
}

const census = saltmere.article.passages[5].series

test "a tracing keeps the height at which it began, in either direction" {
  set_time_limit(120s)
  (hand, tab) = (each(Hand.mouse, Hand.finger), open_tab("/"))
  values: List<Figure> = [109, 92, 71, 60, 68, 81, 95]
  path = List.filled_by(7, i => at(census, Year(1960 + 10 * i), values[i]))
  drag(tab, 6, [at(census, 1960, 109, right: 2.0)] + path[1..], hand: hand)
  expect (saved_guesses(tab, census)[0] - 109.0).abs() <= 3.0

  tab.press_in(part(6, ".controls .ghost"), "enter")
  drag(tab, 6, [at(census, 2020, 95, right: -2.0)] + path.reversed()[1..], hand: hand)
  expect (saved_guesses(tab, census)[6] - 95.0).abs() <= 3.0
}

test "pressing beside a year and dragging straight down sets that year alone" {
  set_time_limit(120s)
  (hand, tab) = (each(Hand.mouse, Hand.finger), open_tab("/"))
  sketch_by_keys(tab, 6, [0; 7])
  for (year, right) in [(Year(1990), 10.0), (Year(2020), 5.0)] {
    path = List.filled_by(20, i => {
      at(census, year, Figure(98 - 2 * i), right: right + [0.0, 1.0, 0.0, -1.0][i % 4])
    })

    drag(tab, 6, path, hand: hand)
  }

  expect saved_guesses(tab, census) == [98.0, 98.0, 98.0, 60.0, 98.0, 98.0, 60.0]
}

test "the last year keeps the height at which it was passed, unless the stroke comes back" {
  set_time_limit(120s)
  (hand, comes_back, tab) = (each(Hand.mouse, Hand.finger), each(false, true), open_tab("/"))
  otters = saltmere.article.passages[4].series
  values: List<Figure> = [48, 43, 37, 33, 28, 24, 22, 20, 23, 28, 35, 44, 55]
  var path = List.filled_by(values.size, i => at(otters, Year(2012 + i), values[i]))
  path.push(at(otters, 2024, 69.0, right: 40.0))
  if comes_back { path.push(at(otters, 2024, 70.0)) }
  drag(tab, 5, path, hand: hand)
  if comes_back {
    expect saved_guesses(tab, otters)[11] == 70.0
  } else {
    expect (saved_guesses(tab, otters)[11] - 55.0).abs() <= 3.0
    expect reveal_headlines(tab, 5)[1] == "About the right slope"
  }
}

fn shown_through_2006(values: Str) -> Draft {
  Draft { title: "Level", last_shown: 2006, rows: rows_from(2000, values) }
}

fn peak_after(last_known: Str) -> Draft {
  shown_through_2006("30 35 40 45 50 55 {last_known} 68 55 50 46 42 38 34 30 27 25")
}

fn expect_eight_years_late(tab: BrowserTab, turn: Str) {
  expect reveal_headlines(tab, 1)[2] == "Placed the {turn} late"
  expect tab.has_text(part(1, ".finding"), "Timed by its last year, 2015, yours is 8 years later.")
}

test "a level line by the keys is late for the peak, whatever the last known value" {
  set_time_limit(120s)
  tab = open_lesson([peak_after(each("60.4", "60.04", "60", "59.6"))])
  sketch_by_keys(tab, 1, List.filled(9, 0) + [-10])
  expect_eight_years_late(tab, "peak")
}

test "a level line by the keys is late for the low point" {
  tab = open_lesson([shown_through_2006("90 85 80 75 70 65 59.6 52 65 70 74 78 82 86 90 93 95")])
  sketch_by_keys(tab, 1, List.filled(9, 0) + [10])
  expect_eight_years_late(tab, "low point")
}

test "a level drag from the last known point is late for the peak" {
  set_time_limit(120s)
  (hand, draft) = (each(Hand.mouse, Hand.finger), peak_after("60.4"))
  tab = open_lesson([draft])
  drag(tab, 1, path_through(draft.series(), [(2015, 60.4), (2016, 20.0)]), hand: hand)
  expect_eight_years_late(tab, "peak")
}

test "other keys draw nothing, and the pen stops at the first year and at the top" {
  tab = open_tab("/")
  tab.focus(part(6, ".pad"))
  for key in ["ctrl+up", "alt+up", "meta+up", "a"] { tab.press(key) }
  expect tab.count(part(6, ".guess")) == 0

  tab.press("left")
  expect tab.texts(part(6, ".pen")) == ["1960: 98 thousand"]
  for _ in 0..12 { tab.press("up") }
  expect tab.texts(part(6, ".pen")) == ["1960: 200 thousand"]
  tab.press("down")
  expect tab.texts(part(6, ".pen")) == ["1960: 190 thousand"]
}

test "a small step stops at a last known value that isn't round, and the others are round" {
  tab = open_lesson([peak_after("60.4")])
  tab.focus(part(1, ".pad"))
  for (key, guess) in [
    ("right", "60.4"),
    ("up", "64"),
    ("shift+down", "63"),
    ("down", "59"),
    ("shift+up", "60"),
    ("shift+up", "60.4"),
    ("down", "56"),
    ("down", "52"),
  ] {
    tab.press(key)
    expect tab.texts(part(1, ".pen")) == ["2007: {guess}"]
  }
}
