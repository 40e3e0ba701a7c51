// What the page's tests do to a chart.
import json
import test_tabs { BrowserTab, css, open_tab, wait }
import ./frame { Frame }
import ./handout
import ./rules/amounts
import ./rules/bumpy
import ./rules/notebook { Notebook }
import ./rules/plan { Draft, Plan }
import ./rules/samples { Figure }
import ./rules/sketch { Series, Year }

// Nothing in it scrolls smoothly, so a chart stays where it was measured.
pub fn open_lesson(charts: [Draft]) -> BrowserTab {
  tab = open_tab("/#lesson={handout.pack(Plan { charts })}")
  tab.set_reduced_motion(true)
  tab
}

pub fn part(chart: Int, selector: Str) -> Text { css("#chart-{chart} {selector}") }

// Turns percentages of a chart's plot into pixels.
pub fn pixels(tab: BrowserTab, chart: Int, x: F64, y: F64) -> (F64, F64) {
  box = tab.bounding_box(part(chart, ".plot"))
  (box.width * x / 100.0, box.height * y / 100.0)
}

pub fn point(tab: BrowserTab, chart: Int, x: F64, y: F64) {
  (left, top) = pixels(tab, chart, x, y)
  tab.point_at(part(chart, ".plot"), left, top)
}

pub fn drag_along(tab: BrowserTab, chart: Int, path: [(F64, F64)]) {
  point(tab, chart, path[0].0, path[0].1)
  tab.pointer_down()
  for (x, y) in path[1..] { point(tab, chart, x, y) }

  tab.pointer_up()
}

pub type Hand = mouse | finger

// A value in whole units, some pixels to the right of a year.
pub data Spot { year: Year, value: F64, right: F64 = 0.0 }

pub fn at(year: Year, value: F64, right: F64 = 0.0) -> Spot { Spot { year, value, right } }

// Draws one stroke in straight lines through `path`, in moves of about four pixels.
pub fn Hand.draw(self, tab: BrowserTab, chart: Int, series: Series, path: [Spot]) {
  (frame, plot) = (Frame(series), part(chart, ".plot"))
  (width, height) = pixels(tab, chart, 1.0, 1.0)
  corners = path.map(spot => {
    value = (spot.value * F64(amounts.one)).round().to_int() else panic("it's small")
    (frame.x(spot.year) * width + spot.right, frame.y(value) * height)
  })

  (left, top) = corners[0]
  if self == :finger {
    tab.finger_down(plot, left, top)
  } else {
    tab.point_at(plot, left, top)
    tab.pointer_down()
  }

  // A finger makes eight moves of each one that it's given.
  stride = if self == :finger { 32.0 } else { 4.0 }
  for i in 1..corners.size {
    ((x, y), (to_x, to_y)) = (corners[i - 1], corners[i])
    moves =
      (max((to_x - x).abs(), (to_y - y).abs()) / stride).ceil().to_int() else panic("it's near")
    for move in 1..=moves {
      along = F64(move) / F64(moves)
      (next_x, next_y) = (x + along * (to_x - x), y + along * (to_y - y))
      if self == :finger {
        tab.finger_move(plot, next_x, next_y)
      } else {
        tab.point_at(plot, next_x, next_y)
      }
    }
  }

  if self == :finger { tab.finger_up() } else { tab.pointer_up() }
}

// The saved guesses, in whole units.
pub fn saved_guesses(tab: BrowserTab, series: Series) -> List<F64> {
  notebook = json.decode<Notebook>(tab.stored(:local, "notebook") else panic("it's been saved"))
  notebook.sketch(series).guesses.filter_map(guess => F64(try guess) / F64(amounts.one))
}

// Sketches with the keys. Each number is how many nudges a year is above the one before it.
pub fn sketch_by_keys(tab: BrowserTab, chart: Int, nudges: [Int]) {
  tab.focus(part(chart, ".pad"))
  for count in nudges {
    tab.press("right")
    for _ in 0..count.abs() {
      tab.press(if count > 0 { "up" } else { "down" })
    }
  }
}

pub fn sketch_and_reveal(tab: BrowserTab, chart: Int, nudges: [Int]) {
  sketch_by_keys(tab, chart, nudges)
  tab.press_in(part(chart, ".reveal"), "enter")
  wait(2s)
}

pub fn copy_results(tab: BrowserTab, name: Str) -> Text {
  tab.type("Your name", name)
  tab.press_in("Copy my results", "enter")
  tab.copied() else ""
}

// Drags in straight lines from the last known value through `points`, and reveals.
pub fn reveal_through(tab: BrowserTab, chart: Int, draft: Draft, points: [(Year, Figure)]) {
  series = draft.series()
  frame = Frame(series)
  drag_along(
    tab,
    chart,
    bumpy.corners(series, points).map(it => (frame.x(it.year), frame.y(it.value))),
  )
  sketch_and_reveal(tab, chart, [])
}

// Where each element under `parent` is put, how it looks, and what it says to a screen reader.
pub fn markup(tab: BrowserTab, parent: Str) -> List<Text> {
  var found = List<Text>(), position = 1
  while tab.count(css("{parent}:has(> :nth-child({position}))")) > 0 {
    child = "{parent} > :nth-child({position})"
    position += 1
    found.push(child)
    if tab.count(css(child)) == 0 { continue }
    for name in ["class", "style", "points", "d", "aria-label", "title"] {
      found.push("{name}={tab.attribute(css(child), name) else continue}")
    }

    found += markup(tab, child)
  }

  found
}
