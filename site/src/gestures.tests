// What the page's tests do to a chart.
import test_tabs { BrowserTab, css, open_tab, wait }
import ./frame { Frame }
import ./handout
import ./rules/bumpy
import ./rules/plan { Draft, Plan }
import ./rules/sketch { Year }

// Nothing in it scrolls smoothly, so a chart stays where it was measured.
pub fn open_lesson(charts: [Draft]) -> BrowserTab {
  tab = open_tab("/#lesson={handout.pack(Plan { charts })}")
  tab.set_reduced_motion(true)
  tab
}

pub fn part(chart: Int, selector: Str) -> Text { css("#chart-{chart} {selector}") }

// Turns percentages of a chart's plot into pixels.
pub fn pixels(tab: BrowserTab, chart: Int, x: F64, y: F64) -> (F64, F64) {
  box = tab.bounding_box(part(chart, ".plot"))
  (box.width * x / 100.0, box.height * y / 100.0)
}

pub fn point(tab: BrowserTab, chart: Int, x: F64, y: F64) {
  (left, top) = pixels(tab, chart, x, y)
  tab.point_at(part(chart, ".plot"), left, top)
}

pub fn drag_along(tab: BrowserTab, chart: Int, path: [(F64, F64)]) {
  point(tab, chart, path[0].0, path[0].1)
  tab.pointer_down()
  for (x, y) in path[1..] { point(tab, chart, x, y) }

  tab.pointer_up()
}

// Sketches with the keys. Each number is how many nudges a year is above the one before it.
pub fn sketch_by_keys(tab: BrowserTab, chart: Int, nudges: [Int]) {
  tab.focus(part(chart, ".pad"))
  for count in nudges {
    tab.press("right")
    for _ in 0..count.abs() {
      tab.press(if count > 0 { "up" } else { "down" })
    }
  }
}

pub fn sketch_and_reveal(tab: BrowserTab, chart: Int, nudges: [Int]) {
  sketch_by_keys(tab, chart, nudges)
  tab.press_in(part(chart, ".reveal"), "enter")
  wait(2s)
}

pub fn copy_results(tab: BrowserTab, name: Str) -> Text {
  tab.type("Your name", name)
  tab.press_in("Copy my results", "enter")
  tab.copied() else ""
}

// Drags in straight lines from the last known value through `points`, and reveals.
pub fn reveal_through(tab: BrowserTab, chart: Int, draft: Draft, points: [(Year, F64)]) {
  series = draft.series()
  frame = Frame(series)
  drag_along(
    tab,
    chart,
    bumpy.corners(series, points).map(it => (frame.x(it.year), frame.y(it.value))),
  )
  sketch_and_reveal(tab, chart, [])
}

// Where each element under `parent` is put, how it looks, and what it says to a screen reader.
pub fn markup(tab: BrowserTab, parent: Str) -> List<Text> {
  var found = List<Text>(), position = 1
  while tab.count(css("{parent}:has(> :nth-child({position}))")) > 0 {
    child = "{parent} > :nth-child({position})"
    position += 1
    found.push(child)
    if tab.count(css(child)) == 0 { continue }
    for name in ["class", "style", "points", "d", "aria-label", "title"] {
      found.push("{name}={tab.attribute(css(child), name) else continue}")
    }

    found += markup(tab, child)
  }

  found
}
