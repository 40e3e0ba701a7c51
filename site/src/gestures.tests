// What the page's tests do to a chart.
import json
import test_tabs { BrowserTab, css, open_tab, wait }
import ./frame { Frame }
import ./handout
import ./rules/bumpy
import ./rules/lesson { Lesson }
import ./rules/notebook { Notebook }
import ./rules/plan { Draft, Plan }
import ./rules/samples { Figure }
import ./rules/sketch { Series, Year }

pub fn link_to(plan: Plan) -> Text { "/#lesson={handout.pack(plan)}" }

pub fn lesson_in(link: Str) -> Lesson {
  handout.unpack(link.cut('=').1 else "") else panic("it's a lesson's whole link")
}

// Nothing in it scrolls smoothly, so a chart stays where it was measured.
pub fn open_lesson(charts: [Draft]) -> BrowserTab {
  tab = open_tab(link_to(Plan { charts }))
  tab.set_reduced_motion(true)
  tab
}

pub fn part(chart: Int, selector: Str) -> Text { css("#chart-{chart} {selector}") }

// A place on a chart's plot, in percentages from its top left corner, and then some pixels right.
pub data Spot { x: F64, y: F64, right: F64 = 0.0 }

pub fn spot(x: F64, y: F64) -> Spot { Spot { x, y } }

pub fn at(series: Series, year: Year, value: Figure, right: F64 = 0.0) -> Spot {
  Spot { x: Frame(series).x(year), y: Frame(series).y(value.units), right }
}

// From the last known point through `points`.
pub fn path_through(series: Series, points: [(Year, Figure)]) -> List<Spot> {
  bumpy.corners(series, points).map(it => at(series, it.year, Figure.units(it.value)))
}

pub fn pixels(tab: BrowserTab, chart: Int, path: [Spot]) -> List<(F64, F64)> {
  box = tab.bounding_box(part(chart, ".plot"))
  path.map(it => (box.width * it.x / 100.0 + it.right, box.height * it.y / 100.0))
}

// Where a hand is after each move, as it follows straight legs in moves of at most `stride`.
pub fn moves_along(corners: [(F64, F64)], stride: F64) -> List<(F64, F64)> {
  var places = List<(F64, F64)>()
  for i in 1..corners.size {
    ((x, y), (to_x, to_y)) = (corners[i - 1], corners[i])
    moves =
      (max((to_x - x).abs(), (to_y - y).abs()) / stride).ceil().to_int() else panic("it's near")
    for move in 1..=moves {
      along = F64(move) / F64(moves)
      places.push((x + along * (to_x - x), y + along * (to_y - y)))
    }
  }

  places
}

// A quick mouse jumps from corner to corner, and the others move about four pixels at a time.
pub type Hand = quick_mouse | mouse | finger

// Draws one stroke in straight lines through `path`.
pub fn drag(tab: BrowserTab, chart: Int, path: [Spot], hand: Hand = :quick_mouse) {
  (plot, corners) = (part(chart, ".plot"), pixels(tab, chart, path))
  (left, top) = corners[0]
  if hand == :finger {
    tab.finger_down(plot, left, top)

    // A finger makes eight moves of each one that it's given.
    for (x, y) in moves_along(corners, 32.0) { tab.finger_move(plot, x, y) }
    tab.finger_up()
  } else {
    tab.point_at(plot, left, top)
    tab.pointer_down()
    moves: List<(F64, F64)> = if hand == :mouse { moves_along(corners, 4.0) } else { corners[1..] }
    for (x, y) in moves { tab.point_at(plot, x, y) }
    tab.pointer_up()
  }
}

pub fn saved_guesses(tab: BrowserTab, series: Series) -> List<Figure> {
  notebook = json.decode<Notebook>(tab.stored(:local, "notebook") else panic("it's been saved"))
  notebook.sketch(series).guesses.filter_map(guess => Figure.units(try guess))
}

// Sketches with the keys. Each number is how many nudges a year is above the one before it.
pub fn sketch_by_keys(tab: BrowserTab, chart: Int, nudges: [Int]) {
  tab.focus(part(chart, ".pad"))
  for count in nudges {
    tab.press("right")
    for _ in 0..count.abs() {
      tab.press(if count > 0 { "up" } else { "down" })
    }
  }
}

// Waits until the real line has unrolled.
pub fn lock_in(tab: BrowserTab, chart: Int) {
  tab.press_in(part(chart, ".reveal"), "enter")
  wait(2s)
}

pub fn sketch_and_reveal(tab: BrowserTab, chart: Int, nudges: [Int]) {
  sketch_by_keys(tab, chart, nudges)
  lock_in(tab, chart)
}

pub fn copy_results(tab: BrowserTab, name: Str) -> Text {
  tab.type("Your name", name)
  tab.press_in("Copy my results", "enter")
  tab.copied() else ""
}

// Where each element under `parent` is put, how it looks, and what it says to a screen reader.
pub fn markup(tab: BrowserTab, parent: Str) -> List<Text> {
  var found = List<Text>(), position = 1
  while tab.count(css("{parent}:has(> :nth-child({position}))")) > 0 {
    child = "{parent} > :nth-child({position})"
    position += 1
    found.push(child)
    if tab.count(css(child)) == 0 { continue }
    for name in ["class", "style", "points", "d", "aria-label", "title"] {
      found.push("{name}={tab.attribute(css(child), name) else continue}")
    }

    found += markup(tab, child)
  }

  found
}
