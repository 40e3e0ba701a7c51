import test_tabs { BoundingBox, BrowserTab }
import ./gestures { drag, lock_in, open_lesson, part, path_through }
import ./rules/bumpy { jobless, prices }
import ./rules/plan { Draft }
import ./rules/samples { Figure }
import ./rules/sketch { Year }

with test_tabs

// Small squares along a line, as wide as its stroke.
fn ink_of(tab: BrowserTab, line: Str) -> List<BoundingBox> {
  plot = tab.bounding_box(part(1, ".plot"))
  trace = tab.attribute(part(1, line), "points") else panic("a line has points")
  numbers = trace.replace(",", " ").split(' ').list().filter_map(word => word.to_float())
  var ink = List<BoundingBox>()
  for i in 2..numbers.size by 2 {
    for step in 0..=50 {
      along = F64(step) / 50.0
      x = plot.x + plot.width * (numbers[i - 2] * (1.0 - along) + numbers[i] * along) / 100.0
      y = plot.y + plot.height * (numbers[i - 1] * (1.0 - along) + numbers[i + 1] * along) / 100.0
      ink.push(BoundingBox { x: x - 2.0, y: y - 2.0, width: 4.0, height: 4.0 })
    }
  }

  ink
}

// The lines, rings and words that the last known value's label touches.
fn under_the_label(tab: BrowserTab) -> List<Text> {
  label = tab.bounding_box(part(1, ".anchor .tag"))
  var touched = List<Text>()
  for line in [".line.known", ".line.real", ".line.drawn"] {
    if ink_of(tab, line).any(box => box.overlaps(label)) { touched.push(line) }
  }

  for mark in [
    ".ring",
    ".ring .tag",
    ".years span",
    ".values span",
    ":is(.legend span, .readout .tag)",
    ".findings",
  ] {
    if tab.bounding_boxes(part(1, mark)).any(box => box.overlaps(label)) { touched.push(mark) }
  }

  touched
}

test "the jobless rate's 4.7% hides neither line, nor a ring" {
  tab = open_lesson([jobless])
  drag(tab, 1, path_through(jobless.series(), [(2003, 6.0), (2006, 4.6), (2010, 9.6), (2023, 3.6)]))
  lock_in(tab, 1)
  for width in [390, 1280] {
    tab.resize(width, 800)
    expect tab.texts(part(1, ".anchor .tag")) == ["4.7%"]
    expect under_the_label(tab) == []
  }
}

test "the label is clear and whole wherever the chart stops, and wherever the sketch goes" {
  set_time_limit(120s)
  last_shown: Year = each(1991, 1997, 2010, 2021)
  draft = Draft {
    ..prices,
    last_shown,
    unit: each("%", "percent a year, before any allowance for the seasons"),
  }

  tab = open_lesson([draft])

  // This goes from the bottom of the plot to the top and back, year after year.
  axis = draft.series().axis()
  scribble = draft.series().missing_years().map(year => {
    (year, Figure.units(if (year - last_shown) % 2 == 1 { axis.low } else { axis.high }))
  })

  drag(tab, 1, path_through(draft.series(), scribble))
  lock_in(tab, 1)
  for width in [320, 390, 768, 1280] {
    tab.resize(width, 800)
    expect under_the_label(tab) == []
    (label, sheet) =
      (tab.bounding_box(part(1, ".anchor .tag")), tab.bounding_box(part(1, "figure")))
    expect sheet.x <= label.x < label.x + label.width <= sheet.x + sheet.width
  }
}
