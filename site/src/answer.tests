import json
import test_tabs { css, open_tab, wait }
import ./gestures { copy_results, drag, part, sketch_and_reveal, sketch_by_keys, spot }
import ./pupils { level_1, notebook_of }

with test_tabs

// On chart 6 this draws 108, 128, 118, 108, 108, 108, 108, against 109, 92, 71, 60, 68, 81, 95.
const late_peak = [1, 2, -1, -1, 0, 0, 0]

const late_peak_line =
  "50.00,51.00 57.14,46.00 64.29,36.00 71.43,41.00 78.57,46.00 85.71,46.00 92.86,46.00 100.00,46.00"

test "nothing of the answer is in the page until the reveal, and then it unrolls" {
  tab = open_tab("/")
  answer = css(".real, .gap, .finding, .explanation, .marks, .numbers")
  sketch_by_keys(tab, 6, late_peak)
  expect tab.count(answer) == 0

  tab.press_in(part(6, ".reveal"), "enter")
  wait(1s)
  expect tab.texts(css(".readout")) == ["You: 118 thousand", "Real, 1980: 71 thousand"]
  expect tab.count(css(".finding")) == 0
  wait(1s)
  expect tab.texts(css(".readout")) == ["You: 108 thousand", "Real, 2020: 95 thousand"]
  expect tab.count(answer) == 13 and tab.has_text(css(".explanation"), "Better boats")
}

test "both lines are drawn from their own values, and the findings describe them" {
  tab = open_tab("/")
  sketch_and_reveal(tab, 6, late_peak)
  expect tab.attribute(part(6, ".line.drawn"), "points") == late_peak_line
  expect tab.attribute(part(6, ".line.real"), "points")
    == "50.00,51.00 57.14,45.50 64.29,54.00 71.43,64.50 78.57,70.00 85.71,66.00 92.86,59.50 100.00,52.50"
  expect tab.texts(css(".finding h3"))
    == ["Too high", "Played down the fall", "Placed the peak late"]
  expect tab.texts(css(".finding p")) == [
    "Your line averaged 112 thousand, and the real one 82 thousand.",
    "You were furthest out in 1990: 48 thousand over.",
    "From 1950 to 1960 it rose by 11 thousand, and your line rose by 10 thousand: a good match.",
    "From 1960 to 1990 it fell by 49 thousand, and your line ended where it began: too flat.",
    "From 1990 to 2020 it rose by 35 thousand, and your line ended where it began: too flat.",
    "The real peak came in 1960, and yours in 1970, 10 years later.",
    "The real low point came in 1990. Your line has none to match.",
  ]
}

test "dragging over a revealed chart only reads it, and a reload doesn't unlock it" {
  tab = open_tab("/")
  sketch_and_reveal(tab, 6, late_peak)
  drag(tab, 6, [spot(52.0, 10.0), spot(72.0, 10.0)])
  expect tab.texts(css(".readout")) == ["You: 118 thousand", "Real, 1980: 71 thousand"]
  tab.reload()
  expect tab.attribute(part(6, ".line.drawn"), "points") == late_peak_line
  expect tab.count(part(6, ".pad")) == 0 and tab.count(css(".finding")) == 3
}

test "a tab that hasn't heard of a reveal can't draw over it" {
  first = open_tab("/")
  sketch_and_reveal(first, 6, late_peak)
  stale = open_tab("/", browser: "other")
  stale.store(:local, "notebook", first.stored(:local, "notebook"), is_heard: false)
  stale.press_in(part(6, ".pad"), "down")
  stale.reload()
  expect stale.attribute(part(6, ".line.drawn"), "points") == late_peak_line
}

test "a reader whose browser can't save still gets an answer" {
  tab = open_tab("/")
  tab.set_storage_full(true)
  sketch_and_reveal(tab, 6, late_peak)
  expect tab.count(css(".finding")) == 3
}

test "a reader who prefers less motion gets the answer at once" {
  tab = open_tab("/")
  tab.set_reduced_motion(true)
  sketch_by_keys(tab, 6, late_peak)
  tab.press_in(part(6, ".reveal"), "enter")
  expect tab.count(css(".finding")) == 3
}

test "each finding can be marked on the chart" {
  tab = open_tab("/")
  sketch_and_reveal(tab, 6, late_peak)
  expect tab.texts(css(".real .ring")) == ["1960", "1990"]
  expect tab.texts(css(".drawn .ring")) == ["1970"]

  tab.click("Show the level on the chart")
  expect tab.count(css(".ring")) == 0
  expect tab.attribute(css(".band.real"), "points") == "57.14,59.00 100.00,59.00"
  expect tab.attribute(css(".band.drawn"), "points") == "57.14,44.00 100.00,44.00"

  tab.click("Show the slope on the chart")
  expect tab.attribute(css(".band.real:nth-child(3)"), "points") == "57.14,45.50 78.57,70.00"
  expect tab.attribute(css(".band.drawn:nth-child(4)"), "points") == "57.14,46.00 78.57,46.00"
}

test "the table has each guessed year's numbers" {
  tab = open_tab("/")
  sketch_and_reveal(tab, 6, late_peak)
  tab.click("See the numbers")
  cells = tab.texts(css(".numbers td"))
  expect cells.size == 7 * 4
  expect cells[..8] == ["1960", "108", "109", "−1", "1970", "128", "92", "+36"]
}

test "a reveal brings the chart and its findings into view" {
  tab = open_tab("/")
  tab.resize(1280, 800)
  sketch_and_reveal(tab, 1, [0; 12])
  (chart, findings) = (tab.bounding_box(part(1, ".plot")), tab.bounding_box(css(".findings")))
  expect chart.y >= 0.0 and findings.y + findings.height <= 800.0
}

test "the shaded gap goes out along the real line, and back along the sketch" {
  tab = open_tab("/")
  sketch_and_reveal(tab, 6, late_peak)
  outline = tab.attribute(part(6, ".gap"), "points") else ""
  expect outline.contains("92.86,59.50 100.00,52.50 100.00,46.00 92.86,46.00")
}

test "a scribble's extra turns are folded away" {
  tab = open_tab("/")
  sketch_and_reveal(tab, 6, [4, -4, 4, -4, 4, -4, 4])
  tab.click("2 more")
  expect tab.texts(css(".timing details p")) == [
    "Your line has a peak in 2000. The real line has none to match.",
    "Your line has a low point in 2010. The real line has none to match.",
  ]
}

test "a sketch that was revealed earlier is told of its crossing, in the copied results too" {
  crossed = "Your line crossed the real one in 2018, from over to under."
  tab = open_tab("/")
  tab.store(:local, "notebook", json.encode(notebook_of([level_1])))
  tab.reload()
  expect tab.texts(css(".level h3")) == ["Right only on average"]
  expect tab.texts(css(".level p")).last() == crossed
  expect copy_results(tab, "Ana").contains(" under. {crossed}\n- Played down the fall.")
  expect not pupils.ben().contains("crossed")
}
