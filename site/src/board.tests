import test_tabs { BrowserTab, css, open_tab }
import ./gestures { part }
import ./pupils {
  all_four, collect, cy_again, middle_of, open_class, results_of, traced_1, uncover,
}

with test_tabs

fn answer() -> Text {
  css(".real, .finding, .explanation, .mistakes, .marks, .numbers")
}

test "each chart starts covered, and one that nobody drew can't be uncovered" {
  tab = open_class(all_four())
  expect tab.texts(css(".board .kicker")).map(it => Text(it.cut_text("by ").1 else ""))
    == ["3 students", "0 students", "3 students", "0 students", "0 students", "0 students"]
  expect tab.count(css(".line")) == 6 and tab.count(css(".line.known")) == 6
  for chart in 1..=6 {
    expect tab.is_disabled(part(chart, ".segmented :nth-child(2)")) == (chart is not 1 | 3)
    expect tab.is_disabled(part(chart, ".segmented :nth-child(3)"))
  }
}

test "the first step shows each student's line and the middle one, in that tab alone" {
  (tab, other) = (open_class(all_four()), open_tab("/#class"))
  uncover(tab, 1, steps: 1)
  expect tab.count(part(1, ".line.student")) == 3 and tab.count(css(".line.student")) == 3
  expect middle_of(tab, 1) == "24.5 23.5 22.5 22 23.5 25.5 25.5 25.5 25.5 25.5 25.5 34"

  // The axis runs from 10 to 40, and the line begins at the last known value.
  expect (tab.attribute(part(1, ".line.middle"), "points") else "").starts_with(
    "50.00,48.33 54.17,51.67 "
  )
  expect (tab.attribute(part(1, ".line.student:last-child"), "points") else "").ends_with(
    " 100.00,88.33"
  )
  expect not tab.has_text(css("#chart-1"), "Ana") and tab.count(answer()) == 0

  expect other.count(css(".line.student")) == 0
  tab.reload()
  expect tab.count(css(".line.student")) == 0
}

test "a later hand-in moves the middle line, which is between the middle two of four" {
  tab = open_class(all_four())
  uncover(tab, 3, steps: 1)
  _ = collect(tab, cy_again())
  expect middle_of(tab, 3)
    == "7,870 8,020 8,170 8,320 8,470 8,505 8,470 8,400 8,395 8,470 8,545 8,140"
}

test "the second step shows the real line, the class's findings and each mistake's count" {
  (tab, other) = (open_class(all_four()), open_tab("/#class"))
  uncover(tab, 1, steps: 2)
  expect (tab.attribute(css(".line.real"), "points") else "").starts_with(
    "50.00,48.33 54.17,56.67 "
  )
  expect tab.has_text(css(".explanation"), "The relief lasted until 2015.")
  expect tab.texts(css(".finding h3"))
    == ["Too low", "About the right slope", "Caught the low point"]
  expect tab.texts(css(".finding p")) == [
    "The class’s line averaged 25.3 min, and the real one 27 min.",
    "The class was furthest out in 2023: 8 min under.",
    "The class’s line crossed the real one in 2016, from over to under.",
    "From 2012 to 2015 it fell by 4.5 min, and the class’s line fell by 3 min: a good match.",
    "From 2015 to 2024 it rose by 13 min, and the class’s line rose by 11.5 min: a good match.",
    "The real low point came in 2015, and the class’s in 2016, 1 year later.",
  ]
  expect tab.texts(css(".mistakes li")) == [
    "Missing a turn: 1 of 3",
    "A late turn: 1 of 3",
    "Playing down change: 1 of 3",
    "The wrong direction: 1 of 3",
    "Too low: 1 of 3",
  ]

  expect tab.count(part(3, ".line")) == 1 and other.count(answer()) == 0
  tab.reload()
  expect tab.count(answer()) == 0 and tab.count(css(".line")) == 6
}

test "the commonest mistakes come first" {
  tab = open_class("{all_four()}{cy_again()}")
  uncover(tab, 3, steps: 2)
  expect tab.texts(css(".mistakes li")) == [
    "Missing a turn: 2 of 4",
    "The wrong direction: 2 of 4",
    "Too high: 2 of 4",
    "A late turn: 1 of 4",
    "Playing down change: 1 of 4",
  ]
}

test "the class's findings can be marked on the chart, and checked against the numbers" {
  tab = open_class(all_four())
  tab.set_reduced_motion(true)
  uncover(tab, 1, steps: 2)
  tab.press_in("Show the timing on the chart", "enter")
  expect tab.texts(css(".ring")) == ["2015", "2016"]
  tab.press_in("See the numbers", "enter")
  expect tab.texts(css(".numbers td"))[..4] == ["2013", "24.5", "23", "+1.5"]

  uncover(tab, 1, steps: 1)
  expect tab.count(answer()) == 0 and tab.count(css(".line.student")) == 3
}

test "a chart that has lost its last sketch isn't uncovered by the next paste" {
  (tab, other) = (open_class(pupils.ben()), open_tab("/#class"))
  uncover(tab, 1, steps: 2)
  expect tab.is_visible("Nobody made one here.")
  acting = each(tab, other)
  acting.click("Empty the class")
  acting.click("Empty it")
  _ = collect(acting, all_four())
  expect tab.count(answer()) == 0 and tab.count(css(".line")) == 6
}

// The real average's band, and then the drawn one's.
fn bands(tab: BrowserTab) -> List<Text> {
  expect tab.count(css(".band")) == 2
  [".band.real", ".band.drawn"].map(band => tab.attribute(css(".own {band}"), "points") else "")
}

test "one finding is marked at a time, and a student's mark follows whoever is chosen" {
  tab = open_class(all_four())
  tab.set_reduced_motion(true)
  uncover(tab, 1, steps: 2)
  for control in ["Show the habits and students", "Ana"] { tab.press_in(control, "enter") }

  tab.press_in(part(1, ".verdict > .findings .timing button"), "enter")
  expect tab.texts(css(".ring")) == ["2015", "2016"] and tab.count(css(".own .ring")) == 0

  // The axis runs from 10 to 40. The real line and Ben's average 27, and Ana's 26.2.
  (at_27, at_26_2) = ("54.17,43.33 100.00,43.33", "54.17,46.00 100.00,46.00")
  tab.press_in(part(1, ".own .level button"), "enter")
  expect tab.count(css(".ring")) == 0 and bands(tab) == [at_27, at_26_2]
  expect tab.count(css(".finding [aria-pressed=true]")) == 1

  tab.press_in("Ben", "enter")
  expect bands(tab) == [at_27, at_27]
  tab.press_in("Dee", "enter")
  expect tab.count(css(".band, .ring")) == 0
}

test "every student has a line, and they're drawn as a crowd once there are over 40" {
  size = each(40, 41)
  tab = open_class(List.filled_by(size, i => results_of("Student {i}", [traced_1])).join("\n"))
  uncover(tab, 1, steps: 1)
  expect tab.count(css(".line.student")) == size
  expect tab.count(css(".crowded .line.student")) == if size == 41 { 41 } else { 0 }
}
