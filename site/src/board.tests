import test_tabs { BrowserTab, css, open_tab }
import ./gestures { part }
import ./pupils { all_four, collect, cy_again, middle_of, open_class, uncover }

with test_tabs

test "each chart starts covered, and one that nobody drew can't be uncovered" {
  tab = open_class(all_four())
  expect tab.texts(css(".board .kicker")).map(it => Text(it.cut_text("by ").1 else ""))
    == ["3 students", "0 students", "3 students", "0 students", "0 students", "0 students"]
  expect tab.count(css(".line")) == 6 and tab.count(css(".line.known")) == 6
  for chart in 1..=6 {
    expect tab.is_disabled(part(chart, ".segmented :nth-child(2)")) == (chart is not 1 | 3)
  }
}

test "the first step shows each student's line and the middle one, in that tab alone" {
  (tab, other) = (open_class(all_four()), open_tab("/#class"))
  uncover(tab, 1, steps: 1)
  expect tab.count(part(1, ".line.student")) == 3 and tab.count(css(".line.student")) == 3
  expect middle_of(tab, 1) == "24.5 23.5 22.5 22 23.5 25.5 25.5 25.5 25.5 25.5 25.5 34"

  // The axis runs from 10 to 40, and the line begins at the last known value.
  expect (tab.attribute(part(1, ".line.middle"), "points") else "").starts_with(
    "50.00,48.33 54.17,51.67 "
  )
  expect (tab.attribute(part(1, ".line.student:last-child"), "points") else "").ends_with(
    " 100.00,88.33"
  )
  expect not tab.has_text(css("#chart-1"), "Ana")

  expect other.count(css(".line.student")) == 0
  tab.reload()
  expect tab.count(css(".line.student")) == 0
}

test "a later hand-in moves the middle line, which is between the middle two of four" {
  tab = open_class(all_four())
  uncover(tab, 3, steps: 1)
  _ = collect(tab, cy_again())
  expect middle_of(tab, 3)
    == "7,870 8,020 8,170 8,320 8,470 8,505 8,470 8,400 8,395 8,470 8,545 8,140"
}
