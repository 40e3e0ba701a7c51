import test_tabs { css, open_tab }

with test_tabs

test "the preview shows a misread paste, and the students' page doesn't" {
  tab = open_tab("/#teach")
  tab.type("Years and values", "2000\t950\n2001\t980\n2002\t1.050\n2003\t1.120")
  expect tab.texts(css(".extremes"))
    == ["As read, the lowest is 1.05 in 2002, and the highest 980 in 2001."]

  // The axis runs from 0 to 2,500.
  expect tab.attribute(css(".line.withheld"), "points") == "33.33,60.80 66.67,99.96 100.00,99.96"
  expect tab.is_visible("Hidden from students")

  tab.type("Headline", "Miete")
  tab.press_in("Add to the lesson", "enter")
  tab.press_in("Try it as a student", "enter")
  expect tab.count(css("#chart-1 .line")) == 1 and tab.count(css("#chart-1 .line.known")) == 1
  expect not tab.screen().contains("1.05")
}
