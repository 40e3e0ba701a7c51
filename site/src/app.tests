import test_tabs { BoundingBox, css, open_tab }
import ./gestures { drag, sketch_and_reveal, sketch_by_keys, spot }

with test_tabs

test "each chart shows its first half, on axes that are labeled with the data's years" {
  tab = open_tab("/")
  expect tab.count(css(".chapter")) == 6
  expect tab.texts(css("#chart-6 .values span")) == ["0", "50", "100", "150", "200"]
  expect tab.texts(css("#chart-6 .years span"))
    == ["1880", "1900", "1920", "1950", "1970", "1990", "2020"]
  expect tab.texts(css("#chart-6 .anchor")) == ["98 thousand"]
  expect tab.attribute(css("#chart-6 .known"), "points")
    == "0.00,84.50 7.14,81.00 14.29,76.50 21.43,71.00 28.57,67.00 35.71,61.50 42.86,57.50 50.00,51.00"
}

test "the top bar shows which charts are revealed, and goes to each" {
  tab = open_tab("/")
  sketch_and_reveal(tab, 4, [0; 12])
  expect tab.texts(css("nav .done")) == ["4"]
  tab.click("Chart 2")
  expect tab.is_focused(css("#chart-2"))
  tab.click("Habits")
  expect tab.is_focused(css("#habits"))
}

test "every screen fits a phone, where marking a finding scrolls back to its chart" {
  set_time_limit(120s)
  tab = open_tab("/")
  tab.set_reduced_motion(true)
  tab.resize(360, 640)
  sketch_and_reveal(tab, 6, [0; 7])
  expect tab.texts(css(".legend span")) == ["Real, 2020: 95 thousand", "You: 98 thousand"]
  tab.click("Show the slope on the chart")
  expect tab.bounding_box(css("#chart-6 .plot")).y > 50.0
  expect not tab.overflows_horizontally(css("html"))

  tab.click("For teachers")
  tab.click("Fill in an example")
  expect not tab.overflows_horizontally(css("html"))
}

test "two tabs that take turns keep each other's work" {
  (first, second) = (open_tab("/"), open_tab("/"))
  sketch_by_keys(first, 6, [1, 1])
  sketch_and_reveal(second, 2, [0; 12])
  sketch_and_reveal(first, 6, [0; 5])
  for tab in [first, second] { expect tab.texts(css("nav .done")) == ["2", "6"] }
}

test "random use doesn't break the article or the desk" {
  set_time_limit(120s)
  tab = open_tab("/")
  sketch_and_reveal(tab, 6, [0; 7])
  tab.run_random_steps(30)

  desk = open_tab("/#teach", browser: "teacher")
  desk.click("Fill in an example")
  desk.run_random_steps(30)
}

fn center(box: BoundingBox) -> (F64, F64) { (box.x + box.width / 2.0, box.y + box.height / 2.0) }

test "a guess is drawn over its year's label, and level with its value's" {
  tab = open_tab("/")
  tab.set_reduced_motion(true)
  drag(tab, 6, [spot(64.0, 25.0)])
  dot = center(tab.bounding_box(css(".guess")))
  year = center(tab.bounding_box(css("#chart-6 .years span", text: "1970")))
  value = center(tab.bounding_box(css("#chart-6 .values span", text: "150")))
  expect (dot.0 - year.0).abs() < 1.0 and (dot.1 - value.1).abs() < 1.0
}
