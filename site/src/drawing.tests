import test_tabs { open_tab }
import ./gestures { drag_along, part, pixels, point, sketch_by_keys }

with test_tabs

// Chart 6 hides the censuses from 1960, at x = 57, to 2020, at x = 100.
test "a sketch with a gap in it can't be revealed" {
  tab = open_tab("/")
  expect tab.is_disabled(part(6, ".reveal"))
  drag_along(tab, 6, [(50.0, 50.0), (72.0, 50.0)])
  expect tab.texts(part(6, ".remaining")) == ["4 years still need a guess, starting with 1990."]

  drag_along(tab, 6, [(85.0, 25.0), (101.0, 25.0)])
  expect tab.texts(part(6, ".remaining")) == ["Only 1990 still needs a guess."]
  expect tab.count(part(6, ".line.drawn")) == 2 and tab.is_disabled(part(6, ".reveal"))

  drag_along(tab, 6, [(78.0, 75.0)])
  expect tab.is_enabled(part(6, ".reveal"))
  expect tab.attribute(part(6, ".line.drawn"), "points")
    == "50.00,51.00 57.14,50.00 64.29,50.00 71.43,50.00 78.57,75.00 85.71,25.00 92.86,25.00 100.00,25.00"
}

test "only a pressed pointer draws, and it shows the value that it's on" {
  tab = open_tab("/")
  point(tab, 6, 64.0, 25.0)
  expect tab.count(part(6, ".guess")) == 0
  tab.pointer_down()
  expect tab.texts(part(6, ".guess .tag")) == ["1970: 150 thousand"]
}

test "an unfinished sketch outlasts a reload, and can be erased" {
  tab = open_tab("/")
  drag_along(tab, 6, [(50.0, 50.0), (72.0, 20.0)])
  tab.reload()
  expect tab.count(part(6, ".guess")) == 3
  tab.click(part(6, ".controls .ghost"))
  expect tab.count(part(6, ".guess")) == 0 and tab.is_visible(part(6, ".invitation"))
}

test "a second finger doesn't draw, and an interrupted stroke is kept" {
  tab = open_tab("/")
  pad = part(6, ".pad")
  (width, height) = pixels(tab, 6, 100.0, 100.0)
  tab.finger_down(pad, 0.52 * width, 0.5 * height)
  tab.finger_move(pad, 0.65 * width, 0.5 * height)
  tab.finger_down(pad, 0.9 * width, 0.2 * height, finger: 2)
  tab.finger_move(pad, 0.99 * width, 0.2 * height, finger: 2)
  tab.cancel_touch()
  tab.reload()
  expect tab.texts(part(6, ".remaining")) == ["5 years still need a guess, starting with 1980."]
}

test "the keys draw a whole sketch, and can go back to mend one year" {
  tab = open_tab("/")
  sketch_by_keys(tab, 6, [0, 1, 0, 0, -12, 0, 1])
  expect tab.texts(part(6, ".pen")) == ["2020: 10 thousand"] and tab.is_enabled(part(6, ".reveal"))

  tab.press("left")
  tab.press("shift+up")
  expect tab.texts(part(6, ".pen")) == ["2010: 1 thousand"]
  expect tab.attribute(part(6, ".line.drawn"), "points")
    == "50.00,51.00 57.14,51.00 64.29,46.00 71.43,46.00 78.57,46.00 85.71,100.00 92.86,99.50 100.00,95.00"
}

test "after erasing, the keys start again from the first missing year" {
  tab = open_tab("/")
  sketch_by_keys(tab, 6, [1, 1, 1])
  tab.click(part(6, ".controls .ghost"))
  sketch_by_keys(tab, 6, [-1])
  expect tab.texts(part(6, ".pen")) == ["1960: 88 thousand"]
}
