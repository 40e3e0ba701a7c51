import test_tabs { open_tab }
import ./gestures { part, sketch_and_reveal }

with test_tabs

test "a revealed guess outlasts trying a lesson as a student, and a reload" {
  tab = open_tab("/")
  sketch_and_reveal(tab, 6, [1, 2, -1, -1, 0, 0, 0])
  guess = tab.attribute(part(6, ".line.drawn"), "points")
  for control in [
    "For teachers",
    "Fill in an example",
    "Add to the lesson",
    "Try it as a student",
    "For teachers",
    "Back to Saltmere",
  ] {
    tab.press_in(control, "enter")
  }

  expect tab.attribute(part(6, ".revealed .line.drawn"), "points") == guess
  tab.reload()
  expect tab.attribute(part(6, ".revealed .line.drawn"), "points") == guess
}
