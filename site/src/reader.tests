import test_tabs { open_tab }
import ./gestures { Hand, link_to, part, sketch_and_reveal, sketch_by_keys }
import ./pupils
import ./rules/plan { Draft, Plan }
import ./rules/samples { rows_from }

with test_tabs

test "a revealed guess outlasts trying a lesson as a student, and a reload" {
  tab = open_tab("/")
  sketch_and_reveal(tab, 6, [1, 2, -1, -1, 0, 0, 0])
  guess = tab.attribute(part(6, ".line.drawn"), "points")
  for control in [
    "For teachers",
    "Fill in an example",
    "Add to the lesson",
    "Try it as a student",
    "For teachers",
    "Back to Saltmere",
  ] {
    tab.press_in(control, "enter")
  }

  expect tab.attribute(part(6, ".revealed .line.drawn"), "points") == guess
  tab.reload()
  expect tab.attribute(part(6, ".revealed .line.drawn"), "points") == guess
}

// app.stet claims that only a few functions save anything. These controls go through them all.
test "no control that saves anything changes a revealed guess" {
  set_time_limit(120s)
  tab = open_tab("/")
  tab.set_reduced_motion(true)
  sketch_and_reveal(tab, 6, [1, 2, -1, -1, 0, 0, 0])
  guess = tab.attribute(part(6, ".line.drawn"), "points")

  sketch_by_keys(tab, 1, [1])
  tab.press_in(part(1, ".controls .ghost"), "enter")
  sketch_and_reveal(tab, 1, [0; 12])
  tab.type("Your name", "Ana")
  for control in [
    "For teachers",
    "Fill in an example",
    "Add to the lesson",
    "Edit Be kind, rewind",
    "Save changes",
    "Fill in an example",
    "Clear the form",
    "Discard",
    "Remove Be kind, rewind",
    "Remove",
  ] {
    tab.press_in(control, "enter")
  }

  tab.press_in("Begin with the six Saltmere charts", "space")
  for field in ["Years and values", "Lesson title", "Introduction"] { tab.type(field, "Words") }

  tab.press_in("Class results", "enter")
  expect pupils.collect(tab, pupils.results_of("Ana", [(6, List.filled(7, 50))])).size == 1
  for control in [
    "Empty the class",
    "Empty it",
    "For teachers",
    "Try it as a student",
    "Hand over to the next reader",
    "Hand over",
  ] {
    tab.press_in(control, "enter")
  }

  sketch_and_reveal(tab, 6, [0; 7])
  expect tab.attribute(part(6, ".earlier"), "points") == guess
}

test "a guess that couldn't be saved stays revealed while other charts are drawn" {
  tab = open_tab("/")
  sketch_by_keys(tab, 6, [1])
  tab.set_storage_full(true)
  sketch_and_reveal(tab, 6, [0; 6])
  sketch_by_keys(tab, 1, [1])
  expect tab.count(part(6, ".revealed")) == 1
}

test "a notebook that was saved before readers had names still opens" {
  series = `{"years":[2000,2001,2002,2003],"known":[1000,2000],"hidden":[3000,4000]}`
  sketch = `{"series":` + series + `,"guesses":[2000,2000],"is_revealed":true}`
  tab = open_tab(link_to(Plan {
    charts: [Draft { title: "Old", rows: rows_from(2000, "1 2 3 4") }],
  }))

  tab.store(
    :local,
    "notebook",
    `{"reader":1,"sketches":[[{"reader":1,"series":` + series + `},` + sketch + `]]}`,
  )
  tab.reload()
  expect tab.texts(part(1, ".level h3")) == ["Too low"] and tab.value("Your name") == ""
}
