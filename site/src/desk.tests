import random
import test_tabs { BrowserTab, becomes_true, css, open_tab, wait }
import ./gestures { copy_results, sketch_and_reveal }
import ./pupils
import ./rules/samples { rows_from }

with test_tabs

const rows = "Year\tNests\n1990\t90\n1995\t80\n2000\t60\n2005\t20\n2020\t50"

fn add_chart(tab: BrowserTab, headline: Str, pasted: Str) {
  tab.type("Years and values", pasted)
  tab.type("Headline", headline)
  tab.click("Add to the lesson")
}

test "a pasted series becomes a chart that stops where the teacher chose" {
  tab = open_tab("/")
  tab.click("For teachers")
  tab.type("Years and values", rows)
  expect tab.value("Last year that students see") == "2000"
  tab.type("Last year that students see", "1995")
  tab.type("Unit", "nests")
  tab.type("What’s measured", "Nests in the tower")
  tab.type("Story, shown before they draw", "The roof was mended.")
  tab.type("Explanation, shown after the reveal", "Boxes went up.")
  expect tab.texts(css(".preview .anchor")) == ["80 nests"]
  add_chart(tab, "Swifts", rows)
  expect tab.value("Years and values") == ""
  expect tab.texts(css(".size")) == ["1 chart. It takes two to find a habit."]

  tab.click("Try it as a student")
  expect tab.is_visible("The roof was mended.") and tab.is_visible("Nests in the tower")
  expect not tab.screen().contains("Boxes went up.")
  sketch_and_reveal(tab, 1, [0, 0, 0])
  expect tab.is_visible("You were furthest out in 2005: 60 nests over.")
  expect tab.screen().contains("Boxes went up.")
}

test "a form with a mistake says what's wrong, and keeps its text through a reload" {
  tab = open_tab("/#teach")
  add_chart(tab, "Swifts", "{rows}\n2021\tlots")
  expect tab.texts(css("form .danger")) == ["Line 7: “lots” isn’t a number like the others."]
  tab.reload()
  tab.click("Continue your chart")
  expect tab.value("Headline") == "Swifts" and not tab.is_visible("Try it as a student")
  add_chart(tab, " ", rows)
  expect tab.texts(css("form .danger")) == ["Give the chart a headline."]
}

test "the example can be added, but not twice" {
  tab = open_tab("/#teach")
  for _ in 0..2 {
    tab.click("Fill in an example")
    tab.click("Add to the lesson")
  }

  expect tab.texts(css("form .danger")) == ["“Be kind, rewind” already has these rows."]
}

test "the copied link opens the whole lesson in a student's browser" {
  tab = open_tab("/#teach")
  add_chart(tab, "Swifts", rows)
  tab.click("Begin with the six Saltmere charts")
  tab.type("Lesson title", "Période 3")
  tab.type("Introduction", "Work in pairs.")
  expect tab.texts(css(".size")) == ["7 charts."]
  tab.click("Copy the link for students")
  link = tab.copied() else ""
  expect link.starts_with("http")

  student = open_tab("/#{link.cut('#').1 else ""}", browser: "student")
  expect student.texts(css("h1, .opening p, #chart-7 h2"))
    == ["Période 3", "Work in pairs.", "Swifts"]

  // The desk doesn't show a student the rows of a lesson that they were sent.
  student.click("For teachers")
  expect student.count(css(".planned")) == 0 and tab.count(css(".planned")) == 1
}

test "charts can be edited, reordered and removed" {
  tab = open_tab("/#teach")
  add_chart(tab, "Swifts", rows)
  add_chart(tab, "Martins", "{rows}0")
  tab.press_in("Edit Swifts", "enter")
  tab.type("Headline", "Swallows")
  tab.press_in("Save changes", "enter")
  expect tab.texts(css(".planned strong")) == ["Swallows", "Martins"]

  tab.focus("Move Swallows")
  for key in ["space", "down", "space"] { tab.press(key) }
  expect tab.texts(css(".planned strong")) == ["Martins", "Swallows"]

  tab.press_in("Remove Martins", "enter")
  tab.click("Remove")
  tab.reload()
  expect tab.texts(css(".planned strong")) == ["Swallows"]
}

test "editing another chart asks before it discards a half-filled form" {
  tab = open_tab("/#teach")
  add_chart(tab, "Swifts", rows)
  tab.type("Headline", "Half done")
  tab.press_in("Edit Swifts", "enter")
  tab.press("escape")
  expect tab.value("Headline") == "Half done"
  tab.press_in("Edit Swifts", "enter")
  tab.click("Discard")
  expect tab.value("Headline") == "Swifts"
}

test "the desk opens at its top, from far down the article" {
  tab = open_tab("/")
  tab.click("Habits")
  wait(2s)
  tab.click("For teachers")
  expect becomes_true(5s, () => tab.bounding_box(css("h1")).y > 0.0)
}

test "a half-written chart is still there after its tab is closed" {
  tab = open_tab("/#teach")
  tab.type("Headline", "Half done")
  tab.close()
  later = open_tab("/#teach")
  later.click("Continue your chart")
  expect later.value("Headline") == "Half done"
}

test "saving a chart in one tab doesn't erase the story that was saved in another" {
  (first, second) = (open_tab("/#teach"), open_tab("/#teach"))
  add_chart(first, "Swifts", rows)
  for tab in [first, second] { tab.press_in("Edit Swifts", "enter") }

  second.type("Story, shown before they draw", "The roof was mended.")
  for tab in [second, first] { tab.press_in("Headline", "enter") }

  first.press_in("Edit Swifts", "enter")
  expect first.value("Story, shown before they draw") == "The roof was mended."
}

table Field    | label: Str {
  headline     | "Headline"
  measure      | "What’s measured"
  story        | "Story, shown before they draw"
  explanation  | "Explanation, shown after the reveal"
  title        | "Lesson title"
  introduction | "Introduction"
}

type Move = write(Field) | save | reload | reopen | try_out

// Each of two tabs makes every move once.
fn shuffled_moves(seed: u64) -> List<(Int, Move)> {
  kinds = Field.all.map(field => Move.write(field)) + [:save, :reload, :reopen, :try_out]
  var moves = kinds.flat_map(move => [(0, move), (1, move)]), rng = random.new(seed)
  rng.shuffle(edit moves)
  moves
}

fn expect_to_find(typed: Map<Field, Text>, tab: BrowserTab) {
  if tab.is_visible("Continue your chart") { tab.press_in("Continue your chart", "enter") }
  if not tab.is_visible("Save changes") { tab.press_in(css(".planned .end"), "enter") }
  for field, words in typed { expect tab.value(field.label) == words }
}

test "each field keeps what was last typed in it, whatever two tabs do" {
  set_time_limit(120s)
  var tabs = [open_tab("/#teach"), open_tab("/#teach")], typed = Map<Field, Text>()
  add_chart(tabs[0], "Swifts", rows)
  for i, (side, move) in shuffled_moves(each(1, 2, 3)) {
    tab = copy tabs[side]
    expect_to_find(typed, tab)
    match move {
      :write(field) => {
        tab.type(field.label, "Words {i}")
        typed[field] = "Words {i}"
      }
      :save => tab.press_in("Save changes", "enter")
      :reload => tab.reload()
      :reopen => {
        tab.close()
        tabs[side] = open_tab("/#teach")
      }
      :try_out => {
        tab.press_in("Try it as a student", "enter")
        tab.back()
      }
    }
  }

  for tab in tabs { expect_to_find(typed, tab) }
}

test "a complaint about a discarded form isn't left under the next chart" {
  tab = open_tab("/#teach")
  add_chart(tab, "Swifts", rows)
  add_chart(tab, "Martins", "1990\tlots")
  expect tab.texts(css("form .danger")) == ["A chart needs 4 to 250 years, and this has 1."]
  tab.press_in("Edit Swifts", "enter")
  tab.click("Discard")
  expect not tab.screen().contains("A chart needs")
}

test "a complaint ends however the form comes to change, and from whichever tab" {
  (tab, other) = (open_tab("/#teach"), open_tab("/#teach"))
  for _ in 0..2 { add_chart(tab, "Swifts", rows) }

  expect tab.screen().contains("already has these rows")
  other.click("Continue your chart")
  acting = each(tab, other)
  match each("Headline", "Edit Swifts", "Clear the form") {
    "Headline" => acting.type("Headline", "Martins")
    button => {
      acting.press_in(button, "enter")
      acting.click("Discard")
    }
  }

  expect not tab.screen().contains("already has these rows")
}

test "a saved chart that no longer reads is named, and can be mended" {
  tab = open_tab("/#teach")
  tab.store(:local, "plan", `{"charts":[{"id":1,"title":"Swifts","rows":"1990"}],"next_id":2}`)
  expect tab.is_visible(
    "There’s no link until you edit “Swifts”. Line 1: give a year and just one value."
  )
  expect not tab.is_visible("Try it as a student")

  tab.press_in("Edit Swifts", "enter")
  tab.type("Years and values", rows)
  tab.press_in("Save changes", "enter")
  expect tab.is_visible("Try it as a student")
}

test "a chart with Saltmere's own figures isn't dropped from the link without a word" {
  tab = open_tab("/#teach")
  otters = "92 90 85 83 78 76 70 67 65 59 56 52 48 43 37 33 28 24 22 20 23 28 35 44 55"
  add_chart(tab, "Les loutres", rows_from(2000, otters))
  tab.click("Begin with the six Saltmere charts")
  expect tab.texts(css(".alert")) == [
    "There’s no link until you edit “Les loutres”. “The last day of the dye works” already has these rows.",
  ]
}

// This follows "Giving a lesson" in README.md.
test "a level line on the example is too high, and goes from the student to the class" {
  set_time_limit(120s)
  tab = open_tab("/")
  for control in [
    "For teachers",
    "Fill in an example",
    "Add to the lesson",
    "Try it as a student",
  ] {
    tab.click(control)
  }

  sketch_and_reveal(tab, 1, [0; 4])
  expect tab.texts(css(".finding h3")) == ["Too high", "Played down the fall", "Missed the peak"]
  expect tab.texts(css(".level p")) == [
    "Your line averaged 33 shops, and the real one 14.5 shops.",
    "You were furthest out in 2020: 32 shops over.",
  ]

  handed_in = copy_results(tab, "Ana")
  for control in ["For teachers", "Class results", "My lesson"] { tab.press_in(control, "enter") }
  expect pupils.collect(tab, handed_in) == ["Added Ana, with 1 chart."]
  for control in ["Class’s lines", "Real line", "Show the habits and students"] {
    tab.press_in(control, "enter")
  }

  expect tab.texts(css(".mistakes li")).has("Too high: 1 of 1")
    and tab.texts(css(".pick")) == ["Ana"]
}
