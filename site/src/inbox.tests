import random
import test_tabs { BrowserTab, css, open_tab }
import ./gestures { Hand, copy_results, part, sketch_and_reveal, sketch_by_keys }
import ./pupils {
  all_four, ana, ana_twice, ben, collect, cy, cy_again, dee, inbox_field, level_1, listed,
  open_class, results_of, traced_1, traced_2,
}

with test_tabs

const damaged = "Refused: its code is damaged. Ask for the results to be copied again."
const no_code = "Refused: this text has no code. Ask for all that “Copy my results” now gives."
const nobody = "Nobody added: this text has no code. Ask for all that “Copy my results” now gives."

fn conflict(name: Str) -> Text {
  "Refused: {name} has already handed in a different guess for chart 1, “The road that would end traffic”. If this is another student, they need another name."
}

fn without_code(results: Str) -> Text { results.cut_text("This code").0 }

fn class_size(tab: BrowserTab) -> Text { tab.texts(css(".class-size")).join("") }

fn count_students(tab: BrowserTab) -> Int {
  class_size(tab).cut(' ').0.to_int() else panic("it begins with a number")
}

test "four hand-ins go in at once, amid greetings, though one is wrapped and quoted" {
  tab = open_tab("/")
  tab.click("For teachers")
  tab.click("Class results")
  expect collect(tab, all_four()) == [
    "Added Ana, with 2 charts.",
    "Added Ben, with 2 charts.",
    "Added Cy, with 1 chart.",
    "Added Dee, with 1 chart.",
  ]
  expect tab.texts(css(".tally")) == ["Of 4 hand-ins, none was refused."]
  tab.reload()
  expect class_size(tab) == "4 students in the class"
}

test "what a student copies has only the present reader's revealed sketches" {
  set_time_limit(120s)
  (student, teacher) = (open_tab("/", browser: "student"), open_tab("/#class"))
  student.set_reduced_motion(true)
  sketch_and_reveal(student, 6, [0; 7])
  sketch_by_keys(student, 3, [0; 12])
  expect collect(teacher, copy_results(student, "Ana")) == ["Added Ana, with 1 chart."]

  student.press_in("Hand over to the next reader", "enter")
  student.click("Hand over")
  sketch_and_reveal(student, 1, [0; 12])
  expect collect(teacher, copy_results(student, "Ben")) == ["Added Ben, with 1 chart."]
}

test "the field never holds any text, whether it's pasted or comes as input" {
  tab = open_tab("/#class")
  expect ana().contains("8 min under")
  expect collect(tab, ana()) == ["Added Ana, with 2 charts."]
  expect tab.value(inbox_field) == "" and not tab.screen().contains("8 min under")

  tab.type(inbox_field, "Hi")
  expect tab.value(inbox_field) == "" and tab.has_text(css(".receipts"), "has no code")
}

test "a later hand-in adds new charts under the first spelling, and then changes nothing" {
  tab = open_class(all_four())
  expect collect(tab, cy_again()) == ["Added 1 new chart for Cy."]
  saved = tab.stored(:local, "class")
  expect collect(tab, each(cy(), cy_again()))
    == ["Nothing changed: you already have all of this from Cy."]
  expect tab.stored(:local, "class") == saved and class_size(tab) == "4 students in the class"
}

test "a different guess is refused whole, naming the student and the chart" {
  tab = open_class(all_four())
  saved = tab.stored(:local, "class")
  expect collect(tab, results_of("ana", [traced_1, traced_2])) == [conflict("Ana")]
  tab.click("My lesson")
  expect tab.has_text(
    css(".receipts"),
    "for “The road that would end traffic”, which isn’t in view.",
  )
  expect tab.stored(:local, "class") == saved
}

test "damaged codes are refused, and the others still go in" {
  tab = open_tab("/#class")
  (whole, at) = (ana(), ana().size - 100)
  changed = "{whole[..at]}{if whole[at] == 'A' { "B" } else { "A" }}{whole[at + 1..]}"
  expect collect(tab, "{changed}\n{ben().first_bytes(ben().size - 40)}\n{dee()}")
    == [damaged, damaged, "Added Dee, with 1 chart."]
  expect tab.texts(css(".tally")) == ["Of 3 hand-ins, 2 were refused."]

  expect collect(tab, each("Hello", without_code(ana()))) == [nobody]
  expect class_size(tab) == "1 student in the class"
}

test "with 200 students in, a new name is refused, and a new chart is still taken" {
  set_time_limit(120s)
  tab = open_class(List.filled_by(200, i => results_of("Student {i}", [traced_1])).join("\n"))
  expect collect(tab, "{ana()}{results_of("student 7", [traced_2])}") == [
    "Refused: the class already has 200 students, so there’s no room for Ana.",
    "Added 1 new chart for Student 7.",
  ]
  expect class_size(tab) == "200 students in the class"
}

test "the class is emptied only after a yes" {
  tab = open_class(all_four())
  tab.click("Empty the class")
  tab.press("escape")
  expect class_size(tab) == "4 students in the class"
  tab.click("Empty the class")
  tab.click("Empty it")
  expect tab.count(css(".receipts")) == 0 and tab.is_focused(inbox_field)
  tab.reload()
  expect class_size(tab) == "0 students in the class"
}

test "two tabs collect into one class, and one that hasn't heard of a guess can't replace it" {
  (first, second) = (open_class(ana()), open_class(ben()))
  expect collect(first, cy()) == ["Added Cy, with 1 chart."]
  for tab in [first, second] { expect class_size(tab) == "3 students in the class" }

  stale = open_tab("/#class", browser: "other")
  stale.store(:local, "class", first.stored(:local, "class"), is_heard: false)
  expect collect(stale, "{results_of("Ana", [traced_1])}{dee()}")[0].starts_with("Refused: Ana has")
  expect class_size(stale) == "4 students in the class"
}

test "collecting leaves this browser's own charts blank, and gives them no gray line" {
  tab = open_class(all_four())
  expect tab.stored_keys(:local) == ["class"]
  tab.visit("/")
  expect tab.count(css(".real, .drawn, .earlier")) == 0 and tab.count(css(".pad")) == 6
  sketch_and_reveal(tab, 1, [0; 12])
  expect tab.count(part(1, ".line.real")) == 1 and tab.count(css(".earlier")) == 0
}

test "a browser that can't save the class says so, and still keeps a guess until it's reloaded" {
  tab = open_tab("/#class")
  tab.set_storage_full(true)
  expect collect(tab, ana()) == ["Added Ana, with 2 charts."]
  expect tab.is_visible("Your changes couldn't be saved on this device.")
  expect collect(tab, results_of("Ana", [traced_1]))[0].starts_with("Refused: Ana has")
}

test "Enter or a space leaves the list as it is, and other text is refused" {
  tab = open_class(ana_twice())
  two_of_three: List<Text> = [
    "Added Ana, with 1 chart.",
    "Added Ben, with 1 chart.",
    conflict("Ana"),
  ]
  expect listed(tab) == two_of_three
  tab.press_in(inbox_field, each("enter", "space"))
  expect listed(tab) == two_of_three and tab.value(inbox_field) == ""
  expect collect(tab, "Hello") == [nobody]
}

test "results with no code aren't called nobody, in a paste that added someone" {
  tab = open_class(without_code(ana()) + ben())
  expect listed(tab) == [no_code, "Added Ben, with 2 charts."]
}

test "whatever is pasted, the list tells of each student that the last paste with text added" {
  set_time_limit(120s)
  var rng = random.new(1), added = 0
  (tab, blanks) = (open_tab("/#class"), ["", " ", "\r\n", "\t", "\u{a0}", "\u{3000}"])
  for _ in 0..40 {
    pasted = List
      .filled_by(1 + rng.below(3), _ => {
        results = results_of("Student {rng.below(30)}", [[level_1, traced_1][rng.below(2)]])
        match rng.below(6) {
          0 | 1 => results
          2 => without_code(results)
          3 => "Hello"
          else => Text(blanks[rng.below(blanks.size)])
        }
      })
      .join("\n")

    (earlier, size) = (listed(tab), count_students(tab))
    list = collect(tab, pasted)
    if pasted.is_blank() { expect list == earlier } else { added = count_students(tab) - size }
    expect list.count(line => line.starts_with("Added Student")) == added
    expect added == 0 or not list.any(line => line.contains("Nobody"))
  }
}

test "results with no code are called nobody only if the rest of the paste is refused too" {
  tab = open_class(results_of("Ben", [traced_1]))
  expect collect(tab, without_code(ana()) + results_of("Ben", [traced_1]))
    == [no_code, "Nothing changed: you already have all of this from Ben."]
  expect collect(tab, without_code(ana()) + results_of("Ben", [level_1]))
    == [nobody, conflict("Ben")]
  expect class_size(tab) == "1 student in the class"
}
