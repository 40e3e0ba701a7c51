import json
import random
import test_tabs { BrowserTab, css, open_tab }
import ./gestures { copy_results, lesson_in, link_to, markup, part, sketch_and_reveal }
import ./pupils { all_four, collect, open_class, results_of, traced_1, uncover }
import ./rules/samples { Figure, rows_from }
import ./rules/plan { Draft }

with test_tabs

fn drawers(tab: BrowserTab) -> Text {
  tab.texts(css(".board header .kicker")).map(it => Text(it.words().list()[5])).join(" ")
}

fn edit_example(desk: BrowserTab, headline: Str, field: Str, typed: Str) {
  desk.press_in("Edit {headline}", "enter")
  desk.type(field, typed)
  desk.press_in("Save changes", "enter")
}

test "a sketch belongs to the chart with its exact series, in whichever lesson is in view" {
  set_time_limit(120s)
  desk = open_tab("/#teach")
  desk.click("Fill in an example")
  rows = desk.value("Years and values")
  desk.click("Add to the lesson")
  desk.click("Begin with the six Saltmere charts")
  lesson = lesson_in(desk.attribute("Try it as a student", "href") else "")

  tab = open_class(results_of("Eve", [traced_1, (7, List.filled(4, 30))], lesson: lesson))
  tab.press_in("Show the habits and students", "enter")
  expect drawers(tab) == "1 0 0 0 0 0" and tab.texts(css("#students td"))[..2] == ["Eve", "1"]
  expect tab.texts(css(".strays")) == ["1 sketch fits no chart in view, and will be kept."]
  tab.press_in("My lesson", "enter")
  tab.reload()
  tab.press_in("Show the habits and students", "enter")
  expect drawers(tab) == "1 0 0 0 0 0 1" and tab.texts(css("#students td"))[..2] == ["Eve", "2"]
  expect tab.count(css(".strays")) == 0

  uncover(tab, 7, steps: 2)
  edit_example(desk, "Be kind, rewind", "Headline", "Tapes")
  expect tab.texts(part(7, "h2")) == ["Tapes"] and drawers(tab) == "1 0 0 0 0 0 1"
  edit_example(desk, "Tapes", "Years and values", rows.replace("2020, 1", "2020, 2"))
  expect drawers(tab) == "1 0 0 0 0 0 0" and tab.count(css(".strays")) == 1
  edit_example(desk, "Tapes", "Years and values", rows)
  expect drawers(tab) == "1 0 0 0 0 0 1" and tab.count(part(7, ".line")) == 1
}

test "a lesson that's empty, or can't be read, says so and quotes no value" {
  tab = open_class(all_four())
  tab.click("My lesson")
  expect tab.is_visible("Your lesson has no charts yet.")
    and tab.has_text(css(".strays"), "6 sketches")
  spoiled = Draft { id: 1, title: "Swifts", rows: rows_from(2000, "1 2 3 31415x") }
  tab.store(:local, "plan", json.encode(Plan { charts: [spoiled] }))
  expect tab.has_text(css(".alert"), "until you edit “Swifts”")
    and not tab.screen().contains("31415")
}

// The two answers have one axis, and the same guesses get different findings against them.
fn open_against(hidden: Str, browser: Str) -> BrowserTab {
  draft = Draft {
    title: "Swifts",
    rows: rows_from(2000, "480 490 500 {hidden}"),
    explanation: hidden,
  }

  tab = open_tab("/#class=own", browser: browser)
  tab.store(:local, "plan", json.encode(Plan { charts: [draft] }))
  lesson = lesson_in(link_to(Plan { charts: [draft] }))
  guesses: List<Figure> = [560, 530, 540]
  expect collect(
    tab,
    results_of("Ana", [(1, guesses)], lesson: lesson)
      + results_of("Ana", [(1, guesses.reversed())], lesson: lesson),
  ).size == 2
  tab
}

fn all_that_shows(tab: BrowserTab) -> List<Text> { markup(tab, "main") + [tab.screen()] }

test "the screen is the same for two answers with one axis, until the second step" {
  set_time_limit(120s)
  tabs = [open_against("560 530 540", "first"), open_against("495 470 440", "second")]
  expect all_that_shows(tabs[0]) == all_that_shows(tabs[1])
  for tab in tabs { uncover(tab, 1, steps: 1) }
  expect all_that_shows(tabs[0]) == all_that_shows(tabs[1])
  for tab in tabs { uncover(tab, 1, steps: 2) }
  expect tabs[0].screen() != tabs[1].screen()
}

type Move = paste | step | empty | reload | switch_lesson | visit_desk | leave_site

test "each of two tabs shows just as much as it asked for, whatever they both do" {
  set_time_limit(120s)
  var rng = random.new(each(1, 2, 3)), steps = [0, 0], is_empty = true
  tabs = [open_tab("/#class"), open_tab("/#class")]
  tabs[0].store(:local, "plan", json.encode(Plan { has_saltmere: true }))
  tabs[1].store(:local, "plan", json.encode(Plan { has_saltmere: true }))
  moves = Move.all[..] + [Move.paste, :paste] + List.filled(7, Move.step)
  for i in 0..40 {
    (side, move) = (rng.below(2), moves[rng.below(moves.size)])
    tab = copy tabs[side]
    if is_empty and move is :step | :empty { continue }
    match move {
      :paste => _ = collect(tab, results_of("Student {i}", [traced_1]))
      :step => uncover(tab, 1, steps: min(steps[side] + 1, 2))
      :empty => for control in ["Empty the class", "Empty it"] { tab.press_in(control, "enter") }
      :reload => tab.reload()
      :switch_lesson => tab.press_in(css(".lessons [aria-current=false]"), "enter")
      :visit_desk => {
        tab.press_in("For teachers", "enter")
        tab.back()
      }
      :leave_site => tab.fire_event(css("main"), "pagehide")
    }

    match move {
      :paste => is_empty = false
      :step => steps[side] = min(steps[side] + 1, 2)
      :empty => (steps, is_empty) = ([0, 0], true)
      else => steps[side] = 0
    }

    for at, each_tab in tabs {
      expect each_tab.count(css(".line.middle")) == min(steps[at], 1)
      expect each_tab.count(css(".line.real, .explanation, .findings")) == steps[at] / 2 * 3
    }
  }
}

test "it all fits a phone or a tablet, even with the longest name" {
  set_time_limit(120s)
  longest = "W".repeat(40)
  tab = open_class("{all_four()}{results_of(longest, [traced_1])}")
  tab.set_reduced_motion(true)
  tab.resize(each(320, 768), 568)
  uncover(tab, 1, steps: 2)
  tab.click("Show the habits and students")
  tab.press_in(longest, "enter")
  expect tab.count(css(".own .finding")) == 3
  for box in ["html", "#chart-1", "#students", ".receipts"] {
    expect not tab.overflows_horizontally(css(box))
  }
}

test "a full class can be gone through with the Tab key" {
  set_time_limit(120s)
  tab = open_class(List.filled_by(200, i => results_of("Student {i + 1}", [traced_1])).join("\n"))
  tab.set_reduced_motion(true)
  tab.press_in("Students", "enter")
  for key in ["tab", "enter"] { tab.press(key) }
  tab.focus("Student 1")
  for _ in 0..2 * 39 { tab.press("tab") }
  expect tab.is_focused("Student 40")
}

test "random use doesn't break it" {
  set_time_limit(120s)
  tab = open_class(all_four())
  uncover(tab, 1, steps: 2)
  tab.press_in("Show the habits and students", "enter")
  tab.run_random_steps(30)
}

test "a chart with no explanation goes from the desk to the table, and each copy says so" {
  set_time_limit(120s)
  tab = open_tab("/#teach")
  tab.type("Years and values", rows_from(2000, "10 20 30 40"))
  tab.type("Headline", "Swifts")
  for control in ["Add to the lesson", "Copy the link for students"] {
    tab.press_in(control, "enter")
  }

  expect tab.is_visible("Copied. If you change the lesson, copy its link again.")

  student = open_tab("/#{(tab.copied() else "").cut('#').1 else ""}", browser: "student")
  sketch_and_reveal(student, 1, [0, 0])
  expect student.count(css(".finding")) == 3 and student.count(css(".explanation")) == 0
  handed_in = copy_results(student, "Ana")
  expect student.is_visible("Copied. Paste it wherever you hand in work.")

  for control in ["Class results", "My lesson"] { tab.press_in(control, "enter") }
  expect tab.texts(css(".invitation")) == ["Nobody has handed this in"]
  expect collect(tab, handed_in) == ["Added Ana, with 1 chart."]
  expect tab.texts(css(".invitation")) == ["What did the class draw?"]
  uncover(tab, 1, steps: 2)
  expect tab.count(css(".finding")) == 3 and tab.count(css(".explanation")) == 0

  for control in ["Show the habits and students", "Copy the table"] {
    tab.press_in(control, "enter")
  }

  expect tab.is_visible("Copied. Paste it into a spreadsheet.")
}
