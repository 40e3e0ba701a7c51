import test_tabs { BrowserTab, css, open_tab }
import ./gestures { part }
import ./pupils {
  all_four, collect, cy_again, falling_1, open_class, results_of, rising_3, straight, traced_1,
  traced_2, uncover,
}

with test_tabs

fn show_students(tab: BrowserTab) { tab.press_in("Show the habits and students", "enter") }

// Each row's cells, apart from the one with its Remove button.
fn rows(tab: BrowserTab) -> List<Text> {
  tab.texts(css("#students td")).chunks(5).map(cells => cells[..4].join("|"))
}

test "the habits and the table wait behind a button, in that tab alone" {
  (tab, other) = (open_class(all_four()), open_tab("/#class"))
  expect tab.count(css(".class-habits, table")) == 0
  show_students(tab)
  expect tab.texts(css(".class-habits li"))
    == ["Late turns: 1 of 4 students", "Playing down change: 1 of 4 students"]
  expect rows(tab) == ["Ana|2|2|Late turns, Playing down change", "Ben|2|0|", "Cy|1|0|", "Dee|1|0|"]
  expect tab.count(css(".line")) == 6 and other.count(css(".class-habits, table")) == 0

  _ = collect(other, cy_again())
  expect tab.texts(css(".class-habits li")) == [
    "Missing turns: 1 of 4 students",
    "Late turns: 1 of 4 students",
    "Playing down change: 1 of 4 students",
    "The wrong direction: 1 of 4 students",
  ]
  expect rows(tab)[2] == "Cy|2|2|Missing turns, The wrong direction"
  tab.reload()
  expect tab.count(css(".class-habits, table")) == 0
}

test "the copied table has a heading, and a row for each student" {
  tab = open_class(all_four())
  show_students(tab)
  tab.press_in("Copy the table", "enter")
  lines = (tab.copied() else "").lines()
  expect lines.size == 5 and lines.all(line => line.split('\t').list().size == 4 + 6 * 3)
  expect lines[0].starts_with(
    "Name\tCharts\tHabits\tWhich habits\t1. The road that would end traffic: level\t"
  )
  expect lines[3]
    == "Cy\t1\t0\t\tToo low\tWent the wrong way\tMissed the low point{"\t".repeat(15)}"
  expect lines[4].starts_with("Dee\t1\t0\t{"\t".repeat(7)}Too high\t")
}

test "students are in the order of their names, whatever their case and accents" {
  tab = open_class(
    ["Zoe", "émile", "Ben", "ana"].map(name => results_of(name, [traced_1])).join("")
  )
  show_students(tab)
  expect rows(tab) == ["ana|1|0|", "Ben|1|0|", "émile|1|0|", "Zoe|1|0|"]
  expect tab.is_visible("Nobody has made the same mistake on two charts of this lesson.")
}

test "once a student is removed, after a yes, a refused hand-in goes in" {
  (tab, again) = (open_class(all_four()), results_of("ana", [traced_1, traced_2]))
  show_students(tab)
  tab.press_in("Remove Ana", "enter")
  tab.press("escape")
  expect collect(tab, again)[0].starts_with("Refused: Ana")
  expect tab.has_text(css("#chart-2 .kicker"), "Drawn by 0 students")

  tab.press_in("Remove Ana", "enter")
  tab.click("Remove")
  expect tab.is_focused(css("#students")) and rows(tab) == ["Ben|2|0|", "Cy|1|0|", "Dee|1|0|"]
  expect collect(tab, again) == ["Added ana, with 2 charts."] and rows(tab)[0] == "ana|2|0|"
  expect tab.has_text(css("#chart-3 .kicker"), "Drawn by 2 students")
}

test "the first paste into an emptied class doesn't show its habits" {
  tab = open_class(all_four())
  show_students(tab)
  tab.click("Empty the class")
  tab.click("Empty it")
  expect tab.is_disabled("Show the habits and students")
  _ = collect(tab, all_four())
  expect tab.count(css(".class-habits, table")) == 0
}

test "a chosen student's line is picked out, with their findings only where the real line shows" {
  tab = open_class(all_four())
  show_students(tab)
  tab.press_in("Ana", "enter")
  expect tab.count(css(".line")) == 6 and tab.count(css(".finding")) == 0

  uncover(tab, 1, steps: 2)
  uncover(tab, 3, steps: 1)
  expect tab.attribute(part(3, ".line.chosen"), "points")
    == tab.attribute(part(3, ".line.student:first-child"), "points")
  expect tab.texts(css(".key .chosen")) == ["Ana", "Ana"] and tab.count(part(3, ".finding")) == 0
  expect tab.texts(part(1, ".own .finding h3"))
    == ["Right only on average", "Played down the fall", "Placed the low point late"]
  expect tab.texts(part(1, ".own .timing p")) == [
    "The real low point came in 2015, and Ana’s between 2012 and 2023. Timed by its last year, 2023, Ana’s is 8 years later.",
  ]
  tab.press_in(part(1, ".own .timing button"), "enter")
  expect tab.texts(css(".ring")) == ["2015", "2012–2023"]

  tab.press_in("Dee", "enter")
  expect tab.texts(css(".key .chosen")) == ["Dee didn’t hand this in", "Dee"]
  expect tab.count(css(".own")) == 0 and tab.count(css(".line.chosen")) == 1
  tab.press_in(each("Dee", "Choose nobody"), "enter")
  expect tab.count(css(".chosen")) == 0
}

test "a student who's removed isn't picked out by handing in again" {
  tab = open_class(all_four())
  show_students(tab)
  uncover(tab, 1, steps: 1)
  tab.press_in("Ana", "enter")
  expect tab.count(css(".line.chosen")) == 1
  tab.press_in("Remove Ana", "enter")
  tab.click("Remove")
  _ = collect(tab, pupils.ana())
  expect tab.count(css(".line.student")) == 3 and tab.count(css(".chosen")) == 0
}

test "the class's crossing and the chosen student's wait for the second step" {
  tab = open_class(all_four())
  show_students(tab)
  tab.press_in("Ana", "enter")
  uncover(tab, 1, steps: 1)
  expect tab.count(css(".line.chosen")) == 1 and not tab.has_text(css("body"), "crossed")

  uncover(tab, 1, steps: 2)
  expect tab.texts(css(".level p:last-of-type")) == [
    "The class’s line crossed the real one in 2016, from over to under.",
    "Ana’s line crossed the real one in 2018, from over to under.",
  ]
  tab.press_in("Ben", "enter")
  expect tab.texts(css(".own .level p")) == ["Ben’s line averaged 27 min, and the real one 27 min."]
}

fn with_six_habits(name: Str) -> Text {
  results_of(name, [
    falling_1,
    (2, straight(1190, 50)),
    rising_3,
    (4, List.filled(12, 1000)),
    (5, straight(44, -4)),
    (6, [140, 130, 120, 110, 100, 20, 10]),
  ])
}

test "the habits get the table's spare width, so six of them take two lines" {
  tab = open_class(with_six_habits("Eve"))
  tab.resize(1280, 800)
  show_students(tab)
  expect rows(tab)[0].starts_with("Eve|6|6|")
  line = tab.bounding_box(css(".pick")).height
  expect tab.bounding_box(css("#students td:nth-child(4)")).height < 3.0 * line
}

test "the longest name can be read whole, on a wide screen or a phone" {
  tab = open_class(with_six_habits("W".repeat(40)))
  tab.resize(each(1280, 800, 320), 800)
  show_students(tab)
  (name, cell) = (tab.bounding_box(css(".pick")), tab.bounding_box(css("#students td:has(.pick)")))
  expect cell.x <= name.x and name.x + name.width <= cell.x + cell.width
  expect cell.y <= name.y and name.y + name.height <= cell.y + cell.height
  for box in ["html", "#students", "#students :has(> table)", ".pick"] {
    expect not tab.overflows_horizontally(css(box))
  }
}
