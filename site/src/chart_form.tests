import random
import test_tabs { BrowserTab, css, open_tab }
import ./rules/samples { column, rows_from }

with test_tabs

test "the preview shows a misread paste, and the students' page doesn't" {
  tab = open_tab("/#teach")
  tab.type("Years and values", "2000\t950\n2001\t980\n2002\t1.050\n2003\t1.120")
  expect tab.texts(css(".extremes"))
    == ["As read, the lowest is 1.05 in 2002, and the highest 980 in 2001."]

  // The axis runs from 0 to 2,500.
  expect tab.attribute(css(".line.withheld"), "points") == "33.33,60.80 66.67,99.96 100.00,99.96"
  expect tab.is_visible("Hidden from students")

  tab.type("Headline", "Miete")
  tab.press_in("Add to the lesson", "enter")
  tab.press_in("Try it as a student", "enter")
  expect tab.count(css("#chart-1 .line")) == 1 and tab.count(css("#chart-1 .line.known")) == 1
  expect not tab.screen().contains("1.05")
}

test "the preview has every value, and the earliest of the lowest and of the highest" {
  set_time_limit(120s)
  tab = open_tab("/#teach")
  tab.type("Unit", "%")
  var rng = random.new(1)
  for size in 4..24 {
    values = List.filled_by(size, _ => rng.below(5))
    shown = 2 + rng.below(size - 3)
    var rows = rows_from(2000, values.map(it => "{it}").join(" ")).lines().map(it => Text(it))
    rng.shuffle(edit rows)
    tab.type("Years and values", rows.join("\n"))
    tab.type("Last year that students see", "{1999 + shown}")

    spoken = List.filled_by(size, i => "{2000 + i}: {values[i]}%")
    expect tab.attribute(css("svg:has(.known)"), "aria-label") == spoken[..shown].join("; ")
    expect tab.attribute(css("svg:has(.withheld)"), "aria-label")
      == "Hidden from students: {spoken[shown..].join("; ")}"

    positions = List.filled_by(size, i => i)
    (low, high) = (positions.sorted_by(i => values[i])[0], positions.sorted_by(i => -values[i])[0])
    expect tab.texts(css(".extremes")) == [
      "As read, the lowest is {values[low]}% in {2000 + low}, and the highest {values[high]}% in {2000 + high}.",
    ]
  }
}

fn extremes_of(tab: BrowserTab, values: [Text]) -> List<Text> {
  tab.type("Years and values", column(values))
  tab.texts(css(".extremes"))
}

test "a comma after thousands that are grouped by a space is a decimal one, in every row" {
  (tab, space) = (open_tab("/#teach"), each(" ", "\u{a0}", "\u{202f}"))
  expect extremes_of(tab, ["1{space}250,125", "1{space}300,500", "980,250", "1{space}410,750"])
    == ["As read, the lowest is 980.25 in 2002, and the highest 1,410.75 in 2003."]
}

test "a point after such thousands is still decimal, and commas alone still group" {
  tab = open_tab("/#teach")
  expect extremes_of(tab, ["1 250.125", "1 300", "980", "1 410"])
    == ["As read, the lowest is 980 in 2002, and the highest 1,410 in 2003."]
  expect extremes_of(tab, ["1,250,125", "1,300", "980", "1,410"])
    == ["As read, the lowest is 980 in 2002, and the highest 1,250,125 in 2000."]
}

test "one value's decimal comma decides how the others are read, or refuses them" {
  tab = open_tab("/#teach")
  expect extremes_of(tab, ["1 250.125", "2,5", "6", "7"]).is_empty()
  expect tab.texts(css(".preview .alert"))
    == ["Line 1: “1 250.125” isn’t a number like the others."]
  expect extremes_of(tab, ["1.250", "2,5", "1 300", "7"])
    == ["As read, the lowest is 2.5 in 2001, and the highest 1,300 in 2002."]
}

test "a space between thousands makes a comma decimal, amid signs and semicolons" {
  tab = open_tab("/#teach")
  tab.type("Years and values", "2000;1 300 €\n2001;−980,250 €\n2002;6 €\n2003;7 €")
  expect tab.texts(css(".extremes"))
    == ["As read, the lowest is −980.25 in 2001, and the highest 1,300 in 2000."]
}
