import test_tabs { css, open_tab, wait }
import ./gestures {
  Hand, copy_results, drag, lock_in, open_lesson, part, path_through, sketch_and_reveal,
  sketch_by_keys,
}
import ./rules/bumpy { jobless, zigzag }

with test_tabs

// A steady climb overshoots the rents on chart 2, and misses the pupils' peak on chart 3.
const climb = [1; 12]

test "a habit is named only once a second revealed sketch shows it" {
  tab = open_tab("/")
  expect tab.has_text(css(".summary"), "Reveal two charts")
  sketch_and_reveal(tab, 2, climb)
  sketch_by_keys(tab, 3, climb)
  expect tab.has_text(css(".summary"), "Reveal one more chart")
  expect tab.count(css(".habits li")) == 0 and tab.count(css(".gallery .real")) == 1

  lock_in(tab, 3)
  expect tab.has_text(css(".summary"), "Your 2 sketches so far show 1 habit.")
  expect tab.texts(css(".habits h3")) == ["You guess too high"]
  expect tab.texts(css(".habits .kicker")) == ["In 2 of your 2 sketches"]
  expect tab.texts(css(".evidence button")) == ["The robots move in", "No room in the classroom"]
  expect tab.texts(css(".thumbnail .miss"))
    == ["Too high", "Exaggerated the rise", "Too high", "Went the wrong way", "Missed the peak"]

  tab.click(css(".evidence button:last-child"))
  expect tab.is_focused(css("#chart-3"))
}

test "the copied results have the habits, and nothing about a chart that's hidden" {
  tab = open_tab("/")
  sketch_and_reveal(tab, 2, climb)
  sketch_and_reveal(tab, 3, climb)
  copied = copy_results(tab, "Ana")
  expect copied.contains("- You guess too high (charts 2, 3)\n")
  expect copied.contains("1. The road that would end traffic\nNot revealed yet.\n\n2. The robots")
  expect copied.contains(
    "From 2012 to 2024 it rose by $120, and your line rose by $480: too steep."
  )
}

test "the next reader starts blank, and later sees the first one's line unchanged" {
  tab = open_tab("/")
  sketch_and_reveal(tab, 2, climb)
  first_line = tab.attribute(part(2, ".line.drawn"), "points")
  tab.press_in("Hand over to the next reader", "enter")
  tab.press("escape")
  expect tab.count(part(2, ".finding")) == 3

  tab.press_in("Hand over to the next reader", "enter")
  tab.click("Hand over")
  wait(1s)
  expect tab.count(css(".real, .drawn, .earlier")) == 0 and tab.is_focused(css("#chart-1"))

  sketch_and_reveal(tab, 2, [0; 12])
  expect tab.attribute(part(2, ".earlier"), "points") == first_line
  expect tab.is_visible("In gray: what 1 earlier reader drew in this browser.")
}

test "small turns that did come make no habit" {
  tab = open_lesson([jobless, zigzag])
  drag(tab, 1, path_through(jobless.series(), [(2003, 6.0), (2006, 4.6), (2010, 9.6), (2023, 3.6)]))
  lock_in(tab, 1)
  drag(tab, 2, path_through(zigzag.series(), [
    (2004, 60.0), (2005, 50.0), (2006, 54.0), (2007, 60.0), (2008, 64.0), (2009, 70.0),
  ]))
  lock_in(tab, 2)
  expect tab.texts(css(".timing h3")) == ["Missed the low point", "Caught the peak"]
  expect tab.texts(part(1, ".drawn .ring")) == ["2010", "2003", "2006"]
  expect tab.count(css(".habits li")) == 0

  expect copy_results(tab, "Ana")
    .contains("No mistake comes up twice in your 2 sketches.\n\n1. Jobless")
}

test "two level lines that turn at the very end are a habit" {
  tab = open_tab("/")
  sketch_and_reveal(tab, 1, List.filled(11, 0) + [8])
  sketch_and_reveal(tab, 3, List.filled(11, 0) + [-5])
  expect tab.texts(css(".timing h3")) == ["Placed the low point late", "Placed the peak late"]
  expect tab.texts(css(".habits h3")).has("You expect turns too late")
}

test "nothing is copied without a name of 1 to 40 characters" {
  tab = open_tab("/")
  sketch_and_reveal(tab, 6, [0; 7])
  expect copy_results(tab, "  ") == "" and tab.is_focused("Your name")
  expect tab.has_text(css("#name-refusal"), "Type your name first")
  expect copy_results(tab, "x".repeat(41)) == ""
  expect tab.has_text(css("#name-refusal"), "Shorten your name to 40 characters")
  expect copy_results(tab, " Ana  Roy ")
    .starts_with("What happened next in Saltmere?\nName: Ana Roy\nReader 1 in this browser\n")
  expect tab.count(css("#name-refusal:empty")) == 1
}

test "a name outlasts a reload, and is blank after handing over" {
  (tab, other) = (open_tab("/"), open_tab("/"))
  tab.type("Your name", "Ana")
  sketch_and_reveal(tab, 6, [0; 7])
  tab.reload()
  expect tab.value("Your name") == "Ana" and other.value("Your name") == "Ana"

  tab.press_in("Hand over to the next reader", "enter")
  tab.click("Hand over")
  expect tab.value("Your name") == "" and other.value("Your name") == ""
}
