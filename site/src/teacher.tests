// On a shared computer, a student can open the desk too.
import random
import test_tabs { BrowserTab, css, open_tab }

with test_tabs

const continue_button = "Continue your chart"

const typing: List<(Text, Text)> = [
  ("Years and values", "1990\t90\n1995\t80\n2000\t60\n2005\t217\n2020\t50"),
  ("Last year that students see", "1995"),
  ("Headline", "Swifts"),
  ("What’s measured", "Nests in the tower"),
  ("Unit", "nests"),
  ("Story, shown before they draw", "The roof was mended."),
  ("Explanation, shown after the reveal", "Boxes went up."),
]

fn fill_in(tab: BrowserTab) {
  for (label, words) in typing { tab.type(label, words) }
}

// `:has` also finds an element that's only hidden.
fn is_folded(tab: BrowserTab) -> Bool {
  tab.is_visible(continue_button)
    and tab.count(css("body:has(form, .chart)")) == 0
    and not ["217", "Boxes"].any(secret => tab.screen().contains(secret))
}

test "a half-written chart is folded away until it's continued, in that tab alone" {
  tab = open_tab("/#teach")
  fill_in(tab)
  tab.click("Back to Saltmere")
  tab.click("For teachers")
  expect is_folded(tab)
  tab.reload()
  other = open_tab("/#teach")
  expect is_folded(tab) and is_folded(other)

  tab.click(continue_button)
  for (label, words) in typing { expect tab.value(label) == words }

  expect tab.is_focused("Years and values") and is_folded(other)
  tab.reload()
  expect is_folded(tab)
}

type Move = write | unfold | edit_saved | clear | reload | reopen | look_away

// What a tab has to show is worked out from the moves alone.
test "a tab shows a filled form just if it asked for it, whatever two tabs do" {
  set_time_limit(120s)
  var tabs = [open_tab("/#teach"), open_tab("/#teach")], rng = random.new(each(1, 2, 3))
  fill_in(tabs[0])
  tabs[0].click("Add to the lesson")
  var is_filled = false, has_asked = [false, false]
  for i in 0..50 {
    (side, move) = (rng.below(2), Move.all[rng.below(Move.all.size)])
    tab = copy tabs[side]
    was_folded = is_filled and not has_asked[side]
    match move {
      :write if not was_folded => tab.type("Explanation, shown after the reveal", "Boxes {i}")
      :unfold if was_folded => tab.press_in(continue_button, "enter")
      :clear if has_asked[side] => tab.press_in("Clear the form", "enter")
      :write | :unfold | :clear => continue
      :edit_saved => tab.press_in("Edit Swifts", "enter")
      :reload => tab.reload()
      :reopen => {
        tab.close()
        tabs[side] = open_tab("/#teach")
      }
      :look_away => {
        tab.press_in("Try it as a student", "enter")
        tab.back()
      }
    }

    if tabs[side].is_visible("Discard") { tab.click("Discard") }
    has_asked[side] = move is :write | :unfold | :edit_saved
    if has_asked[side] { is_filled = true }
    if move == :clear { (is_filled, has_asked) = (false, [false, false]) }
    for at, shown in tabs {
      expect if is_filled and not has_asked[at] {
        is_folded(shown)
      } else {
        shown.is_visible("Headline")
      }
    }
  }
}

test "a form that's emptied by hand is ready, and folds when another tab fills it" {
  (tab, other) = (open_tab("/#teach"), open_tab("/#teach"))
  for (label, words) in typing[..2] { tab.type(label, words) }

  tab.type("Years and values", "")
  other.type("Explanation, shown after the reveal", "Boxes went up.")
  expect is_folded(tab)
}

test "Edit asks before it discards a folded form, and a no leaves that folded" {
  tab = open_tab("/#teach")
  tab.click("Fill in an example")
  tab.click("Add to the lesson")
  fill_in(tab)
  tab.reload()
  tab.press_in("Edit Be kind, rewind", "enter")
  tab.press("escape")
  expect is_folded(tab)
  tab.click(continue_button)
  expect tab.value("Headline") == "Swifts"
}

test "the form folds as its page is left, since a browser may keep the page for Back" {
  tab = open_tab("/#teach")
  fill_in(tab)
  tab.fire_event(css("main"), "pagehide")
  expect is_folded(tab)
}

test "a tab in the background folds a form that was emptied and filled again meanwhile" {
  (tab, other) = (open_tab("/#teach"), open_tab("/#teach"))
  tab.click("Fill in an example")
  tab.hide()
  other.click(continue_button)
  other.press_in("Add to the lesson", "enter")
  fill_in(other)
  tab.show()
  expect is_folded(tab)
}

test "the desk names a saved chart that no longer reads, without quoting its answer" {
  tab = open_tab("/")
  chart = `{"id":1,"title":"Fares","rows":"2000,1\n2001,1\n2002,2\n2003,7€50"}`
  tab.store(:local, "plan", `{"charts":[` + chart + `],"next_id":2}`)
  tab.click("For teachers")
  expect tab.texts(css(".alert"))
    == ["There’s no link until you edit “Fares”. Line 4: a cell isn’t a number like the others."]

  tab.press_in("Edit Fares", "enter")
  expect tab.is_visible("Line 4: “7€50” isn’t a number like the others.")
}
