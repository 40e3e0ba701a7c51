// No claim can say what a view draws. So this reads a lesson twice, with two different answers that
// have the same axis, and compares the pages element by element.
import test_tabs { BrowserTab, open_tab, wait }
import ./gestures {
  Hand, copy_results, link_to, lock_in, markup, sketch_and_reveal, sketch_by_keys,
}
import ./rules/samples { rows_from }
import ./rules/plan { Draft, Plan }

with test_tabs

const boom = Draft {
  title: "Swifts",
  rows: rows_from(2000, "480 490 500 560 530 540"),
  explanation: "They thrived.",
}

const bust = Draft {
  ..boom,
  rows: rows_from(2000, "480 490 500 495 470 440"),
  explanation: "They left.",
}

const martins = Draft { title: "Martins", rows: rows_from(2000, "1 2 3 4") }

fn open_with(draft: Draft, browser: Str) -> BrowserTab {
  open_tab(link_to(Plan { charts: [draft, martins] }), browser: browser)
}

// This leaves out the address, which has the whole lesson encoded in it.
fn all_that_shows(tab: BrowserTab) -> List<Text> {
  markup(tab, "body") + [tab.screen().replace(tab.address(), ""), tab.title(), tab.copied() else ""]
}

test "the page is the same for two answers with one axis, until the reveal" {
  set_time_limit(120s)
  tabs = [open_with(boom, "first"), open_with(bust, "second")]
  expect all_that_shows(tabs[0]) == all_that_shows(tabs[1])

  for tab in tabs { sketch_by_keys(tab, 1, [1, -2]) }
  expect all_that_shows(tabs[0]) == all_that_shows(tabs[1])

  for tab in tabs {
    sketch_by_keys(tab, 1, [0])
    sketch_and_reveal(tab, 2, [0, 0])
    expect copy_results(tab, "Ana") != ""
  }

  wait(1m)
  expect all_that_shows(tabs[0]) == all_that_shows(tabs[1])

  for tab in tabs { lock_in(tab, 1) }
  expect markup(tabs[0], "#chart-1 .plot") != markup(tabs[1], "#chart-1 .plot")
}

test "an earlier reader's reveal tells the next one nothing" {
  set_time_limit(120s)
  tabs = [open_with(boom, "first"), open_with(bust, "second")]
  for tab in tabs {
    sketch_and_reveal(tab, 1, [1, -2, 0])
    tab.press_in("Hand over to the next reader", "enter")
    tab.click("Hand over")
    wait(1s)
  }

  expect all_that_shows(tabs[0]) == all_that_shows(tabs[1])
}
