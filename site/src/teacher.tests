// On a shared computer, a student can open the desk too.
import test_tabs { BrowserTab, css, open_tab }

with test_tabs

const continue_button = "Continue your chart"

const typing: List<(Text, Text)> = [
  ("Years and values", "1990\t90\n1995\t80\n2000\t60\n2005\t217\n2020\t50"),
  ("Last year that students see", "1995"),
  ("Headline", "Swifts"),
  ("What’s measured", "Nests in the tower"),
  ("Unit", "nests"),
  ("Story, shown before they draw", "The roof was mended."),
  ("Explanation, shown after the reveal", "Boxes went up."),
]

fn fill_in(tab: BrowserTab) {
  for (label, words) in typing { tab.type(label, words) }
}

// `:has` also finds an element that's only hidden.
fn is_folded(tab: BrowserTab) -> Bool {
  tab.is_visible(continue_button)
    and tab.count(css("body:has(form, .chart)")) == 0
    and not ["217", "Boxes"].any(secret => tab.screen().contains(secret))
}

test "a half-written chart is folded away until it's continued, in that tab alone" {
  tab = open_tab("/#teach")
  fill_in(tab)
  tab.click("Back to Saltmere")
  tab.click("For teachers")
  expect is_folded(tab)
  tab.reload()
  other = open_tab("/#teach")
  expect is_folded(tab) and is_folded(other)

  tab.click(continue_button)
  for (label, words) in typing { expect tab.value(label) == words }

  expect tab.is_focused("Years and values") and is_folded(other)
  tab.reload()
  expect is_folded(tab)
}
