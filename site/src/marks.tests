import test_tabs { BrowserTab }
import ./gestures { open_lesson, part, reveal_through }
import ./rules/bumpy { prices }

with test_tabs

fn expect_clear_years(tab: BrowserTab) {
  boxes =
    tab.bounding_boxes(part(1, ":is(.ring, .ring .tag, .years span, .legend span, .readout .tag)"))
  for year in tab.bounding_boxes(part(1, ".ring .tag")) {
    expect boxes.filter(box => box.overlaps(year)) == [year]
  }
}

test "ten rings and their years all stay clear of each other, even on a phone" {
  tab = open_lesson([prices])
  reveal_through(tab, 1, prices, [
    (2008, 3.8), (2010, -0.4), (2012, 3.5), (2016, 0.0), (2021, 7.0), (2023, 4.1),
  ])
  for width in [320, 390, 1280] {
    tab.resize(width, 800)
    expect tab.count(part(1, ".ring")) == 10
    expect_clear_years(tab)
    expect tab.texts(part(1, ".real .ring .tag")).sorted()
      == ["2008", "2009", "2011", "2015", "2022"]
  }
}
