import random
import test_tabs { BrowserTab }
import ./frame { Frame }
import ./gestures { drag_along, open_lesson, part, reveal_through, sketch_and_reveal }
import ./rules/bumpy { prices, rows_from }
import ./rules/plan { Draft }

with test_tabs

fn expect_clear_years(tab: BrowserTab) {
  boxes =
    tab.bounding_boxes(part(1, ":is(.ring, .ring .tag, .years span, .legend span, .readout .tag)"))
  for year in tab.bounding_boxes(part(1, ".ring .tag")) {
    expect boxes.filter(box => box.overlaps(year)) == [year]
  }
}

test "ten rings and their years all stay clear of each other, even on a phone" {
  tab = open_lesson([prices])
  reveal_through(tab, 1, prices, [
    (2008, 3.8), (2010, -0.4), (2012, 3.5), (2016, 0.0), (2021, 7.0), (2023, 4.1),
  ])
  for width in [320, 390, 1280] {
    tab.resize(width, 800)
    expect tab.count(part(1, ".ring")) == 10
    expect_clear_years(tab)
    expect tab.texts(part(1, ".real .ring .tag")).sorted()
      == ["2008", "2009", "2011", "2015", "2022"]
  }
}

// With few heights, the lines have flat tops, whose labels are twice as wide.
test "no ring's year covers a year or a ring, whatever the lines and the screen" {
  set_time_limit(120s)
  size = each(12, 20, 30, 44, 70)
  var rng = random.new(u64(size))
  values = List.filled_by(size, _ => "{3 * rng.below(5)}")
  draft = Draft { title: "Noise", rows: rows_from(1950, values.join(" ")) }
  series = draft.series()
  scribble = series.missing_years().map(year => (Frame(series).x(year), 25.0 * F64(rng.below(5))))
  tab = open_lesson([draft])
  drag_along(tab, 1, [(25.0, 50.0)] + scribble)
  sketch_and_reveal(tab, 1, [])
  rings = tab.count(part(1, ".ring"))
  for (width, height) in [(320, 568), (390, 800), (768, 400), (1280, 1000)] {
    tab.resize(width, height)
    expect tab.count(part(1, ".ring")) == rings and tab.count(part(1, ".real .ring .tag")) > 0
    expect_clear_years(tab)
  }
}
