import random
import test_tabs { BrowserTab, open_tab }
import ./frame { Frame }
import ./gestures { drag, lock_in, open_lesson, part, path_through, sketch_and_reveal, spot }
import ./rules/bumpy { jobless, prices }
import ./rules/plan { Draft }
import ./rules/samples { rows_from }

with test_tabs

fn expect_clear_years(tab: BrowserTab) {
  boxes =
    tab.bounding_boxes(part(1, ":is(.ring, .ring .tag, .years span, .legend span, .readout .tag)"))
  for year in tab.bounding_boxes(part(1, ".ring .tag")) {
    expect boxes.filter(box => box.overlaps(year)) == [year]
  }
}

test "ten rings and their years all stay clear of each other, even on a phone" {
  tab = open_lesson([prices])
  drag(tab, 1, path_through(prices.series(), [
    (2008, 3.8), (2010, -0.4), (2012, 3.5), (2016, 0.0), (2021, 7.0), (2023, 4.1),
  ]))
  lock_in(tab, 1)
  for width in [320, 390, 1280] {
    tab.resize(width, 800)
    expect tab.count(part(1, ".ring")) == 10
    expect_clear_years(tab)
    expect tab.texts(part(1, ".real .ring .tag")).sorted()
      == ["2008", "2009", "2011", "2015", "2022"]
  }
}

test "the years of a turn that both lines make cover neither each other nor their rings" {
  tab = open_lesson([jobless])
  drag(tab, 1, path_through(jobless.series(), [(2004, 6.4), (2007, 4.9), (2014, 9.6), (2023, 3.6)]))
  lock_in(tab, 1)
  for width in [390, 1280] {
    tab.resize(width, 800)
    expect_clear_years(tab)
  }
}

// With few heights, the lines have flat tops, whose labels are twice as wide.
test "no ring's year covers a year or a ring, whatever the lines and the screen" {
  set_time_limit(120s)
  size = each(12, 20, 30, 44, 70)
  var rng = random.new(u64(size))
  values = List.filled_by(size, _ => "{3 * rng.below(5)}")
  draft = Draft { title: "Noise", rows: rows_from(1950, values.join(" ")) }
  series = draft.series()
  scribble =
    series.missing_years().map(year => spot(Frame(series).x(year), 25.0 * F64(rng.below(5))))
  tab = open_lesson([draft])
  drag(tab, 1, [spot(25.0, 50.0)] + scribble)
  lock_in(tab, 1)
  rings = tab.count(part(1, ".ring"))
  for (width, height) in [(320, 568), (390, 800), (768, 400), (1280, 1000)] {
    tab.resize(width, height)
    expect tab.count(part(1, ".ring")) == rings and tab.count(part(1, ".real .ring .tag")) > 0
    expect_clear_years(tab)
  }
}

// How far across chart 1 the center of a line's only ring is, from 0 to 100.
fn ring_place(tab: BrowserTab, line: Str) -> F64 {
  (ring, whole) = (tab.bounding_box(part(1, "{line} .ring")), tab.bounding_box(part(1, ".plot")))
  (100.0 * (ring.x + ring.width / 2.0 - whole.x) / whole.width).round()
}

test "a late flat bottom's ring is on its last year, to the right of the real one" {
  tab = open_tab("/")
  tab.set_reduced_motion(true)
  sketch_and_reveal(tab, 1, List.filled(11, 0) + [8])
  expect tab.texts(part(1, ".ring .tag")) == ["2015", "2012–2023"]

  // The chart runs from 2000 to 2024, so these are 2015 and 2023.
  expect (ring_place(tab, ".real") - 62.5).abs() < 1.0 and ring_place(tab, ".drawn") == 96.0
}

fn drawn_rings(real: [Int], drawn: [Int]) -> List<(Int, Int)> {
  review = Review(samples.outcome(real, drawn))
  review.timings
    .filter_map(finding => drawn_ring(finding, review.outcome))
    .map(ring => (Int(ring.point.year), ring.point.value / 1000))
}

test "a flat top's ring is on the line, in the year that it was timed by" {
  // It's early, then on time, and then imagined, which isn't timed.
  expect drawn_rings([55, 60, 65, 70, 40], [70, 70, 50, 45, 40]) == [(2003, 70)]
  expect drawn_rings([55, 60, 70, 50, 40], [70, 70, 70, 50, 40]) == [(2004, 70)]
  expect drawn_rings([55, 60, 65, 70, 75], [70, 70, 70, 50, 40]) == [(2002, 70)]

  // On a jagged series, this is the same turn by its nearest year.
  jagged = [60, 52, 90, 54, 62, 55, 40, 30]
  expect drawn_rings(jagged, [70, 88, 86, 88, 88, 88, 88, 30]) == [(2004, 86)]
  expect drawn_rings(jagged, [70, 84, 84, 84, 84, 84, 84, 30]) == [(2008, 84)]
}
