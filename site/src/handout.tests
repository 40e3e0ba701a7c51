import test_tabs { css, open_tab }
import ./gestures { drag, link_to, lock_in, sketch_and_reveal, spot }
import ./rules/plan { Draft }

with test_tabs

const swifts = Draft { title: "Swifts", rows: "1990,90\n1995,80\n2005,20\n2020,50" }

test "a link opens the teacher's lesson, after Saltmere's if she chose that" {
  tab = open_tab(link_to(Plan { title: "Birds", charts: [swifts] }))
  expect tab.texts(css("h1, .chapter h2")) == ["Birds", "Swifts"]
  tab.visit(link_to(Plan { has_saltmere: true, charts: [swifts] }))
  expect tab.texts(css("h1, #chart-7 h2")) == ["What happened next?", "Swifts"]
}

test "a guess stays locked under a new headline, and other data start blank" {
  tab = open_tab(link_to(Plan { charts: [swifts] }))
  sketch_and_reveal(tab, 1, [0, 0])
  tab.visit(link_to(Plan { charts: [Draft { ..swifts, title: "Renamed" }] }))
  expect tab.texts(css(".timing h3")) == ["Missed the low point"]
  tab.visit(link_to(Plan { charts: [Draft { ..swifts, rows: "{swifts.rows}0" }] }))
  expect tab.count(css(".real, .drawn")) == 0
}

test "a link that was cut short says so" {
  tab = open_tab(link_to(Plan { charts: [swifts] }).first_bytes(90))
  expect tab.is_visible("This link is incomplete")
  tab.click("Read about Saltmere instead")
  expect tab.count(css(".chapter")) == 6
}

test "the largest and smallest series can be drawn and judged" {
  huge = "0,-1000000000000\n1,1000000000000\n9998,-1000000000000\n9999,1000000000000"
  tiny = "1,0\n2,0\n3,0.001\n4,0"
  tab = open_tab(link_to(Plan {
    charts: [Draft { ..swifts, rows: huge }, Draft { ..swifts, rows: tiny }],
  }))

  sketch_and_reveal(tab, 1, [0, 0])
  sketch_and_reveal(tab, 2, [1, -1])
  expect tab.is_visible("You were furthest out in 9998: 2,000,000,000,000 over.")
  expect tab.texts(css(".timing h3")) == ["Missed the peak", "Caught the peak"]
}

test "the longest series is drawn in one sweep" {
  set_time_limit(120s)
  rows = List.filled_by(250, i => "{1775 + i},{i + i * i % 37}").join("\n")
  tab = open_tab(link_to(Plan { charts: [Draft { ..swifts, rows }] }))
  drag(tab, 1, [spot(45.0, 50.0), spot(101.0, 10.0)])
  lock_in(tab, 1)
  expect tab.count(css(".finding")) == 3
}

test "any saved chart goes into the link, or else is named" (saved: Draft) {
  chart = Draft { ..saved, rows: each(saved.rows, swifts.rows, "{swifts.rows}0") }
  code = pack(Plan { charts: [swifts, chart] }) catch problem {
    expect problem.message.contains("“{chart.title}”")
    return
  }

  expect unpack(code)?.passages.size == 2
}

test "a refused link doesn't tell a hidden value, however its row is spoiled" (junk: Text) {
  row = each("2030,31415{junk}", "2030{junk}31415", "{junk}2030,31415", "2030\t{junk}31415")
  _ = pack(Plan { charts: [Draft { ..swifts, rows: "{swifts.rows}\n{row}" }] }) catch problem {
    expect not problem.message.contains("31415")
  }
}
