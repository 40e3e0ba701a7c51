const swifts = Draft { title: "Swifts", rows: "2001,9\n2002,8\n2003,7\n2004,6\n2005,5\n2006,4" }

test "a chart stops halfway, or at a chosen year that leaves two on each side" {
  choices: List<Year?> = [none, 2001, 2002, 2004, 2005, 1999]
  stops = choices.map(last_shown => Draft { ..swifts, last_shown }.series().anchor().year)
  expect stops == [2003, 2003, 2002, 2004, 2003, 2003]
}

test "a chart is added once, and then edited in its place" {
  var plan = Plan {}
  expect plan.put(Draft { ..swifts, title: " " }) fails Problem {
    message: "Give the chart a headline.",
    unquoted: none,
  }

  plan.put(swifts)
  expect plan.put(Draft { ..swifts, last_shown: 2004 }) fails Problem {
    message: "“Swifts” already has these rows.",
    unquoted: none,
  }

  plan.put(Draft { title: "Martins", rows: "{swifts.rows}0" })
  plan.put(Draft { ..plan.charts[0], title: "Swallows" })
  expect plan.charts.map(chart => chart.title) == ["Swallows", "Martins"]
}
