test "an axis has round ticks, and stops at zero" {
  axis = Axis.around(30_000, [10_000, 30_000, 60_000])
  expect axis.ticks().map(amounts.show) == ["0", "10", "20", "30", "40", "50", "60", "70"]
  expect axis.tolerance() == 3500
  expect [-9, 12_349, 99_000].map(value => axis.snap(value)) == [0, 12_300, 70_000]
}

test "a flat series still has room to draw in" {
  expect Axis.around(0, [0, 0]) == Axis { low: 0, high: 1000, step: 200 }
}

test "every value fits, under a few ticks" (middle: Amount, others: List<Amount>) {
  values = others + [middle]
  axis = Axis.around(middle, values)
  expect values.all(value => axis.low <= value < axis.high)
  expect 2 <= axis.ticks().size <= most_steps + 2
}

test "the axis is the same whether the line goes up or down" (change: u16) {
  middle = 500_000
  rising = Axis.around(middle, [490_000, middle, middle + change])
  expect rising == Axis.around(middle, [490_000, middle, middle - change])
}

test "a hidden negative value shows in the axis, since it has to fit" {
  expect Axis.around(10_000, [10_000, 40_000, 0]).low == 0
  expect Axis.around(10_000, [10_000, 40_000, -1]).low == -30_000
}
