fn peak_at(x: Int, y: Int, plot: Area) -> Label {
  Label(Area { x, y, width: 18, height: 18 }, true, 40, 16, plot)
}

test "a year goes over its peak, and the next one over that" {
  label = peak_at(100, 100, Area { width: 200, height: 200 })
  expect place([label, label])
    == [Area { x: 89, y: 82, width: 40, height: 16 }, Area { x: 89, y: 64, width: 40, height: 16 }]
}

test "a year stays inside the plot, and the later one is left out if there's room for one" {
  label = peak_at(0, 20, Area { width: 50, height: 40 })
  expect place([label, label]) == [Area { x: 0, y: 2, width: 40, height: 16 }, none]
  expect place([peak_at(0, 20, Area { width: 39, height: 200 })]) == [none]
}
