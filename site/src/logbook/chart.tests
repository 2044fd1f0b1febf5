import ./samples { losing }

test "the bars are each lap's share of the worst, and the line falls by them" {
  drawn = Chart.of(losing([600, 1200, 0, 1]), none)
  expect drawn.columns.map(it => (it.left, it.bar_height))
    == [(0.0, 40.0), (85.0, 80.0), (170.0, 0.0), (255.0, 1.0)]
  expect drawn.line[..4] == [(0.0, 10.0), (85.0, 30.0), (170.0, 70.0), (255.0, 70.0)]
  expect drawn.previous_line.is_empty()
}

test "the previous run is on the same scale, though it was longer and fuller" {
  var previous = losing([0, 0])
  previous.add_bunch(2400, previous.entries[0].pacer)
  drawn = Chart.of(losing([1200]), previous)
  expect drawn.line == [(0.0, 50.0), (170.0, 70.0)] and drawn.last_lap == 2
  expect drawn.previous_line == [(0.0, 50.0), (170.0, 50.0), (340.0, 10.0)]
}

test "a pool is one column, and the previous run's laps line up with the rest" {
  previous = losing(List.filled(60, 2))
  drawn = Chart.of(losing(List.filled(150, 2)), previous)
  expect drawn.columns.size == 101 and drawn.columns.all(it => it.bar_height == 80.0)
  expect drawn.previous_line[50..] == drawn.line[1..12]
}
