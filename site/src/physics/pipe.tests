test "a flight that stays clear of the walls ends where it was aimed" {
  var spot = Spot { along: 100, offset: -50 }
  expect spot.fly(10, 7) is none
  expect spot == Spot { along: 110, offset: 20 }
}

test "a hit is where the flight meets the wall, and not where it would have ended" {
  var spot = Spot { along: 100, offset: half_width - 25 }
  expect spot.fly(4000, 10) == Hit { along: 103, wall: :outer }
}

test "just touching a wall is a hit" {
  var spot = Spot { along: 0, offset: 30 - half_width }
  expect spot.fly(3, -10) == Hit { along: 3, wall: :inner }
}

test "a hit just past the station is at the start of the lap" {
  var spot = Spot { along: lap_steps - 1, offset: 0 }
  expect spot.fly(10, half_width / 4) == Hit { along: 3, wall: :outer }
}

expect offset_of(0.0) == 0
expect offset_of(-5.0) == 1 - half_width
expect (Spot { along: 0, offset: offset_of(0.3) }.meters_out() - 0.3).abs() < 1e-6
