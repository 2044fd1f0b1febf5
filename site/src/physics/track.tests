import ./samples

test "each part acts at its own socket, and the focus knob scales only the lenses" {
  others: List<(Socket, Part)> = [
    (2, Part { kind: :focus, setting: 50 }),
    (8, Part { kind: :spread, setting: 25 }),
    (10, Part { kind: :twist, setting: 50 }),
    (17, Part { kind: :push, setting: 50 }),
  ]
  track = Track(samples.square(others), knobs: Knobs { focus: 1200, flaws: 0 })
  expect track.kick_at(2).focus.is_near(0.36, 1e-9)
  expect track.kick_at(8).focus.is_near(-0.18, 1e-9)
  expect track.kick_at(10) == Kick { twist: 0.4 }
  expect track.kick_at(17) == Kick { push: 0.03 }
  expect track.kicks.count(kick => kick.focus != 0.0) == 2
}

test "only sockets that hold a magnet have flaws" {
  track = Track(samples.square([(17, Part { kind: :push })]))
  expect track.kicks.count(kick => kick.nudge != 0.0) == 4
}

test "nine bends hold a beam at full speed, and four don't" {
  expect Track(samples.regular(50)).top_speed().is_near(3.44, 0.01)
  expect Track(samples.square()).top_speed().is_near(1.53, 0.01)
}
