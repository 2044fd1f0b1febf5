import ../physics/particle { Particle }
import ../physics/pipe { Spot }
import ../physics/samples

fn dots_of(sparks: Sparks) -> List<Dot> {
  var all = List<Dot>()
  sparks.add_dots(edit all, Shape.of(samples.square()))
  all
}

test "a spark starts on the wall that was hit, flies away from the pipe, and dies out" {
  shape = Shape.of(samples.square())
  (wall, upward) = each((pipe.Wall.outer, 1.0), (pipe.Wall.inner, -1.0))
  var sparks = Sparks()
  sparks.add_loss(Hit { along: 0, wall }, shape)
  start = dots_of(sparks)[0].at.to_f64()
  expect (start - shape.place(0, 0.72 * upward)).length() < 1e-4

  sparks.age(0.1, 0.0)
  expect (start.y - F64(dots_of(sparks)[0].at.y)) * upward > 0.0
  for _ in 0..30 { sparks.age(0.1, 0.0) }
  expect dots_of(sparks).is_empty()
}

test "a delivered particle rides the exit, and bursts at the target" {
  var sparks = Sparks()
  particle = Particle { spot: Spot { along: 0, offset: 0 } }
  sparks.add_delivery(Leaver { particle, meters_gone: 0.0 })
  sparks.age(0.1, 6.0)
  expect 2 < dots_of(sparks)[0].at.x < 10
  sparks.age(0.1, 8.0)
  expect dots_of(sparks).map(dot => dot.at) == [stage.target_at]
}
