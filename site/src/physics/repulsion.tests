import ./knobs { Knobs }
import ./pipe { Spot }
import ./samples

fn repelled(spots: [Spot], crowding: knobs.Percent = 100) -> List<Particle> {
  var beam = Beam()
  beam.inject(spots.map(spot => Particle { spot }))
  repel(edit beam, Track(samples.square(), knobs: Knobs { crowding }), 1.0)
  beam.circulating
}

const side_by_side = [Spot { along: 9000, offset: -200_000_000 }, Spot { along: 9000, offset: 0 }]

test "two particles side by side push each other apart" {
  [inner, outer] = repelled(side_by_side) else panic("there are two")
  expect inner.slope < -1e-6 and outer.slope > 1e-6
}

test "of two in line, the leader speeds up and the follower slows, even across the station" {
  spots = [Spot { along: pipe.lap_steps - 5000, offset: 0 }, Spot { along: 5000, offset: 0 }]
  [follower, leader] = repelled(spots) else panic("there are two")
  expect follower.speed < 1.0 - 1e-8 and leader.speed > 1.0 + 1e-8
}

test "the crowding knob scales the push, down to nothing" {
  expect repelled(side_by_side, crowding: 0)[0].slope == 0.0
  half = repelled(side_by_side, crowding: 50)[0].slope
  expect (half * 2.0).is_near(repelled(side_by_side)[0].slope, 1e-15)
}

test "a bunch can't push itself along or sideways" (spots: List<Spot>) {
  particles = repelled(spots)
  expect particles.sum(particle => particle.slope).is_near(0.0, 1e-12)
  expect particles.sum(particle => particle.speed - 1.0).is_near(0.0, 1e-12)
}
