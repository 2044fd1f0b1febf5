import ../physics/beam { Leaver }
import ../physics/particle { Particle }
import ../physics/pipe { Hit, Spot }
import ../physics/samples
import ../physics/track { Track }

test "each loss that's reported flashes on its own patch, and throws a spark from its own place" {
  machine = Machine(Track(samples.square()))
  hits: List<Hit> = [Hit { along: 5500, wall: :inner }, Hit { along: 70_200, wall: :outer }]
  var scene = Scene()
  scene.record(Report { hits }, machine)

  expect scene.heat.recent[5] == 1 and scene.heat.recent[beam.patches_per_wall + 70] == 1
  expect scene.heat.recent.count(heat => heat > 0) == 2

  shape = machine.track.shape
  expect scene.dots(machine).map(dot => dot.at)
    == [shape.place(5500, -0.72).to_f32(), shape.place(70_200, 0.72).to_f32()]
}

test "a wipe takes a loss's flash and spark, and leaves the deliveries" {
  machine = Machine(Track(samples.square()))
  particle = Particle { spot: Spot { along: 0, offset: 0 } }
  var scene = Scene()

  // One has burst at the target, and the other is still on its way.
  leaving = [20.0, 5.0].map(meters_gone => Leaver { particle, meters_gone })
  scene.record(Report { leaving }, machine)
  scene.age(0.1, 0.0)
  deliveries = scene.dots(machine)
  scene.record(Report { hits: [Hit { along: 5500, wall: :inner }] }, machine)
  expect deliveries.size == 2 and scene.dots(machine).size == 3

  scene.wipe()
  expect scene.dots(machine) == deliveries and scene.heat == Heat()
}
