import ../physics/beam
import ../physics/pipe { Hit }
import ../physics/samples
import ../physics/track { Track }

test "each loss that's reported flashes on its own patch, and throws a spark from its own place" {
  machine = Machine(Track(samples.square()))
  hits: List<Hit> = [Hit { along: 5500, wall: :inner }, Hit { along: 70_200, wall: :outer }]
  var scene = Scene()
  scene.record(Report { hits }, machine)

  expect scene.heat.recent[5] == 1 and scene.heat.recent[beam.patches_per_wall + 70] == 1
  expect scene.heat.recent.count(heat => heat > 0) == 2

  ring = machine.track.shape
  expect scene.dots(machine).map(dot => dot.at)
    == [ring.place(5500, -0.72).to_f32(), ring.place(70_200, 0.72).to_f32()]
}
