import ./knobs { Knobs }
import ./layout { Part }
import ./samples

fn pushed(timing: knobs.Percent) -> Track {
  Track(samples.regular(50, [(4, Part { kind: :push })]), knobs: Knobs { timing })
}

test "a latecomer is pushed harder than the pacer, and an early one less hard" {
  (track, pacer) = (pushed(40), Pacer { laps: 10.25 })
  here = track.shape.length / 4.0
  expect pacer.swing(track, here).is_near(0.5.sin(), 1e-9)
  expect pacer.swing(track, here + 1.0) < 0.5.sin() < pacer.swing(track, here - 1.0)
}

test "in a lap the pacer gains what the push gives it" {
  track = pushed(40)
  after = Pacer { laps: 10.0 }.after(track, track.shape.length)
  expect after.laps == 11.0 and after.speed.is_near(1.0 + 0.03 * 0.5.sin(), 1e-9)
}

test "the speed holds with no timing or no push, and stops rising at full speed" {
  expect Pacer { laps: 10.0 }.after(pushed(0), 50.0).speed == 1.0
  expect Pacer { laps: 10.0 }.after(Track(samples.regular(50)), 50.0).speed == 1.0
  expect Pacer { laps: 10.0, speed: 2.499 }.after(pushed(40), 50.0).speed == full_speed
}
