import ./knobs { Knobs }
import ./layout { Part }
import ./samples

fn tune_of(track: Track) -> F64 {
  :stable(weave) = Optics.of(track) else panic("the ring is unstable")
  weave.tune
}

test "nine equal lenses give the tune that the textbook does" {
  (setting, focus) = each((10, 0.06), (50, 0.3), (90, 0.54))
  track = Track(samples.regular(setting))
  cell = track.shape.length / 9.0
  expect tune_of(track).is_near(9.0 * (1.0 - focus * cell / 2.0).acos() / tau, 1e-9)
}

test "the ellipse is the same after a lap as before it" {
  :stable(weave) = Optics.of(Track(samples.regular(50))) else panic("the ring is unstable")
  expect weave.betas[segment_count].is_near(weave.at_station.beta, 1e-9)
}

test "the lamp is red with no lenses, and with lenses that are too strong" {
  expect Optics.of(Track(samples.square())) == :unstable(1.0)
  expect Optics.of(Track(samples.regular(100), knobs: Knobs { focus: 1200 })).lamp() is :red
}

test "the same magnets in the same sockets can be stable in one order and not in another" {
  (focus, spread) = (Part { kind: :focus, setting: 24 }, Part { kind: :spread, setting: 16 })
  alternating = samples.square([(8, focus), (17, spread), (26, focus), (35, spread)])
  paired = samples.square([(8, focus), (17, focus), (26, spread), (35, spread)])
  expect Optics.of(Track(alternating)).lamp() is not :red
  expect Optics.of(Track(paired)).lamp() is :red
}

expect resonance_near(2.03) == :whole
expect resonance_near(1.97) == :whole
expect resonance_near(2.48) == :half
expect resonance_near(2.34) == :third
expect resonance_near(1.66) == :third
expect resonance_near(2.26) == :quarter
expect resonance_near(2.2) is none
