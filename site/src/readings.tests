import ./physics/knobs { Knobs }
import ./physics/layout { Part }
import ./physics/optics { Ellipse, Weave }
import ./physics/samples

fn tuned(tune: F64) -> Optics {
  :stable(Weave { tune, at_station: Ellipse { beta: 1.0, alpha: 0.0 }, betas: [] })
}

expect explanation(tuned(2.2)) == "Particles weave 2.20 times a lap, so errors cancel out."

expect explanation(tuned(1.49))
  == "Particles weave 1.49 times a lap, so errors add up every second lap."

expect explanation(:unstable(1.0)) == "Nothing brings a stray back to the middle."
expect explanation(:unstable(2.5)).contains("2.50 times as far")

test "a ring that can't reach full speed is told why" {
  push = Part { kind: :push }
  sound = samples.regular(50, [(4, push)])
  expect warning(Track(sound)) is none
  expect warning(Track(samples.regular(50))) is some(why) and why.starts_with("With no push")
  expect warning(Track(sound, knobs: Knobs { timing: 0 })) is some(why)
    and why.starts_with("With no timing")
  expect warning(Track(samples.square([(8, push)])))
    == "The sharpest bend will give way at 1.53× speed."
}
