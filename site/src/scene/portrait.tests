import ../challenges
import ../physics/knobs { Knobs }
import ../physics/pipe { Spot }
import ../physics/samples { Edit }
import ../physics/track { Track }

test "outward is to the right, and heading outward is up" {
  unfocused = Machine(Track(samples.square()))
  particle = Particle { spot: Spot { along: 0, offset: pipe.offset_of(0.25) }, slope: 0.125 }
  expect (place_of(particle, unfocused) - vec2(0.25, -0.125 * 4.5)).length() < 1e-5
}

test "in a flawless ring, a lone particle's specks lie on a circle" {
  var machine = Machine(Track(samples.regular(45), knobs: Knobs { flaws: 0, crowding: 0 }))
  var portrait = Portrait(), passing = List<Particle>()
  var lone = Particle { spot: Spot { along: 0, offset: pipe.offset_of(0.2) } }
  _ = lone.travel(
    machine.track,
    particle.Tick { pacer: machine.pacer, stride: 700.0 },
    edit passing,
  )
  portrait.add(passing, machine)

  radius = portrait.specks[0].at.length()
  expect portrait.specks.size >= 10 and 0.2 < radius < 0.5
  expect portrait.specks.all(speck => (speck.at.length() - radius).abs() < 0.001)
  expect portrait.specks.any(speck => (speck.at - portrait.specks[0].at).length() > radius)
}

test "the portrait is clear of the magnets in any ring" (edits: List<Edit>) {
  shape = Shape.of(samples.edited(samples.square(), edits))
  radius = F64(radius_in(shape))
  expect radius > 3.5 and shape.nodes.all(node => node.at.length() > radius + 1.5)
}

fn Portrait.arms(self) -> List<Speck> {
  @specks.filter(speck => 0.4 < speck.at.length() < 0.97 and @lap - speck.lap < 1)
}

test "a sketch is thinned, but keeps the arms where they were" {
  var machine = Machine(Track.of(challenges.design_of(:three_arms)))
  var whole = Portrait()
  machine.inject()
  while machine.pacer.laps < 11.0 { whole.add(machine.step(0.8).passing, machine) }

  thin = whole.sketch(machine).portrait()
  expect whole.specks.size == 14_000 and thin.specks.size == 3600
  expect thin.arms().size > whole.arms().size / 2 > 100
  expect thin.arms().all(kept => whole.specks.any(speck => {
    (speck.at - kept.at).length() < 0.001
      and (speck.hue - kept.hue).abs() < 0.001
      and (whole.lap - speck.lap + kept.lap).abs() < 0.001
  }))
}
