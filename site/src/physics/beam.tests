import ./knobs { Knobs }
import ./pacer { Pacer }
import ./pipe { Spot }
import ./samples

fn aimed(slope: F64) -> Particle { Particle { spot: Spot { along: 0, offset: 0 }, slope } }

test "losses are marked on the wall that was hit, and the rest are delivered" {
  track = Track(samples.square(), knobs: Knobs { flaws: 0 })
  var beam = Beam()
  beam.inject([aimed(0.0), aimed(0.36), aimed(0.0), aimed(0.36), aimed(-0.72)])
  first = beam.advance(track, Tick { pacer: Pacer {}, stride: 70.0 })
  expect (beam.circulating.size, beam.delivered, beam.lost, first.passing.size) == (2, 0, 3, 2)

  // This straight is 11.3 m long and has 176 patches. The hits are 1 m and 2 m from the station.
  expect beam.scars[15] == 1 and beam.scars[patches_per_wall + 31] == 2

  second = beam.advance(track, Tick { pacer: Pacer {}, stride: 70.0, is_exit_open: true })
  expect (beam.circulating.size, beam.delivered, beam.lost, second.leaving.size) == (0, 2, 3, 2)
}

test "a force leaves alone the particles that are still in the feed pipe" {
  var beam = Beam()
  beam.inject([aimed(0.0), Particle { ..aimed(0.0), meters_to_go: 1.0 }])
  beam.deflect(_ => (0.25, 0.5))
  expect beam.circulating.map(one => (one.slope, one.speed)) == [(0.25, 1.5), (0.0, 1.0)]
}
