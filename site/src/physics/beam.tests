import ./knobs { Knobs }
import ./pacer { Pacer }
import ./pipe { Spot }
import ./samples

fn aimed(slope: F64) -> Particle { Particle { spot: Spot { along: 0, offset: 0 }, slope } }

test "losses are marked on the wall that was hit, and the rest are delivered" {
  track = Track(samples.square(), knobs: Knobs { flaws: 0 })
  var beam = Beam()
  beam.inject([aimed(0.0), aimed(0.36), aimed(0.0), aimed(0.36), aimed(-0.72)])
  first = beam.advance(track, Tick { pacer: Pacer {}, stride: 70.0 })
  expect (beam.circulating.size, beam.delivered, beam.lost, first.passing.size) == (2, 0, 3, 2)

  // This straight is 11.3 m long and has 176 patches. The hits are 1 m and 2 m from the station.
  expect beam.marks[15] == 1 and beam.marks[patches_per_wall + 31] == 2

  second = beam.advance(track, Tick { pacer: Pacer {}, stride: 70.0, is_exit_open: true })
  expect (beam.circulating.size, beam.delivered, beam.lost, second.leaving.size) == (0, 2, 3, 2)
}

test "a force leaves alone the particles that are still in the feed pipe" {
  var beam = Beam()
  beam.inject([aimed(0.0), Particle { ..aimed(0.0), meters_to_go: 1.0 }])
  beam.deflect(_ => (0.25, 0.5))
  expect beam.circulating.map(one => (one.slope, one.speed)) == [(0.25, 1.5), (0.0, 1.0)]
}

test "the particle that hits is the one that goes, wherever it's listed and even with the exit open" {
  (stray, is_exit_open) = (each(0..3), each(false, true))
  hues: List<F32> = [0.0, 0.25, 0.5]
  var beam = Beam()
  beam.inject(List.filled_by(3, k => Particle {
    ..aimed(if k == stray { 0.36 } else { 0.0 }),
    hue: hues[k],
  }))

  track = Track(samples.square(), knobs: Knobs { flaws: 0 })
  report = beam.advance(track, Tick { pacer: Pacer {}, stride: 3.0, is_exit_open })
  expect report.hits.size == 1 and beam.lost == 1
  expect beam.circulating.size == 2 and beam.circulating.all(one => one.hue != hues[stray])
}

test "a tick reports each particle that passes the station, once for each time that it does" {
  track = Track(samples.square(), knobs: Knobs { flaws: 0 })
  var beam = Beam()
  beam.inject([
    Particle { ..aimed(0.0), hue: 0.25 },
    Particle { ..aimed(0.0), hue: 0.5, meters_to_go: 1.0 },
  ])
  report = beam.advance(track, Tick { pacer: Pacer {}, stride: 2.5 * track.shape.length })
  expect report.passing.count(one => one.hue == 0.25) == 2
  expect report.passing.count(one => one.hue == 0.5) == 3
}
