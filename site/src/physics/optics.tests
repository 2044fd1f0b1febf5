import ./knobs { Knobs }
import ./layout { Part }
import ./samples { Edit }

fn tune_of(track: Track) -> F64 {
  :stable(weave) = Optics.of(track) else panic("the ring is unstable")
  weave.tune
}

test "nine equal lenses give the tune that the textbook does" {
  (setting, focus) = each((10, 0.06), (50, 0.3), (90, 0.54))
  track = Track(samples.regular(setting))
  cell = track.shape.length / 9.0
  expect tune_of(track).is_near(9.0 * (1.0 - focus * cell / 2.0).acos() / tau, 1e-9)
}

test "the ellipse is the same after a lap as before it" {
  :stable(weave) = Optics.of(Track(samples.regular(50))) else panic("the ring is unstable")
  expect weave.betas[segment_count].is_near(weave.at_station.beta, 1e-9)
}

test "the lamp is red with no lenses, and with lenses that are too strong" {
  expect Optics.of(Track(samples.square())) == :unstable(1.0)
  expect Optics.of(Track(samples.regular(100), knobs: Knobs { focus: 1200 })).lamp() is :red
}

test "the same magnets in the same sockets can be stable in one order and not in another" {
  (focus, spread) = (Part { kind: :focus, setting: 24 }, Part { kind: :spread, setting: 16 })
  alternating = samples.square([(8, focus), (17, spread), (26, focus), (35, spread)])
  paired = samples.square([(8, focus), (17, focus), (26, spread), (35, spread)])
  expect Optics.of(Track(alternating)).lamp() is not :red
  expect Optics.of(Track(paired)).lamp() is :red
}

// One lap of a ray, worked out from the layout and the distances between its sockets, with none of
// the track's kicks. It also counts the times that the ray crosses the middle of the pipe.
fn plain_lap(track: Track, start: Ray) -> (Ray, Int) {
  var out = start.out, slope = start.slope, crossings = 0
  for socket, part in track.layout.parts {
    sign = if part?.kind == :focus { 1.0 } else if part?.kind == :spread { -1.0 } else { 0.0 }
    slope -= sign * 6e-6 * F64((part?.setting else 0) * track.knobs.focus) * out

    end = if socket == 35 { track.shape.length } else { track.shape.socket(socket + 1).distance }
    reached = out + slope * (end - track.shape.socket(socket).distance)
    if (reached < 0.0) != (out < 0.0) { crossings += 1 }
    out = reached
  }

  (Ray { out, slope }, crossings)
}

test "in any ring and with any knobs, the tune or the growth is that of the lenses in their order" (
  edits: List<Edit>,
  dials: Knobs,
) {
  track = Track(samples.edited(samples.regular(40), edits), knobs: dials)
  (shifted, _) = plain_lap(track, Ray { out: 1.0, slope: 0.0 })
  (tilted, crossings) = plain_lap(track, Ray { out: 0.0, slope: 1.0 })
  diagonal = shifted.out + tilted.slope
  match Optics.of(track) {
    :stable(weave) => {
      expect (2.0 * (tau * weave.tune).cos()).is_near(diagonal, 1e-6)
      expect F64(crossings) - 1e-6 <= 2.0 * weave.tune <= F64(crossings + 1) + 1e-6
    }
    :unstable(growth) =>
      expect growth >= 1.0 and ((growth + 1.0 / growth) / diagonal.abs()).is_near(1.0, 1e-6)
  }
}

expect resonance_near(2.03) == :whole
expect resonance_near(1.97) == :whole
expect resonance_near(2.48) == :half
expect resonance_near(2.34) == :third
expect resonance_near(1.66) == :third
expect resonance_near(2.26) == :quarter
expect resonance_near(2.2) is none

test "each amber zone ends where it should, on both sides" {
  (middle, width, resonance) = each(
    (2.0, 0.09, Resonance.whole),
    (2.5, 0.035, Resonance.half),
    (1.0 / 3.0, 0.025, Resonance.third),
    (1.75, 0.015, Resonance.quarter),
  )
  side = each(-1.0, 1.0)
  expect resonance_near(middle + side * (width - 0.001)) == resonance
  expect resonance_near(middle + side * (width + 0.001)) is none
}
