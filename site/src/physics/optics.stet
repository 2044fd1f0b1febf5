// The stability lamp. It follows a lone particle near the middle of the pipe through the magnets,
// in the order that they stand, and asks whether lap after lap would keep it there.
import math { tau }
import ./pipe { segment_count }
import ./shape { Node }
import ./track { Track, lens_at }

// A particle's distance out from the middle of the pipe, and how that changes with each meter.
pub data Ray { out: F64, slope: F64 }
pub Ray is vector

// One segment is a kick and then a straight flight.
fn Ray.through(self, focus: F64, nudge: F64, length: F64) -> Ray {
  slope = @slope + nudge - focus * @out
  Ray { out: @out + slope * length, slope }
}

// What part of the ring does to any ray is a sum of what it does to these three. One starts a meter
// out, one starts with a slope of 1.0, and one starts in the middle but is too fast for the bends.
data Transfer {
  shifted: Ray = Ray { out: 1.0, slope: 0.0 },
  tilted: Ray = Ray { out: 0.0, slope: 1.0 },
  hurried: Ray = Ray { out: 0.0, slope: 0.0 },
}

fn Transfer.then(self, node: Node, focus: F64) -> Transfer {
  Transfer {
    shifted: @shifted.through(focus, 0.0, node.length),
    tilted: @tilted.through(focus, 0.0, node.length),
    hurried: @hurried.through(focus, node.turn, node.length),
  }
}

// A ray that has come this many segments from the station. It has met the lenses that the layout
// has there, once each and in the order of their sockets, and flown straight between them.
spec fn followed(track: Track, start: Ray, segments: Int) -> Ray {
  require 0 <= segments <= segment_count

  if segments == 0 { return start }
  last = segments - 1
  before = followed(track, start, last)

  // A kick with no nudge still adds 0.0, which changes the sign of a negative zero.
  slope = before.slope + 0.0 - lens_at(track.layout, track.knobs, last) * before.out
  Ray { out: before.out + slope * track.shape.nodes[last].length, slope }
}

// The textbook's test. A ring only holds a stray if the trace of its matrix is between -2 and 2.
pub spec fn is_unstable(track: Track) -> Bool {
  shifted = followed(track, Ray { out: 1.0, slope: 0.0 }, segment_count)
  tilted = followed(track, Ray { out: 0.0, slope: 1.0 }, segment_count)
  ((shifted.out + tilted.slope) / 2.0).abs() >= 1.0
}

// The transfer from the station to each node, and last of all to the station again.
fn transfers(track: Track) -> List<Transfer> {
  claim result.size == segment_count + 1
  claim identical(
    result[segment_count].shifted,
    followed(track, Ray { out: 1.0, slope: 0.0 }, segment_count),
  )
  claim identical(
    result[segment_count].tilted,
    followed(track, Ray { out: 0.0, slope: 1.0 }, segment_count),
  )

  var all: List<Transfer> = [Transfer {}]
  for k, node in track.shape.nodes {
    invariant identical(all[k].shifted, followed(track, Ray { out: 1.0, slope: 0.0 }, k))
    invariant identical(all[k].tilted, followed(track, Ray { out: 0.0, slope: 1.0 }, k))

    all.push(all[k].then(node, track.kicks[k].focus))
  }

  all
}

// The offsets and slopes that a particle can have at one place lie on an ellipse. `beta` grows with
// the square of its width, and `alpha` is how far it leans. Those are the physicists' names. A
// faster particle runs wider, and its ellipse is moved by `dispersion` times its excess of speed.
pub data Ellipse { beta: F64, alpha: F64, dispersion: Ray = Ray { out: 0.0, slope: 0.0 } }

// A ray as a point in which the ellipse is a circle, whose first part is still in meters.
pub fn Ellipse.to_circle(self, ray: Ray, excess_speed: F64) -> (F64, F64) {
  own = ray - @dispersion * excess_speed
  (own.out, @alpha * own.out + @beta * own.slope)
}

pub fn Ellipse.from_circle(self, x: F64, y: F64, excess_speed: F64) -> Ray {
  Ray { out: x, slope: (y - @alpha * x) / @beta } + @dispersion * excess_speed
}

// In a stable ring, particles weave from side to side `tune` times in each lap. `betas` has the
// ellipse's beta at each node.
pub data Weave { tune: F64, at_station: Ellipse, betas: List<F64> }

// In an unstable one, a particle's offset is multiplied by `growth` in each lap.
pub type Optics = stable(weave: Weave) | unstable(growth: F64)

pub fn Optics.of(track: Track) -> Optics {
  claim (result is :unstable(_)) == is_unstable(track)

  path = transfers(track)
  lap = path[segment_count]
  cosine = (lap.shifted.out + lap.tilted.slope) / 2.0
  if cosine.abs() >= 1.0 {
    return :unstable(cosine.abs() + (cosine * cosine - 1.0).sqrt())
  }

  sine = (1.0 - cosine * cosine).sqrt().copysign(lap.tilted.out)
  at_station = Ellipse {
    beta: lap.tilted.out / sine,
    alpha: (lap.shifted.out - lap.tilted.slope) / (2.0 * sine),
    dispersion: lap.dispersion(),
  }

  :stable(weave_along(path, at_station))
}

// The ray that a fast particle would come back to after a lap of this transfer.
fn Transfer.dispersion(self) -> Ray {
  out = (1.0 - @tilted.slope) * @hurried.out + @tilted.out * @hurried.slope
  slope = @shifted.slope * @hurried.out + (1.0 - @shifted.out) * @hurried.slope
  Ray { out, slope } / (2.0 - @shifted.out - @tilted.slope)
}

fn weave_along(path: [Transfer], at_station: Ellipse) -> Weave {
  var betas = List<F64>(), phase = 0.0
  for step in path {
    (x, y) =
      (step.shifted.out * at_station.beta - step.tilted.out * at_station.alpha, step.tilted.out)
    betas.push((x * x + y * y) / at_station.beta)

    // The phase only ever goes forward, and by less than half a turn in a segment.
    phase += (y.atan2(x) - phase).floor_mod(tau)
  }

  Weave { tune: phase / tau, at_station, betas }
}

// A particle that's back in the same state every `laps` laps meets the same flaws in the same way,
// so they add up. They do so when the tune is within `width` of a multiple of 1 / laps.
pub table Resonance | laps: Int | width: F64 {
  whole             | 1         | 0.09
  half              | 2         | 0.035
  third             | 3         | 0.025
  quarter           | 4         | 0.015
}

pub fn resonance_near(tune: F64) -> Resonance? {
  Resonance.all.first_where(resonance => {
    laps = F64(resonance.laps)
    (tune - (tune * laps).round() / laps).abs() < resonance.width
  })
}

pub type Lamp = green | amber(Resonance) | red

pub fn Optics.lamp(self) -> Lamp {
  claim (result is :red) == (self is :unstable(_))

  :stable(weave) = self else return :red
  :amber(resonance_near(weave.tune) else return :green)
}

// A ring that has no ellipse of its own is fed and drawn as if it had this one.
const plain_ellipse = Ellipse { beta: 4.5, alpha: 0.0 }

pub fn Optics.ellipse(self) -> Ellipse {
  if self is :stable(weave) { weave.at_station } else { plain_ellipse }
}

// The largest beta anywhere in the ring, which is where the beam comes closest to the walls.
pub fn Optics.widest_beta(self) -> F64 {
  :stable(weave) = self else return plain_ellipse.beta
  weave.betas.max() else panic("a track has nodes")
}

// ## Lemmas

// Nothing but the layout and the knobs decides whether the lamp is red.
pub proof fn same_magnets_same_verdict(a: Track, b: Track) {
  require a.layout == b.layout, a.knobs == b.knobs
  claim is_unstable(a) == is_unstable(b)
}
