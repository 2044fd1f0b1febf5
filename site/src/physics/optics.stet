// The stability lamp. It follows a lone particle near the middle of the pipe through the magnets,
// in the order that they stand, and asks whether lap after lap would keep it there.
import math { tau }
import ./pipe { segment_count }
import ./track { Track }

// How part of the ring changes a particle's offset x and its slope: x becomes `a * x + b * slope`,
// and the slope becomes `c * x + d * slope`.
data Transfer { a: F64 = 1.0, b: F64 = 0.0, c: F64 = 0.0, d: F64 = 1.0 }

// Adds one more segment, which is a lens and then a straight flight.
fn Transfer.then(self, focus: F64, length: F64) -> Transfer {
  (c, d) = (@c - focus * @a, @d - focus * @b)
  Transfer { a: @a + length * c, b: @b + length * d, c, d }
}

// The transfer from the station to each node, and last of all to the station again.
fn transfers(track: Track) -> List<Transfer> {
  var all: List<Transfer> = [Transfer {}]
  for k, node in track.shape.nodes { all.push(all[k].then(track.kicks[k].focus, node.length)) }
  all
}

// The offsets and slopes that a particle can have at one place lie on an ellipse. `beta` grows with
// the square of its width, and `alpha` is how far it leans. Those are the physicists' names.
pub data Ellipse { beta: F64, alpha: F64 }

// In a stable ring, particles weave from side to side `tune` times in each lap. `betas` has the
// ellipse's beta at each node.
pub data Weave { tune: F64, at_station: Ellipse, betas: List<F64> }

// In an unstable one, a particle's offset is multiplied by `growth` in each lap.
pub type Optics = stable(weave: Weave) | unstable(growth: F64)

pub fn Optics.of(track: Track) -> Optics {
  path = transfers(track)
  lap = path[segment_count]
  cosine = (lap.a + lap.d) / 2.0
  if cosine.abs() >= 1.0 {
    return :unstable(cosine.abs() + (cosine * cosine - 1.0).sqrt())
  }

  sine = (1.0 - cosine * cosine).sqrt().copysign(lap.b)
  at_station = Ellipse { beta: lap.b / sine, alpha: (lap.a - lap.d) / (2.0 * sine) }
  :stable(weave_along(path, at_station))
}

fn weave_along(path: [Transfer], at_station: Ellipse) -> Weave {
  var betas = List<F64>(), phase = 0.0
  for step in path {
    (x, y) = (step.a * at_station.beta - step.b * at_station.alpha, step.b)
    betas.push((x * x + y * y) / at_station.beta)

    // The phase only ever goes forward, and by less than half a turn in a segment.
    phase += (y.atan2(x) - phase).floor_mod(tau)
  }

  Weave { tune: phase / tau, at_station, betas }
}

// A particle that's back in the same state every `laps` laps meets the same flaws in the same way,
// so they add up. They do so when the tune is within `width` of a multiple of 1 / laps.
pub table Resonance | laps: Int | width: F64 {
  whole             | 1         | 0.06
  half              | 2         | 0.035
  third             | 3         | 0.025
}

pub fn resonance_near(tune: F64) -> Resonance? {
  Resonance.all.first_where(resonance => {
    laps = F64(resonance.laps)
    (tune - (tune * laps).round() / laps).abs() < resonance.width
  })
}

pub type Lamp = green | amber(Resonance) | red

pub fn Optics.lamp(self) -> Lamp {
  :stable(weave) = self else return :red
  :amber(resonance_near(weave.tune) else return :green)
}

// A ring that has no ellipse of its own is fed and drawn as if it had this one.
const plain_ellipse = Ellipse { beta: 4.5, alpha: 0.0 }

pub fn Optics.ellipse(self) -> Ellipse {
  if self is :stable(weave) { weave.at_station } else { plain_ellipse }
}

// The largest beta anywhere in the ring, which is where the beam comes closest to the walls.
pub fn Optics.widest_beta(self) -> F64 {
  :stable(weave) = self else return plain_ellipse.beta
  weave.betas.max() else panic("a track has nodes")
}
