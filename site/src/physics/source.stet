// The source, which makes bunches to suit the ring that they're going into.
import math { tau }
import random { Rng }
import ./optics { Ellipse }
import ./particle { Particle }
import ./pipe { Spot }

pub const bunch_size = 2400

// How far the middle of a new bunch has to go to reach the station.
pub const feed_meters = 17.0

// The spread of a bunch across the pipe is the square root of this times the ellipse's beta.
pub const emittance = 0.0018

const length_spread_meters = 1.7
const speed_spread = 0.022

pub fn bunch(number: Int, size: Size, ellipse: Ellipse, edit rng: Rng) -> List<Particle> {
  spread = (emittance * ellipse.beta).sqrt()
  List.filled_by(size, _ => {
    (wide, steep) = scattered(edit rng)
    (late, fast) = scattered(edit rng)
    ray = ellipse.from_circle(wide * spread, steep * spread, fast * speed_spread)
    Particle {
      spot: Spot { along: 0, offset: pipe.offset_of(ray.out) },
      slope: ray.slope,
      speed: 1.0 + fast * speed_spread,
      meters_to_go: feed_meters + late * length_spread_meters,
      bunch: number,

      // The colors go round the portrait like a wheel, so that any stirring shows.
      hue: F32(steep.atan2(wide) / tau + 0.5),
      sparkle: F32(rng.float()),
    }
  })
}

// A point from a bell curve, whose farthest one percent has been trimmed off.
fn scattered(edit rng: Rng) -> (F64, F64) {
  (radius, angle) = ((-2.0 * (1.0 - rng.float() * 0.99).ln()).sqrt(), rng.float() * tau)
  (radius * angle.cos(), radius * angle.sin())
}
