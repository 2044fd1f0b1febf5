// What's seen of particles once they've left the ring: a spark from the wall for one that's lost,
// and for one that's delivered, a ride down the exit and a burst at the target.
import math { tau }
import random { Rng }
import shading { Rgb, Vec2, direction, rgb }
import ../physics/beam { Leaver }
import ../physics/pipe { Hit }
import ../physics/shape { Shape }
import ./bunch
import ./colors
import ./dots { Dot }
import ./glows
import ./sidings
import ./stage

// Past this many, a loss or an arrival makes no spark.
const most_sparks = 3000
const drag = 2.2

// `life` runs down from 1.0 to 0.0 over `seconds`.
data Spark { at: Vec2, velocity: Vec2, color: Rgb, is_loss: Bool, seconds: F32, life: F32 = 1.0 }

pub type Sparks { flying: List<Spark> = [], riders: List<Leaver> = [], rng: Rng = random.new(2) }

pub fn Sparks.new() -> Sparks { Sparks {} }

// A particle only grazes the wall, so its spark carries on forward.
pub fn Sparks.add_loss(edit self, hit: Hit, shape: Shape) {
  outward = shape.nodes[pipe.segment_of(hit.along)].outward.to_f32()
  away = if hit.wall is :outer { outward } else { outward * -1 }
  (forward, sideways) = @rng.float32_pair()
  velocity =
    outward.perpendicular() * (0.5 + forward * 5) + away * (0.3 + sideways * sideways * 3.5)
  @launch(glows.place_of(hit, shape).to_f32(), velocity, rgb(2.2, 0.75, 0.12), is_loss: true)
}

pub fn Sparks.remove_losses(edit self) { @flying.retain(spark => not spark.is_loss) }

pub fn Sparks.add_delivery(edit self, leaver: Leaver) { @riders.push(leaver) }

fn Sparks.launch(edit self, at: Vec2, velocity: Vec2, color: Rgb, is_loss: Bool = false) {
  if @flying.size >= most_sparks { return }
  @flying.push(Spark { at, velocity, color, is_loss, seconds: 0.7 + F32(@rng.float()) * 1.6 })
}

// The riders go `meters`, and the sparks fly for `seconds`.
pub fn Sparks.age(edit self, seconds: F32, meters: F64) {
  for edit spark in @flying {
    spark.at += spark.velocity * seconds
    spark.velocity *= 1 - drag * seconds
    spark.life -= seconds / spark.seconds
  }

  @flying.retain(spark => spark.life > 0)
  for k in reverse 0..@riders.size {
    @riders[k].meters_gone += meters
    if @riders[k].meters_gone >= sidings.length { @burst(@riders.swap_remove(k)) }
  }
}

// The burst is the bunch's color wheel, opened out into a flower.
fn Sparks.burst(edit self, rider: Leaver) {
  hue = rider.particle.hue
  speed = (F32(@rng.float()).sqrt() * 7 + 1) * (0.8 + (hue * F32(tau) * 7).cos() * 0.2)
  @launch(stage.target_at, direction(hue * F32(tau)) * speed, colors.of_particle(hue) * 2.2)
}

pub fn Sparks.add_dots(self, edit all: List<Dot>, shape: Shape) {
  for spark in @flying {
    all.push(Dot { at: spark.at, radius: 0.045, color: spark.color * spark.life * spark.life })
  }

  exit = sidings.exit(shape)
  for rider in @riders {
    rib = exit.rib(min(F32(rider.meters_gone) / sidings.length, 1))
    out = F32(rider.particle.spot.meters_out()) * 0.6
    all.push(bunch.dot_of(rider.particle, rib.at + rib.outward * out))
  }
}
