// The particles, and the threads of light that they leave in the pipe.
import gpu
import graphics { Frame, RenderPass, Texture }
import shading { Camera2d, Quad, Rgb, Vec2, exp, vec2 }
import ../physics/machine { Machine }
import ../physics/particle { Particle }
import ./colors
import ./dots { Dot }
import ./ribbon { Rib }
import ./sidings
import ./tube { bore }

// A few particles are much brighter than the rest, so that the eye has some to follow.
pub fn dot_of(particle: Particle, at: Vec2) -> Dot {
  brightness = 0.13 + particle.sparkle.powi(12) * 1.4
  Dot { at, radius: 0.05, color: colors.of_particle(particle.hue) * brightness }
}

pub fn add_dots(edit all: List<Dot>, machine: Machine) {
  feed = sidings.feed(machine.track.shape)
  for particle in machine.beam.circulating {
    (out, to_go) = (particle.spot.meters_out(), F32(particle.meters_to_go) / sidings.length)
    if particle.is_in_ring() {
      all.push(dot_of(particle, machine.track.shape.place(particle.spot.along, out).to_f32()))
    } else if to_go < 1 {
      // The feed pipe is narrow, so the bunch only opens out as it arrives.
      rib = feed.rib(1 - to_go)
      all.push(dot_of(particle, rib.at + rib.outward * (F32(out) * max(1 - to_go * 4, 0.45))))
    }
  }
}

// The threads are drawn on a picture of the pipe that's been unrolled, where x is the fraction of a
// lap. So they follow every corner, even while the ring is being pulled into a new shape.
const unrolled = Camera2d { top_left: vec2(0, -bore), size: vec2(1, 2 * bore) }
const unrolled_width = 2048
const unrolled_height = 72

// Only the particles that sparkle more than this leave a thread.
const least_sparkle: F32 = 0.85
const fading_meters = 17.0

// A streak is straight and a particle's path isn't, so a longer one would be misleading.
const longest_streak = 2.0

data Streak { from: Vec2, to: Vec2, color: Rgb }

// `meters` is how far the bunch has gone since the last frame.
pub fn threads(edit frame: Frame, machine: Machine, meters: F64) -> Texture {
  (fresh, kept) =
    (streaks(machine, min(meters, longest_streak)), F32((-meters / fading_meters).exp()))
  frame.render_to_persistent_texture(0, unrolled_width, unrolled_height, (edit pass, before) => {
    pass.camera = unrolled
    pass.fill(pixel => before.load(pixel.column(), pixel.row()).rgb() * kept)
    pass.draw_quads(
      gpu.Buffer.of(fresh),
      :add,
      it => Quad {
        center: (it.from + it.to) / 2,
        across: (it.to - it.from) / 2,
        down: vec2(0, 0.04),
      },
      (pixel, it) => it.color.with_alpha(exp((pixel.uv.y - 0.5).powi(2) * -22)),
    )
  })
}

fn streaks(machine: Machine, meters: F64) -> List<Streak> {
  var all = List<Streak>()
  shape = machine.track.shape
  for particle in machine.beam.circulating {
    if particle.sparkle < least_sparkle or not particle.is_in_ring() { continue }
    to = vec2(
      F32(shape.distance_to(particle.spot.along) / shape.length),
      F32(particle.spot.meters_out()),
    )
    from = to - vec2(F32(meters / shape.length), F32(meters * particle.slope))
    color = colors.of_particle(particle.hue) * (0.005 + particle.sparkle.powi(120) * 0.32)
    all.push(Streak { from, to, color })

    // A streak that crosses the station is on both ends of the picture.
    if from.x < 0 {
      all.push(Streak { from: from + vec2(1, 0), to: to + vec2(1, 0), color })
    }
  }

  all
}

pub fn draw_threads(edit pass: RenderPass, ribs: [Rib], picture: Texture) {
  ribbon.draw(edit pass, ribs, bore, strand => {
    picture.sample(vec2(strand.along, strand.across / bore / 2 + 0.5)).rgb().with_alpha(0)
  })
}
