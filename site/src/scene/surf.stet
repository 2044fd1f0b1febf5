// The bunch riding the push like surfers on a wave. Leaders are to the right, and faster particles
// are higher. The curve is the push that a particle gets, according to how early or late it is.
import gpu
import graphics { RenderPass }
import math { pi }
import shading { Quad, Rgba, Vec2, cos, exp, sin, vec2 }
import ../physics/machine { Machine }
import ../physics/pacer { Pacer }
import ../physics/track { Track }
import ./colors { light, steel }
import ./dots { Dot }
import ./stage { Viewport, box_distance, surf_at }

pub const half_size = vec2(3.0, 1.8)

// The top of the screen is this much faster than the pacer, and the bottom this much slower.
const speed_range = 0.11

data Wave { phase: F32, height: F32 }

pub fn draw(edit pass: RenderPass, track: Track, pacer: Pacer, viewport: Viewport) {
  wave = Wave {
    phase: F32(pacer.phase(track)),
    height: F32((track.total_push() * 14.0).tanh()) * half_size.y * 0.9,
  }

  pass.draw_quads(
    gpu.Buffer.of([wave]),
    :premultiplied,
    _ => Quad.rectangle(surf_at, half_size * 2 + 0.2, 0),
    (pixel, it) => it.color_at(pixel.position_2d() - surf_at, viewport),
  )
}

fn Wave.color_at(self, at: Vec2, viewport: Viewport) -> Rgba {
  edge = box_distance(at, half_size, 0.45)
  radians_per_meter = F32(pi) / half_size.x
  angle = @phase - at.x * radians_per_meter
  below = (at.y + sin(angle) * @height) / vec2(1, cos(angle) * @height * radians_per_meter).length()
  water = viewport.inside(-below) * exp(-below.abs() * 1.6) * 0.035
  curve = colors.of_part(:push) * (viewport.line(below, 0.04) * 0.55 + water)
  axes = steel * (viewport.line(min(at.x.abs(), at.y.abs()), 0.02) * 0.15)
  light(viewport.instrument(edge), (curve + axes) * viewport.inside(edge + 0.1))
}

pub fn add_dots(edit all: List<Dot>, machine: Machine) {
  (pacer, track) = (machine.pacer, machine.track)
  for particle in machine.beam.circulating {
    if not particle.is_in_ring() { continue }
    early = -pacer.lateness(track, track.shape.distance_to(particle.spot.along)) / pi
    fast = (particle.speed / pacer.speed - 1.0) / speed_range
    if max(early.abs(), fast.abs()) > 0.95 { continue }
    at = surf_at + vec2(F32(early), F32(-fast)) * half_size
    all.push(Dot { at, radius: 0.035, color: colors.of_particle(particle.hue) * 0.16 })
  }
}
