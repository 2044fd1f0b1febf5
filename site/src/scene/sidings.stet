// The station, where a feed pipe joins the ring from the source and an exit leaves for the target.
import gpu
import graphics { RenderPass }
import math { tau }
import shading { Quad, Rgba, Vec2, exp, fract, rgb, rgba, smoothstep, transparent, vec2 }
import ../physics/layout { station }
import ../physics/pacer { Pacer }
import ../physics/shape { Shape }
import ./colors { dark_glass, light, paint, steel }
import ./ribbon { Rib }
import ./stage { Viewport, box_distance, repeat_distance }
import ./tube

// Both sidings count as this long, however the ring has been pulled about.
pub const length: F32 = 13.0
const bore: F32 = 0.26
const rib_count = 40

// A Bézier curve, which leaves `from` toward `first` and comes to `to` from `second`.
pub data Siding { from: Vec2, first: Vec2, second: Vec2, to: Vec2 }

pub fn feed(shape: Shape) -> Siding {
  (at, heading) = station_of(shape)
  from = stage.source_at
  Siding { from, first: from + vec2(9, 0), second: at - heading * 3.5, to: at }
}

pub fn exit(shape: Shape) -> Siding {
  (at, heading) = station_of(shape)
  to = stage.target_at
  Siding { from: at, first: at + heading * 3.5, second: to - vec2(9, 0), to }
}

fn station_of(shape: Shape) -> (Vec2, Vec2) {
  node = shape.socket(station)
  (node.at.to_f32(), node.outward.perpendicular().to_f32())
}

// The rib that's this fraction of the way along.
pub fn Siding.rib(self, t: F32) -> Rib {
  (a, b, c) = (@from.mix(@first, t), @first.mix(@second, t), @second.mix(@to, t))
  (near, far) = (a.mix(b, t), b.mix(c, t))
  Rib { at: near.mix(far, t), outward: (near - far).normalize_or_zero().perpendicular(), along: t }
}

// The pipes go under the ring, so they're drawn before it.
pub fn draw_pipes(edit pass: RenderPass, shape: Shape, viewport: Viewport) {
  for siding in [feed(shape), exit(shape)] {
    ribs = List.filled_by(rib_count + 1, k => siding.rib(F32(k) / F32(rib_count)))
    ribbon.draw(edit pass, ribs, bore + 0.6, strand => {
      tube.color_at(strand.across, bore, viewport) * rgba(0.55, 0.55, 0.55, 1)
    })
  }
}

type Building = source | gate | target

// `level` is how lit up it is, from 0.0 to 1.0.
data Placed { building: Building, at: Vec2, heading: Vec2 = vec2(1, 0), level: F32 }

// An empty ring has no pacer.
pub fn draw_buildings(
  edit pass: RenderPass,
  shape: Shape,
  pacer: Pacer?,
  score: Int,
  viewport: Viewport,
) {
  (at, heading) = station_of(shape)
  is_feeding = pacer is some(it) and it.laps < 0.0
  is_open = pacer is some(it) and it.is_at_full_speed()
  buildings = [
    Placed { building: :source, at: stage.source_at, level: if is_feeding { 1 } else { 0.1 } },
    Placed { building: :gate, at, heading, level: if is_open { 1 } else { 0 } },
    Placed { building: :target, at: stage.target_at, level: F32(score) / 100 },
  ]

  pass.draw_quads(
    gpu.Buffer.of(buildings),
    :premultiplied,
    it => Quad { center: it.at, across: it.heading * 2, down: it.heading.perpendicular() * 2 },
    (pixel, it) => {
      local = (pixel.uv - 0.5) * 4
      match it.building {
        :source => source_color(local, it.level, viewport)
        :gate => gate_color(local, it.level, viewport)
        :target => target_color(local, it.level, viewport)
      }
    },
  )
}

// A stack of rings round a glowing filament.
fn source_color(at: Vec2, level: F32, viewport: Viewport) -> Rgba {
  rings = smoothstep(0.11, 0.08, repeat_distance(at.x, 0.4))
  edge = box_distance(at, vec2(1.35, 0.62 + rings * 0.2 - at.x * 0.12), 0.2)
  body =
    paint(transparent, steel * (0.12 + exp(edge * 9) * 0.8 + rings * 0.15), viewport.inside(edge))
  slot = box_distance(at, vec2(1.05, 0.13), 0.13)
  light(body, rgb(0.15, 0.8, 1) * (exp(-max(slot, 0) * 12) * level * 2))
}

// A pair of signal posts, which turn green when the exit opens.
fn gate_color(at: Vec2, level: F32, viewport: Viewport) -> Rgba {
  from_post = vec2(at.x, at.y.abs() - tube.bore - 0.36)
  edge = box_distance(from_post, vec2(0.42, 0.22), 0.1)
  body = paint(transparent, steel * (0.2 + exp(edge * 14)), viewport.inside(edge))
  signal = rgb(0.6, 0.7, 0.9).mix(rgb(0.3, 4, 1), level)
  curtain = viewport.line(at.x, 0.03) * viewport.inside(at.y.abs() - tube.bore) * 0.12
  light(body, signal * (viewport.inside(from_post.length() - 0.09) + curtain))
}

// A bull's-eye, whose rim fills with the share of the bunch that has been delivered.
fn target_color(at: Vec2, level: F32, viewport: Viewport) -> Rgba {
  radius = at.length()
  rings = viewport.line(repeat_distance(radius, 0.38), 0.04) * smoothstep(1.3, 1.2, radius)
  face = dark_glass + steel * (rings * 0.5 + viewport.line(radius - 1.5, 0.18) * 0.4)
  is_filled = fract(at.x.atan2(-at.y) / F32(tau)) < level
  rim = if is_filled { viewport.line(radius - 1.5, 0.16) * 1.4 } else { 0 }
  glow = rgb(0.2, 1, 0.55) * (rim + exp(-radius * 4) * level)
  light(paint(transparent, face, viewport.inside(radius - 1.66)), glow)
}
