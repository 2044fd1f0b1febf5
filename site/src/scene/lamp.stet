// The stability lamp, inside a dial whose needle goes round once for each weave in a lap. The
// resonances are marked on the dial in amber.
import gpu
import graphics { RenderPass }
import math { tau }
import shading { Quad, Rgb, Rgba, Vec2, direction, exp, rgb, vec2 }
import ../physics/optics { Lamp, Optics, Resonance }
import ./colors { light, steel }
import ./stage { Viewport, lamp_at, repeat_distance }

pub const radius: F32 = 2.2
const scale_radius: F32 = 1.75

table color_of(lamp: Lamp) -> Rgb {
  :green    => rgb(0.05, 1.1, 0.25)
  :amber(_) => rgb(1.5, 0.6, 0.02)
  :red      => rgb(1.7, 0.04, 0.03)
}

// An unstable ring has no tune, and so no needle.
data Dial { color: Rgb, needle: Vec2? }

pub fn draw(edit pass: RenderPass, optics: Optics, viewport: Viewport) {
  needle = if optics is :stable(weave) {
    some(direction(F32((weave.tune - 0.25) * tau)))
  } else {
    none
  }

  pass.draw_quads(
    gpu.Buffer.of([Dial { color: color_of(optics.lamp()), needle }]),
    :premultiplied,
    _ => Quad.square(lamp_at, radius + 0.1),
    (pixel, dial) => dial.color_at(pixel.position_2d() - lamp_at, viewport),
  )
}

fn Dial.color_at(self, at: Vec2, viewport: Viewport) -> Rgba {
  from_middle = at.length()
  dome = viewport.inside(from_middle - 0.8) * (1.15 - from_middle * from_middle * 1.1)
  shine = exp((at + vec2(0.25, 0.32)).length_squared() * -40) * 0.5
  bulb = @color * (dome + exp(-from_middle * 3.2) * 0.6) + shine
  bezel = steel * viewport.line(from_middle - 0.88, 0.07)
  pointer = if @needle is some(toward) {
    viewport.inside(
      stage.box_distance(vec2(at.dot(toward) - 1.5, at.cross(toward)), vec2(0.5, 0.035), 0.035)
    )
  } else {
    0
  }

  light(
    viewport.instrument(from_middle - radius),
    bulb + bezel + scale_color(at, viewport) + pointer * 1.5,
  )
}

fn scale_color(at: Vec2, viewport: Viewport) -> Rgb {
  tune = at.x.atan2(-at.y) / F32(tau)
  clearance = min(
    min(clearance_from(:whole, tune), clearance_from(:half, tune)),
    min(clearance_from(:third, tune), clearance_from(:quarter, tune)),
  )
  band = rgb(0.01, 0.12, 0.05).mix(rgb(0.7, 0.28, 0.01), viewport.inside(clearance * 11))
  band * viewport.line(at.length() - scale_radius, 0.24)
}

fn clearance_from(resonance: Resonance, tune: F32) -> F32 {
  repeat_distance(tune, 1 / F32(resonance.laps)) - F32(resonance.width)
}
