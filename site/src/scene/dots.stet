// Points of light, which the particles, the sparks and the portraits are all made of.
import gpu
import graphics { RenderPass }
import shading { Quad, Rgb, Vec2, exp }
import ./stage { Viewport }

pub data Dot { at: Vec2, radius: F32, color: Rgb }

// A dot that's smaller than a pixel is spread out and dimmed, so that it doesn't flicker.
pub fn draw(edit pass: RenderPass, dots: [Dot], viewport: Viewport) {
  pass.draw_quads(
    gpu.Buffer.of(dots),
    :add,
    dot => Quad.square(dot.at, max(dot.radius, viewport.pixel) * 2),
    (pixel, dot) => {
      dimming = min(dot.radius / viewport.pixel, 1).powi(2)
      falloff = max(exp((pixel.uv - 0.5).length_squared() * -20) - 0.007, 0)
      (dot.color * (falloff * dimming)).opaque()
    },
  )
}
