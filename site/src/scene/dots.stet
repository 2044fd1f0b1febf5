// Points of light, which the particles, the sparks and the portraits are all made of.
import gpu
import graphics { RenderPass }
import shading { Quad, Rgb, Rgba, Vec2, exp }
import ./stage { Viewport }

pub data Dot { at: Vec2, radius: F32, color: Rgb }

pub fn draw(edit pass: RenderPass, dots: [Dot], viewport: Viewport) {
  pass.draw_quads(
    gpu.Buffer.of(dots),
    :add,
    dot => dot.quad(viewport),
    (pixel, dot) => dot.color_at(pixel.uv, viewport),
  )
}

// A dot that's smaller than a pixel is spread out and dimmed, so that it doesn't flicker.
pub fn Dot.quad(self, viewport: Viewport) -> Quad {
  Quad.square(@at, max(@radius, viewport.pixel) * 2)
}

pub fn Dot.color_at(self, uv: Vec2, viewport: Viewport) -> Rgba {
  dimming = min(@radius / viewport.pixel, 1).powi(2)
  falloff = max(exp((uv - 0.5).length_squared() * -20) - 0.007, 0)
  (@color * (falloff * dimming)).opaque()
}
