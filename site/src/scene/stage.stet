// The part of the floor that's always in view, and where things stand on it. Distances are in
// meters.
import shading { Camera2d, Rgba, Vec2, exp, smoothstep, vec2 }
import ./colors { dark_glass, steel }

pub const width = 32.0
pub const height = 28.0

pub const source_at = vec2(-13.2, -11.9)
pub const target_at = vec2(13.2, -11.4)
pub const lamp_at = vec2(-13.0, 10.4)
pub const surf_at = vec2(12.4, 11.0)

// `pixel` is the width of one of the picture's pixels.
pub data Viewport { camera: Camera2d, pixel: F32 }

// Fits the stage in the middle of a picture of this size.
pub fn Viewport.fitting(columns: F64, rows: F64) -> Viewport {
  pixel = max(width / max(columns, 1.0), height / max(rows, 1.0))
  size = vec2(F32(columns * pixel), F32(rows * pixel))
  Viewport { camera: Camera2d { top_left: size * -0.5, size }, pixel: F32(pixel) }
}

// How much of a pixel is inside a shape whose edge is this far away. Inside, that's negative.
pub fn Viewport.inside(self, distance: F32) -> F32 { smoothstep(@pixel, -@pixel, distance) }

// How much of a pixel is covered by a line whose middle is this far away. A line that's thinner
// than a pixel is drawn fainter, so that it doesn't break up.
pub fn Viewport.line(self, distance: F32, thickness: F32) -> F32 {
  drawn = max(thickness, @pixel * 1.5)
  @inside(distance.abs() - drawn / 2) * thickness / drawn
}

// An instrument's dark glass and steel frame, where its edge is this far away. It's premultiplied.
pub fn Viewport.instrument(self, edge: F32) -> Rgba {
  face = dark_glass + steel * (exp(min(edge, 0) * 2.5) * 0.03 + @line(edge + 0.04, 0.07) * 0.7)
  face.opaque() * @inside(edge)
}

// The distance to the edge of a box with rounded corners, whose middle is at the origin.
pub fn box_distance(at: Vec2, half_size: Vec2, rounding: F32) -> F32 {
  beyond = at.abs() - half_size + rounding
  beyond.max(Vec2.zero()).length() + min(max(beyond.x, beyond.y), 0) - rounding
}

// The distance to the nearest multiple of `spacing`.
pub fn repeat_distance(at: F32, spacing: F32) -> F32 {
  (at - (at / spacing).round() * spacing).abs()
}
