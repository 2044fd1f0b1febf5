// The floor of the hall, which is engraved with the spokes that the bends slide along.
import graphics { RenderPass }
import math { tau }
import shading { Rgb, Vec2, exp, noise, rgb, smoothstep }
import ../physics/layout { socket_count }
import ./stage { Viewport, repeat_distance }

const spoke_angle = F32(tau / F64(socket_count))

pub fn draw(edit pass: RenderPass, viewport: Viewport) {
  pass.fill(pixel => color_at(pixel.position_2d(), viewport))
}

// Under a lap from the logbook, the floor is as brown as an old photograph.
pub fn draw_in_sepia(edit pass: RenderPass, viewport: Viewport) {
  pass.fill(pixel => sepia(color_at(pixel.position_2d(), viewport)))
}

fn sepia(color: Rgb) -> Rgb { rgb(0.5, 0.32, 0.15) * (color.r + color.g + color.b) }

fn color_at(at: Vec2, viewport: Viewport) -> Rgb {
  radius = at.length()
  pool_of_light = exp(-radius * radius / 260)
  grain = 0.92 + noise(at * 9) * 0.16
  base = rgb(0.003, 0.005, 0.012).mix(rgb(0.011, 0.019, 0.045), pool_of_light) * grain

  spokes = viewport.line(repeat_distance(at.x.atan2(at.y), spoke_angle) * radius, 0.03)
  circles = viewport.line(repeat_distance(radius - 0.35, 1.25), 0.02)
  engraved = (spokes + circles * 0.7) * smoothstep(4.5, 7, radius) * smoothstep(17, 10, radius)
  base + rgb(0.012, 0.022, 0.045) * engraved
}
