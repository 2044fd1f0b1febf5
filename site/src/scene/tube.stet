// The pipe, seen from above with its lid off.
import graphics { RenderPass }
import shading { Rgba, exp, rgb, smoothstep, transparent }
import ../physics/optics { Optics }
import ../physics/pipe { segment_count }
import ../physics/shape { Shape }
import ../physics/source
import ./colors { dark_glass, light, paint, steel }
import ./ribbon { Rib, Strand }
import ./stage { Viewport, repeat_distance }

pub const bore = F32(pipe.half_width_meters)
const wall_thickness: F32 = 0.12

// Ribs all round the ring. Each one's `along` is its fraction of a lap, and its `value` is how far
// a new bunch should spread there, or 0.0 if the ring is unstable.
pub fn ribs_of(shape: Shape, optics: Optics) -> List<Rib> {
  List.filled_by(segment_count + 1, node => {
    beta = if optics is :stable(weave) { weave.betas[node] } else { 0.0 }
    spread = 3.0 * (beta * source.emittance).sqrt()
    along = if node == segment_count { 1.0 } else { shape.nodes[node].distance / shape.length }
    ribbon.rib_at(shape, node, along, value: spread)
  })
}

pub fn draw(edit pass: RenderPass, ribs: [Rib], viewport: Viewport) {
  ribbon.draw(edit pass, ribs, bore + 0.6, strand => {
    light(color_at(strand.across, bore, viewport), outline_of_beam(strand, viewport))
  })
}

// Any pipe whose walls are `inside` meters from its middle, with the shadow that it casts.
pub fn color_at(across: F32, inside: F32, viewport: Viewport) -> Rgba {
  past_wall = across.abs() - inside
  shadow = paint(transparent, shading.black, smoothstep(0.6, 0, past_wall) * 0.55)
  gleam = exp(-(past_wall - 0.03).abs() * 22)
  walled = paint(shadow, steel * (0.3 + gleam * 1.1), viewport.inside(past_wall - wall_thickness))
  paint(walled, dark_glass + steel * (exp(past_wall * 9) * 0.07), viewport.inside(past_wall))
}

// A dotted line shows where the lenses will keep the bunch, and turns red where that's too close.
fn outline_of_beam(strand: Strand, viewport: Viewport) -> shading.Rgb {
  if strand.value == 0 { return shading.black }
  dots = smoothstep(0.35, 0.2, repeat_distance(strand.along * F32(segment_count), 1))
  edge = viewport.line(strand.across.abs() - min(strand.value, bore - 0.03), 0.03)
  rgb(0.02, 0.1, 0.12).mix(rgb(0.5, 0.03, 0.02), smoothstep(0.62, bore, strand.value))
    * (edge * dots)
}
