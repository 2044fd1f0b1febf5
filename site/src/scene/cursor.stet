// A frame round the socket that's selected, and a fainter one round the one under the pointer.
import gpu
import graphics { RenderPass }
import shading { Quad, Rgb, Vec2, vec2, white }
import ../bench { Bench }
import ../physics/layout { Socket }
import ../physics/shape { Shape }
import ./colors
import ./stage { Viewport, box_distance }

// A frame round an empty socket has a plus sign in it, in the color of the part that would go
// there.
data Outline { at: Vec2, outward: Vec2, half_length: F32, color: Rgb, has_plus: Bool }

pub fn draw(edit pass: RenderPass, work: Bench, shape: Shape, viewport: Viewport) {
  var outlines = List<Outline>()
  if work.hovered is some(socket) { outlines.push(outline_of(socket, work, shape, 0.35)) }
  if work.selected is some(socket) { outlines.push(outline_of(socket, work, shape, 1)) }
  pass.draw_quads(
    gpu.Buffer.of(outlines),
    :add,
    it => Quad { center: it.at, across: it.outward.perpendicular() * 2, down: it.outward * 2 },
    (pixel, it) => {
      at = (pixel.uv - 0.5) * 4
      frame = viewport.line(box_distance(at, vec2(it.half_length, 1.58), 0.35), 0.06)
      plus = min(box_distance(at, vec2(0.28, 0.05), 0), box_distance(at, vec2(0.05, 0.28), 0))
      it.color.with_alpha(frame + (if it.has_plus { viewport.inside(plus) } else { 0 }))
    },
  )
}

fn outline_of(socket: Socket, work: Bench, shape: Shape, brightness: F32) -> Outline {
  (node, part) = (shape.socket(socket), work.design.layout.parts[socket])
  Outline {
    at: node.at.to_f32(),
    outward: node.outward.to_f32(),
    half_length: if part?.kind == :bend { 1.65 } else { 0.68 },
    color: if part is none { colors.of_part(work.tool) * 1.2 } else { white * brightness },
    has_plus: part is none,
  }
}
