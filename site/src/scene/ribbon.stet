// Draws a band along a path, for the pipes and the bends.
import gpu
import graphics { RenderPass }
import shading { Rgba, Vec2 }
import ../physics/shape { Shape }

// A cut across the band. `along` and `value` are blended from one rib to the next, and mean
// whatever the shader wants them to.
pub data Rib { at: Vec2, outward: Vec2, along: F32, value: F32 = 0.0 }

// A pixel of the band, which is `across` meters out from the path.
pub data Strand { along: F32, across: F32, value: F32 }

pub fn rib_at(path: Shape, node: Int, along: F64, value: F64 = 0.0) -> Rib {
  here = path.nodes[shape.wrap(node)]
  Rib { at: here.at.to_f32(), outward: here.outward.to_f32(), along: F32(along), value: F32(value) }
}

// `color` returns a premultiplied color.
pub fn draw(edit pass: RenderPass, ribs: [Rib], half_width: F32, color: pure fn(Strand) -> Rgba) {
  (camera, on_gpu) = (pass.camera, gpu.Buffer.of(ribs))
  pass.draw(
    :triangle_strip,
    2 * ribs.size,
    1,
    :premultiplied,
    (corner, _) => {
      rib = try on_gpu.items().get(corner / 2)
      across = if corner % 2 == 0 { -half_width } else { half_width }
      strand = Strand { along: rib.along, across, value: rib.value }
      (camera.project(rib.at + rib.outward * across), strand)
    },
    (_, strand, _) => color(strand),
  )
}
