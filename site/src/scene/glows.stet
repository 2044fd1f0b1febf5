// The glow on the walls. A patch flashes as it's hit, and then keeps an ember until it's wiped,
// which is brighter the more particles have been lost there.
import gpu
import graphics { RenderPass }
import shading { Quad, Rgb, Vec2, exp, ln, rgb }
import ../physics/beam { Beam, patch_count }
import ../physics/pipe { Hit, half_width_meters }
import ../physics/shape { Point, Shape }

const cooling_seconds = 0.9
const ember = rgb(1, 0.17, 0.02)
const flash = rgb(1, 0.55, 0.16)
const white_heat = rgb(1, 0.9, 0.6)
const old_ember = rgb(0.34, 0.022, 0.003)

// How many particles have hit each patch lately.
pub type Heat { pub readonly recent: List<F32> = List.filled(patch_count, 0.0) }

pub fn Heat.new() -> Heat { Heat {} }

pub fn Heat.add(edit self, hit: Hit) { @recent[beam.patch_of(hit)] += 1 }

pub fn Heat.cool(edit self, seconds: F64) {
  kept = F32((-seconds / cooling_seconds).exp())
  for edit hits in @recent { hits *= kept }
}

pub fn place_of(hit: Hit, shape: Shape) -> Point {
  shape.place(hit.along, if hit.wall is :outer { half_width_meters } else { -half_width_meters })
}

pub data Glow { at: Vec2, outward: Vec2, color: Rgb }

// The middle of a patch of wall, on the floor.
spec fn center_of(patch: Int, shape: Shape) -> Vec2 {
  require 0 <= patch < patch_count

  middle = beam.middle_of(patch)
  shape.place(middle.along, if middle.wall is :outer { 0.72 } else { -0.72 }).to_f32()
}

fn glows_of(marks: [Int], shape: Shape, color_of: fn(Int) -> Rgb) -> List<Glow> {
  require marks.size == patch_count

  // Each patch that has a mark gets one glow, at its middle, and no other place gets any.
  spec marked = range_list(0, patch_count).filter(patch => marks[patch] != 0)
  claim result.size == marked.size
  claim every k, glow in result { identical(glow.at, center_of(marked[k], shape)) }

  var glows = List<Glow>()
  for patch, count in marks {
    spec done = range_list(0, patch).filter(earlier => marks[earlier] != 0)

    invariant glows.size == done.size
    invariant every k, glow in glows { identical(glow.at, center_of(done[k], shape)) }

    if count == 0 { continue }
    middle = beam.middle_of(patch)
    glows.push(Glow {
      at: place_of(middle, shape).to_f32(),
      outward: shape.nodes[pipe.segment_of(middle.along)].outward.to_f32(),
      color: color_of(patch),
    })
  }

  glows
}

pub fn Heat.glows(self, struck: Beam, shape: Shape) -> List<Glow> {
  glows_of(struck.marks, shape, patch => {
    ember * (0.35 + ln(F32(struck.marks[patch])) * 0.2) + flash * (ln(1 + @recent[patch]) * 1.2)
  })
}

// Of a run's `marks`, those that are one lap's `own` are white-hot, and the rest are a dull red.
pub fn past_glows(marks: [Int], own: [Int], shape: Shape) -> List<Glow> {
  glows_of(marks, shape, patch => {
    if own[patch] > 0 {
      white_heat * (1.8 + ln(F32(own[patch])) * 0.6)
    } else {
      old_ember * (1 + ln(F32(marks[patch])) * 0.1)
    }
  })
}

pub fn draw(edit pass: RenderPass, glows: [Glow]) {
  pass.draw_quads(
    gpu.Buffer.of(glows),
    :add,
    glow => Quad { center: glow.at, across: glow.outward.perpendicular(), down: glow.outward },
    (pixel, glow) => {
      at = (pixel.uv - 0.5) * 2
      core = exp(-at.x * at.x * 70 - at.y * at.y * 260)
      halo = max(1 - at.length(), 0).powi(3) * 0.05
      (glow.color * (core + halo)).opaque()
    },
  )
}
