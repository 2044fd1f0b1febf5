// The parts that a visitor places, and the empty sockets that are waiting for one.
import gpu
import graphics { RenderPass }
import shading { Quad, Rgba, Vec2, exp, noise, rgb, sin, smoothstep, transparent, vec2 }
import ../physics/layout { Kind, Part, Socket, socket_count }
import ../physics/pacer { Pacer }
import ../physics/shape { bend_half_length, nodes_per_socket }
import ../physics/track { Track, full_speed }
import ./colors { light, paint, steel }
import ./ribbon { Strand }
import ./stage { Viewport, box_distance, repeat_distance }
import ./tube { bore }

// How far a part sticks out on each side of the middle of the pipe.
const reach: F32 = 1.3

const overload = rgb(1.2, 0.06, 0.03)

// Anything but a bend. `swing` is how hard a push is pushing just now.
data Fitting { at: Vec2, outward: Vec2, kind: Kind?, strength: F32 = 0.0, swing: F32 = 0.0 }

// An empty ring has no pacer.
pub fn draw(edit pass: RenderPass, track: Track, pacer: Pacer?, time: F32, viewport: Viewport) {
  var fittings = List<Fitting>()
  for socket in 1..socket_count {
    part = track.layout.parts[socket]
    if part?.kind == :bend {
      draw_bend(edit pass, track, pacer, socket, viewport)
    } else {
      fittings.push(fitting_in(track, pacer, socket, part))
    }
  }

  pass.draw_quads(
    gpu.Buffer.of(fittings),
    :premultiplied,
    fitting => Quad {
      center: fitting.at,
      across: fitting.outward.perpendicular(),
      down: fitting.outward * 2,
    },
    (pixel, fitting) => fitting.color_at((pixel.uv - 0.5) * vec2(2, 4), time, viewport),
  )
}

fn fitting_in(track: Track, pacer: Pacer?, socket: Socket, part: Part?) -> Fitting {
  node = track.shape.socket(socket)
  swing = pacer.map(it => it.swing(track, node.distance)) else 0.0
  Fitting {
    at: node.at.to_f32(),
    outward: node.outward.to_f32(),
    kind: part?.kind,
    strength: F32(part?.setting else 0) / 100,
    swing: F32(swing),
  }
}

// x runs along the beam, and y outward.
fn Fitting.color_at(self, at: Vec2, time: F32, viewport: Viewport) -> Rgba {
  kind = @kind else return empty_socket(at, viewport)
  (thickness, tip) = (0.1 + @strength * 0.36, at.y / reach)
  edge = match kind {
    :focus => at.x.abs() - thickness * (1 - tip * tip) - 0.04
    :spread => at.x.abs() - thickness * tip * tip - 0.06
    :twist => (at.x - sin(tip * 3.6) * 0.24).abs() - thickness * 0.45 - 0.03
    else => return @cavity(at, time, viewport)
  }

  glass(max(edge, at.y.abs() - reach), at, colors.of_part(kind), viewport)
}

fn empty_socket(at: Vec2, viewport: Viewport) -> Rgba {
  stud = (at.abs() - vec2(0, bore + 0.3)).length()
  paint(transparent, steel * 0.9, viewport.line(stud - 0.085, 0.04))
}

// A lens is clearest over the pipe, so that the beam shows through it.
fn glass(distance: F32, at: Vec2, color: shading.Rgb, viewport: Viewport) -> Rgba {
  clear = smoothstep(bore + 0.15, bore - 0.15, at.y.abs())
  body = color * (0.25 + exp(distance * 12) * 0.5)
  filled = paint(transparent, body, viewport.inside(distance) * (0.9 - clear * 0.55))
  rim = viewport.line(distance, 0.045) * (1.1 - clear * 0.55)
  light(filled, color * (rim + exp(-distance.abs() * 9) * 0.06))
}

// Two plates, with lightning between them whenever the push is forward.
fn Fitting.cavity(self, at: Vec2, time: F32, viewport: Viewport) -> Rgba {
  (brass, gap) = (colors.of_part(:push), 0.16 + @strength * 0.22)
  plate = box_distance(vec2(at.x.abs() - gap, at.y), vec2(0.07, reach - 0.1), 0.07)
  cap = box_distance(vec2(at.x, at.y.abs() - reach + 0.12), vec2(gap + 0.16, 0.17), 0.12)
  metal = glass(min(plate, cap), at, brass, viewport)

  crackle = noise(vec2(at.x * 7, at.y * 3 + time * 14)) * 0.22
  bolts = exp(-repeat_distance(at.y + crackle - 0.11, 0.36) * 36)
  between = viewport.inside(box_distance(at, vec2(gap, reach - 0.3), 0))
  light(metal, rgb(1, 0.85, 0.5) * (between * (bolts + 0.08) * max(@swing, 0) * 1.5))
}

// `value` is the strain on the bend, which is 1.0 when it has no more strength to give.
fn draw_bend(
  edit pass: RenderPass,
  track: Track,
  pacer: Pacer?,
  socket: Socket,
  viewport: Viewport,
) {
  speed = pacer?.speed else 1.0
  top_speed = track.kick_at(socket).top_speed
  (strain, is_too_sharp) = (speed / top_speed, top_speed < full_speed)
  ribs = List.filled_by(2 * bend_half_length + 1, k => {
    step = k - bend_half_length
    ribbon.rib_at(track.shape, socket * nodes_per_socket + step, F64(step), value: strain)
  })

  ribbon.draw(edit pass, ribs, reach + 0.1, strand => bend_color(strand, is_too_sharp, viewport))
}

// A block of coils on each side of the pipe. They brighten with the strain, and go red at the
// limit.
fn bend_color(strand: Strand, is_too_sharp: Bool, viewport: Viewport) -> Rgba {
  at = vec2(strand.along * 0.26, strand.across.abs() - bore - 0.36)
  block = box_distance(at, vec2(1.1, 0.23), 0.12)
  color = colors.of_part(:bend).mix(overload, smoothstep(0.88, 1, strand.value))
  coils = smoothstep(0.07, 0.02, repeat_distance(at.x, 0.2)) * viewport.inside(block + 0.08)
  body = color * (0.2 + exp(block * 14) * 0.5 + coils * (0.2 + min(strand.value, 1) * 0.9))

  rim = if is_too_sharp { viewport.line(block, 0.07) * 1.4 } else { 0 }
  field = viewport.inside(box_distance(vec2(at.x, strand.across), vec2(1.05, bore), 0))
  light(paint(transparent, body, viewport.inside(block)), color * (field * 0.022) + overload * rim)
}
