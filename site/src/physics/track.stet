// The ring as a particle feels it: a kick at each node, and a straight flight from there to the
// next. The particles and the stability lamp both read this, so they go by the same magnets.
//
// Speeds are multiples of the speed at injection. The magnets grow stronger as the beam speeds up.
// A bend has parallel faces, so it turns the beam without focusing it.
import shading
import ./design { Design }
import ./knobs { Knobs }
import ./layout { Layout, Part, Socket, socket_count }
import ./pipe { segment_count }
import ./shape { Shape, bend_half_length, nodes_per_socket }

// The beam is delivered when it's this fast.
pub const full_speed = 2.5

// At its strongest, a bend turns a beam at injection speed through this many radians, and a beam
// that's twice as fast through half as many.
const strongest_bend = 2.4

// What each kind of part does at a setting of 100, and what a magnet's flaws do with that knob
// at 100.
const strongest_lens = 0.6
const strongest_twist = 0.8
const strongest_push = 0.06
const worst_nudge = 0.012
const worst_stray_twist = 0.1

// A particle that's x meters out has its slope changed by `nudge - focus * x - twist * x * x`.
// A bend that's part of this node can't keep up with a beam that's faster than `top_speed`.
pub data Kick {
  focus: F64 = 0.0,
  twist: F64 = 0.0,
  nudge: F64 = 0.0,
  push: F64 = 0.0,
  top_speed: F64 = F64.infinity(),
}

pub type Track {
  pub readonly layout: Layout,
  pub readonly knobs: Knobs,
  pub readonly shape: Shape,
  pub readonly kicks: List<Kick>,
} where kicks.size == segment_count
  // The pipe is this layout's, and each of its lenses acts once, at its own socket.
  claim identical(@shape, Shape.of(@layout))
  claim every node in 0..segment_count {
    identical(@kicks[node].focus, lens_at(@layout, @knobs, node))
  }

// How hard the layout squeezes the beam at a node. Only a focus or a spread does so at all.
pub spec fn lens_at(layout: Layout, knobs: Knobs, node: Int) -> F64 {
  require 0 <= node < segment_count

  if node % nodes_per_socket != 0 { return 0.0 }
  part = layout.parts[node / nodes_per_socket] else return 0.0
  strength = F64(part.setting) / 100.0 * strongest_lens * F64(knobs.focus) / 1000.0
  match part.kind {
    :focus => strength
    :spread => -strength
    else => 0.0
  }
}

pub fn Track.new(layout: Layout, knobs: Knobs = Knobs {}) -> Track {
  claim result.layout == layout and result.knobs == knobs

  path = Shape.of(layout)
  var kicks = List.filled(segment_count, Kick {})
  for socket in 0..socket_count {
    invariant every node in 0..segment_count {
      identical(
        kicks[node].focus,
        if node < socket * nodes_per_socket { lens_at(layout, knobs, node) } else { 0.0 },
      )
    }

    part = layout.parts[socket] else continue
    middle = socket * nodes_per_socket
    kicks[middle] = kick_of(part, knobs)
    if part.kind is not :push { kicks[middle].add_flaws(socket, knobs) }
    if part.kind is not :bend { continue }

    top_speed = strongest_bend / path.bend_angle(socket).abs()
    for node in middle - bend_half_length..=middle + bend_half_length {
      kicks[node].top_speed = top_speed
    }
  }

  Track { layout, knobs, shape: path, kicks }
}

pub fn Track.of(design: Design) -> Track {
  claim result.layout == design.layout and result.knobs == design.knobs

  Track(design.layout, knobs: design.knobs)
}

pub fn Track.design(self) -> Design { Design { layout: @layout, knobs: @knobs } }

fn kick_of(part: Part, knobs: Knobs) -> Kick {
  strength = F64(part.setting) / 100.0
  lens = strength * strongest_lens * F64(knobs.focus) / 1000.0
  match part.kind {
    :bend => Kick {}
    :focus => Kick { focus: lens }
    :spread => Kick { focus: -lens }
    :twist => Kick { twist: strength * strongest_twist }
    :push => Kick { push: strength * strongest_push }
  }
}

// A socket's flaws are always the same, which is why they can add up lap after lap.
fn Kick.add_flaws(edit self, socket: Socket, knobs: Knobs) {
  size = F64(knobs.flaws) / 100.0
  @nudge += size * worst_nudge * (F64(shading.random(socket)) * 2.0 - 1.0)
  @twist += size * worst_stray_twist * (F64(shading.random(socket + 100)) * 2.0 - 1.0)
}

pub fn Track.kick_at(self, socket: Socket) -> Kick { @kicks[socket * nodes_per_socket] }

// The fastest beam that every bend can hold.
pub fn Track.top_speed(self) -> F64 {
  @kicks.map(kick => kick.top_speed).min() else panic("a track has nodes")
}

// The most that the pushes could add to a particle's speed in one lap.
pub fn Track.total_push(self) -> F64 { @kicks.sum(kick => kick.push) }
