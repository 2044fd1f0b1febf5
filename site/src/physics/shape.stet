// The path of the pipe across the floor, which the bends decide. Distances are in meters from the
// middle of the ring, with y running down, and the beam goes clockwise.
import math { tau }
import vectors { vec2 }
import ./layout { Layout, Setting, Socket, socket_count }
import ./pipe { Along, segment_count }

pub type Point = vectors.Vec2<F64>

pub const nodes_per_socket = segment_count / socket_count

// A bend turns the pipe gradually, over this many segments on each side of its socket.
pub const bend_half_length = 5
const bend_length = 2 * bend_half_length

// The turn starts this far before the corner. That just leaves room between the closest bends.
const rounding_meters = 1.35

const nearest_reach = 8.2
const farthest_reach = 11.6

// A node is where one segment ends and the next starts. `turn` is the angle between the two, which
// is negative where the pipe turns away from the middle. `length` is that of the one that starts
// here, and `distance` is how far round it is from the station.
pub data Node { at: Point, outward: Point, turn: F64, length: F64, distance: F64 }

pub type Shape { pub readonly nodes: List<Node>, pub readonly length: F64 }
  where nodes.size == segment_count

pub fn Shape.of(layout: Layout) -> Shape {
  points = outline(layout)
  var nodes = List<Node>(), distance = 0.0
  for k, at in points {
    (arriving, leaving) = (at - points[wrap(k - 1)], points[wrap(k + 1)] - at)
    heading = (arriving.normalize_or_zero() + leaving.normalize_or_zero()).normalize_or_zero()
    turn = arriving.cross(leaving).atan2(arriving.dot(leaving))
    outward = heading.perpendicular() * -1.0
    nodes.push(Node { at, outward, turn, length: leaving.length(), distance })
    distance += leaving.length()
  }

  Shape { nodes, length: distance }
}

// The number of a node, counting on past the station in either direction.
pub fn wrap(node: Int) -> Int { node.floor_mod(segment_count) }

// A polygon with a rounded corner at each bend.
fn outline(layout: Layout) -> List<Point> {
  bends = layout.placed().filter(((_, part)) => part.kind is :bend)
  tips = bends.map(((socket, part)) => corner(socket, part.setting))
  var points = List.filled(segment_count, vec2(0.0, 0.0))
  for k, (socket, _) in bends {
    next = (k + 1) % bends.size
    (before, tip, after) = (tips[(k + bends.size - 1) % bends.size], tips[k], tips[next])
    (entry, exit) = (short_of(tip, before), short_of(tip, after))
    first = socket * nodes_per_socket - bend_half_length
    for step in 0..bend_length {
      points[first + step] = on_arc(entry, tip, exit, F64(step) / F64(bend_length))
    }

    straight = wrap((bends[next].0 - socket) * nodes_per_socket) - bend_length
    for step in 0..straight {
      progress = F64(step) / F64(straight)
      points[wrap(first + bend_length + step)] = exit.mix(short_of(after, tip), progress)
    }
  }

  points
}

// Where the bend at `tip` ends, on the side that faces its neighbor.
fn short_of(tip: Point, neighbor: Point) -> Point {
  tip + (neighbor - tip).normalize_or_zero() * rounding_meters
}

// This is a Bézier curve, whose tip has the weight that makes it an arc of a circle.
fn on_arc(from: Point, tip: Point, to: Point, t: F64) -> Point {
  tip_weight = (to - from).length() / (2.0 * rounding_meters)
  (a, b, c) = ((1.0 - t) * (1.0 - t), 2.0 * t * (1.0 - t) * tip_weight, t * t)
  (from * a + tip * b + to * c) / (a + b + c)
}

// Where the two straights on either side of a bend would meet.
pub fn corner(socket: Socket, reach: Setting) -> Point {
  angle = F64(socket) / F64(socket_count) * tau
  vec2(angle.sin(), -angle.cos())
    * (nearest_reach + (farthest_reach - nearest_reach) * F64(reach) / 100.0)
}

// The socket and the reach that would put a bend's corner nearest to this point.
pub fn corner_near(at: Point) -> (Socket, Setting) {
  spoke = (at.x.atan2(-at.y) / tau * F64(socket_count)).round().to_int_clamped()
  reach = (at.length() - nearest_reach) / (farthest_reach - nearest_reach) * 100.0
  (spoke.floor_mod(socket_count), reach.round().to_int_clamped(0, 100))
}

pub fn Shape.socket(self, socket: Socket) -> Node { @nodes[socket * nodes_per_socket] }

// The whole angle that a bend in this socket turns the beam through.
pub fn Shape.bend_angle(self, socket: Socket) -> F64 {
  var angle = 0.0
  for step in -bend_half_length..=bend_half_length {
    angle += @nodes[wrap(socket * nodes_per_socket + step)].turn
  }

  angle
}

pub fn Shape.distance_to(self, along: Along) -> F64 {
  node = @nodes[pipe.segment_of(along)]
  node.distance + node.length * pipe.progress_of(along)
}

// Where a place in the pipe is on the floor.
pub fn Shape.place(self, along: Along, meters_out: F64) -> Point {
  segment = pipe.segment_of(along)
  (from, to) = (@nodes[segment], @nodes[wrap(segment + 1)])
  (from.at + from.outward * meters_out).mix(
    to.at + to.outward * meters_out,
    pipe.progress_of(along),
  )
}
