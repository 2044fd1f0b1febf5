import ./layout { Part }
import ./samples { Edit }

test "each corner of a square turns the beam through a right angle" {
  expect Shape.of(samples.square()).bend_angle(each(4, 13, 22, 31)).is_near(tau / 4.0, 1e-9)
}

test "the beam leaves the station at the top, heading right, with the outer wall above it" {
  shape = Shape.of(samples.regular(50))
  expect shape.place(0, 0.0).y < -9.0
  expect shape.place(4000, 0.0).x > shape.place(0, 0.0).x
  expect shape.place(0, 0.5).y < shape.place(0, 0.0).y - 0.45
}

test "a bend that's pulled inside its neighbors turns the other way" {
  far = Part { kind: :bend, setting: 100 }
  layout = samples.square([(6, far), (8, Part { kind: :bend, setting: 0 }), (10, far)])
  expect Shape.of(layout).bend_angle(8) < -1.0
}

test "a corner is found again from where it is" (socket: Socket, reach: Setting) {
  expect corner_near(corner(socket, reach)) == (socket, reach)
}

test "any ring turns once round, and only inside its bends" (edits: List<Edit>) {
  layout = samples.edited(samples.square(), edits)
  shape = Shape.of(layout)
  bends = layout.placed().filter(((_, part)) => part.kind is :bend)
  expect bends.sum(((socket, _)) => shape.bend_angle(socket)).is_near(tau, 1e-6)
}

fn expect_smooth_walls(layout: Layout) {
  nodes = Shape.of(layout).nodes
  for k, from in nodes {
    to = nodes[wrap(k + 1)]
    expect from.length > from.turn.abs() * pipe.half_width_meters
    for side in [-pipe.half_width_meters, pipe.half_width_meters] {
      wall = (to.at + to.outward * side) - (from.at + from.outward * side)
      expect wall.dot(to.at - from.at) > 0.0
    }
  }
}

test "neither wall of any ring doubles back on itself" (edits: List<Edit>) {
  expect_smooth_walls(samples.edited(samples.square(), edits))
}

test "the walls don't double back at the sharpest corners that can be built" {
  (before, after, reach) = (each(2, 3, 5, 10), each(2, 3, 5, 10), each(0, 100))
  (near, tip) = (Part { kind: :bend, setting: 100 - reach }, Part { kind: :bend, setting: reach })
  others: List<(Socket, Part)> = [(1, near), (6, near), (30, near), (35, near)]
  sides: List<(Socket, Part)> = [(18 - before, near), (18, tip), (18 + after, near)]
  expect_smooth_walls(Layout.of(others + sides))
}
