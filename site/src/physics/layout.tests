const bend = Part { kind: :bend }
const focus = Part { kind: :focus }

fn square() -> Layout {
  Layout.of([(4, bend), (13, bend), (22, bend), (31, bend), (8, focus)])
}

test "parts are listed in the order that the beam meets them" {
  expect square().placed().map(((socket, _)) => socket) == [4, 8, 13, 22, 31]
}

test "a part can be added and taken away again" {
  added = square().with_part(17, bend)
  expect added.parts[17] == bend
  expect added.with_part(17, none) == square()
}

test "a part that's moved onto another trades places with it" {
  moved = square().with_part(10, Part { kind: :push }).with_move(8, 10, focus)
  expect moved.parts[10] == focus and moved.parts[8] == Part { kind: :push }
}

test "nothing can stand on the station" {
  expect square().with_part(station, focus) fails Refusal.station
  expect square().with_move(8, station, focus) fails Refusal.station
}

test "bends can't touch, though other parts can touch them" {
  expect square().with_part(5, bend) fails Refusal.crowded
  expect square().with_part(6, bend).with_part(5, focus).placed().size == 7
}

test "a bend can move until a straight would be too long" {
  expect square().with_move(4, 5, bend).parts[5] == bend
  expect square().with_move(4, 6, bend) fails Refusal.open_ring
  expect square().with_part(4, none) fails Refusal.open_ring
  expect Layout.of([]) fails Refusal.open_ring
}
