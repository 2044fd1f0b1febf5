// Rings for the tests to share.
import ./layout { Kind, Layout, Part, Setting, Socket }

pub const bend = Part { kind: :bend }

// Four bends at the corners of a square, and these other parts.
pub fn square(others: [(Socket, Part)] = []) -> Layout {
  Layout.of([(4, bend), (13, bend), (22, bend), (31, bend)] + others)
}

// Nine bends, each followed by a focus of this strength, and these other parts.
pub fn regular(focus: Setting, others: [(Socket, Part)] = []) -> Layout {
  var placed = List<(Socket, Part)>()
  for socket in 1..36 by 4 {
    placed.push((socket, bend))
    placed.push((socket + 2, Part { kind: :focus, setting: focus }))
  }

  Layout.of(placed + others)
}

pub data Edit { socket: Socket, kind: Kind?, setting: Setting }

// What a visitor would have after trying each of these edits, some of which may be refused.
pub fn edited(take layout: Layout, edits: [Edit]) -> Layout {
  var result = layout
  for change in edits {
    part = change.kind.map(kind => Part { kind, setting: change.setting })
    result = result.with_part(change.socket, part) catch _ { continue }
  }

  result
}
