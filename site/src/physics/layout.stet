// What a visitor has built: which part is in each of the sockets around the ring.

// The sockets are on evenly spaced spokes, clockwise from the station at the top.
pub const socket_count = 36
pub type Socket = Int where 0 <= it < socket_count
pub const station: Socket = 0

// The pipe runs straight from one bend to the next. If they were farther apart than this, it would
// cut across the portrait in the middle of the ring.
pub const longest_straight = 10

pub table Kind | label: Str | dial: Str  | purpose: Str {
  bend         | "Bend"     | "Reach"    | "Turns the bunch. A gentler corner holds a faster beam."
  focus        | "Focus"    | "Strength" | "Squeezes the bunch toward the middle of the pipe."
  spread       | "Spread"   | "Strength" | "Nudges particles away from the middle, undoing a focus."
  twist        | "Twist"    | "Strength" | "Leaves the core alone, and curls the edge of the bunch into arms."
  push         | "Push"     | "Strength" | "A timed electric push that gathers stragglers and raises the speed."
}

// A bend's setting is how far out along its spoke it stands. Any other part's is its strength.
pub type Setting = Int where 0 <= it <= 100
pub data Part { kind: Kind, setting: Setting = 50 }

pub table Refusal | reason: Str {
  station         | "The station needs that place."
  crowded         | "Two bends need a socket between them."
  open_ring       | "The ring wouldn't close without a bend near there."
}

// No change to a Layout can leave a ring that can't be built.
pub type Layout { pub readonly parts: List<Part?> }
  claim can_be_built(@parts)

// The rule, stated apart from the code that checks it. The station is clear, and going clockwise
// from any socket, a bend is never followed by another, and there's one within ten sockets.
spec fn can_be_built(parts: [Part?]) -> Bool {
  parts.size == socket_count and parts[station] is none and every socket in 0..socket_count {
    not (is_bend(parts[socket]) and is_bend(parts[(socket + 1) % socket_count]))
      and any ahead in 0..10 { is_bend(parts[(socket + ahead) % socket_count]) }
  }
}

spec fn is_bend(part: Part?) -> Bool { part?.kind == :bend }

fn has_bend(parts: [Part?], socket: Int) -> Bool {
  parts.get(socket.floor_mod(socket_count)) is some(some(Part { kind: :bend, .. }))
}

fn has_room_for_bends(parts: [Part?]) -> Bool {
  every socket in 0..socket_count {
    not (has_bend(parts, socket) and has_bend(parts, socket + 1))
  }
}

fn is_closed(parts: [Part?]) -> Bool {
  every socket in 0..socket_count {
    any gap in 0..longest_straight { has_bend(parts, socket + gap) }
  }
}

fn refusal_of(parts: [Part?]) -> Refusal? {
  if parts[station] is not none { return :station }
  if not has_room_for_bends(parts) { return :crowded }
  if not is_closed(parts) { return :open_ring }
  none
}

fn checked(take parts: List<Part?>) -> Layout {
  require parts.size == socket_count
  claim succeeds == can_be_built(old parts)
  claim if succeeds { result.parts == old parts }

  proof if can_be_built(parts) { passes_the_checks(parts) }
  if refusal_of(parts) is some(refusal) { fail refusal }
  Layout { parts }
}

pub fn Layout.of(placed: [(Socket, Part)]) -> Layout {
  var parts = List<Part?>.filled(socket_count, none)
  for (socket, part) in placed { parts[socket] = part }
  checked(parts)
}

// The same ring with another part in one socket, or with that socket empty.
pub fn Layout.with_part(self, socket: Socket, part: Part?) -> Layout {
  claim succeeds == can_be_built(@parts.with_item_at(socket, part))
  claim if succeeds { result.parts[socket] == part }
  claim if succeeds {
    every other: Socket { other == socket or result.parts[other] == @parts[other] }
  }

  var parts = copy @parts
  parts[socket] = part
  checked(parts)
}

// The same ring with `part` moved to another socket. Whatever was there takes its old place.
pub fn Layout.with_move(self, from: Socket, to: Socket, part: Part) -> Layout {
  claim succeeds == can_be_built(@parts.with_item_at(from, @parts[to]).with_item_at(to, part))
  claim if succeeds { result.parts[to] == part }
  claim if succeeds { from == to or result.parts[from] == @parts[to] }
  claim if succeeds {
    every other: Socket {
      other == from or other == to or result.parts[other] == @parts[other]
    }
  }

  var parts = copy @parts
  parts[from] = @parts[to]
  parts[to] = part
  checked(parts)
}

// The parts in the order that the beam meets them.
pub fn Layout.placed(self) -> List<(Socket, Part)> {
  var placed = List<(Socket, Part)>()
  for socket in 0..socket_count {
    if @parts[socket] is some(part) { placed.push((socket, part)) }
  }

  placed
}

// ## Lemmas

proof fn passes_the_checks(parts: [Part?]) {
  require can_be_built(parts)
  claim has_room_for_bends(parts)
  claim is_closed(parts)
}
