// Building a ring by hand: pressing, dragging, turning knobs and undoing. A change that the layout
// refuses fails with its reason, and leaves the ring as it was.
import extra/undo
import ./physics/design { Design }
import ./physics/knobs { Knobs }
import ./physics/layout { Kind, Layout, Part, Setting, Socket, socket_count, station }
import ./physics/shape { Node, Point, Shape, nodes_per_socket }

// How near a press has to be to a socket.
const reach_meters = 1.7

// A bend's coils are drawn over this many nodes on each side of its socket. They and the studs of
// an empty socket are about this far from the middle of the pipe.
const coil_half_length = 4
const stud_meters = 1.0

// A part that's being held. Each move starts again from the ring as it was `before`, so the parts
// that it's dragged past go back to their places.
data Grip { socket: Socket, part: Part, before: Design, pressed_at: Point }

// A slide becomes one step when it ends. Until then, `before_slide` is the design it started from.
pub type Bench {
  pub readonly design: Design,
  pub readonly tool: Kind = :focus,
  pub readonly selected: Socket? = none,
  pub readonly hovered: Socket? = none,
  grip: Grip? = none,
  history: undo.History<Design> = undo.History<Design>.new(max_steps: 200),
  before_slide: Design? = none,
}

pub fn Bench.new(take design: Design) -> Bench { Bench { design } }

pub fn Bench.selected_part(self) -> Part? { @design.layout.parts[try @selected] }

pub fn Bench.is_holding(self) -> Bool { @grip is not none }

// Choosing a tool lets go of the selection, so that the panel describes the tool.
pub fn Bench.choose(edit self, tool: Kind) { (@tool, @selected) = (tool, none) }

// Everything that a visitor can do to the ring.
pub type Move =
  | press(Point)
  | hover(Point)
  | drag(Point)
  | release
  | leave
  | choose(Kind)
  | place(Kind)
  | select_next(is_clockwise: Bool)
  | adjust(Setting)
  | turn(Knobs)
  | end_slide
  | remove
  | undo
  | redo

pub fn Bench.make(edit self, move: Move) {
  match move {
    :press(at) => @press(at)
    :hover(at) => @hover(at)
    :drag(at) => @drag(at)
    :release => @release()
    :leave => @leave()
    :choose(kind) => @choose(kind)
    :place(kind) => @place(kind)
    :select_next(is_clockwise) => @select_next(is_clockwise)
    :adjust(setting) => @adjust(setting)
    :turn(knobs) => @turn(knobs)
    :end_slide => @end_slide()
    :remove => @remove()
    :undo => @undo()
    :redo => @redo()
  }
}

// ## The pointer

// Takes hold of the part that's there, after placing one if the socket is empty.
pub fn Bench.press(edit self, at: Point) {
  @release()
  @selected = socket_near(@design.layout, at)
  socket = @selected else return
  if @design.layout.parts[socket] is none { @place(@tool) }
  @grip = @selected_part().map(part => Grip { socket, part, before: @design, pressed_at: at })
}

pub fn Bench.hover(edit self, at: Point) {
  if @grip is none { @hovered = socket_near(@design.layout, at) }
}

// A part stays at the last place where it fitted. Even the shortest drag can move it, since it's
// press.stet that tells a drag from a tap.
pub fn Bench.drag(edit self, at: Point) {
  grip = @grip else return @hover(at)
  (socket, part) = grip.carried_to(at)
  @design.layout = grip.before.layout.with_move(grip.socket, socket, part) catch _ { return }
  (@selected, @hovered) = (socket, none)
}

// Lets go of whatever is held, whether that's a part or a slider.
pub fn Bench.release(edit self) {
  @end_slide()
  grip = @grip.take() else return
  if grip.before != @design { @history.record(grip.before) }
}

pub fn Bench.leave(edit self) { @hovered = none }

// A bend takes the pipe with it, and anything else slides along the pipe.
fn Grip.carried_to(self, at: Point) -> (Socket, Part) {
  if @part.kind is not :bend { return (nearest_socket(Shape.of(@before.layout), at), @part) }
  (socket, setting) = shape.corner_near(shape.corner(@socket, @part.setting) + at - @pressed_at)
  (socket, Part { kind: :bend, setting })
}

fn nearest_socket(path: Shape, at: Point) -> Socket {
  var nearest: Socket = station
  for socket in 0..socket_count {
    if (path.socket(socket).at - at).length() < (path.socket(nearest).at - at).length() {
      nearest = socket
    }
  }

  nearest
}

// The socket that a press here would take. A bend can be taken anywhere along its coils.
fn socket_near(layout: Layout, at: Point) -> Socket? {
  path = Shape.of(layout)
  var handles = List<(Socket, Node)>()
  for socket in 0..socket_count {
    half_length = if layout.parts[socket]?.kind == :bend { coil_half_length } else { 0 }
    for step in -half_length..=half_length {
      handles.push((socket, path.nodes[socket * nodes_per_socket + step]))
    }
  }

  (socket, node) = handles.min_by(((_, node)) => gap_to(node, at)) else panic("a ring has sockets")
  if socket != station and (node.at - at).length() < reach_meters { socket } else { none }
}

// How far a place is from the line across the pipe at this node, which joins a socket's two studs.
fn gap_to(node: Node, at: Point) -> F64 {
  across = (at - node.at).dot(node.outward).clamp(-stud_meters, stud_meters)
  (node.at + node.outward * across - at).length()
}

// ## The selected socket

// Steps round the ring in either direction, passing over the station.
pub fn Bench.select_next(edit self, is_clockwise: Bool) {
  @release()
  step = if is_clockwise { 1 } else { -1 }
  next = ((@selected else station) + step).floor_mod(socket_count)
  @selected = if next == station { step.floor_mod(socket_count) } else { next }
}

pub fn Bench.place(edit self, kind: Kind) {
  @put(Part { kind, setting: usual_setting(@design.layout, kind) })
}

pub fn Bench.remove(edit self) { @put(none) }

fn Bench.put(edit self, part: Part?) {
  @release()
  socket = @selected else return
  @change_to(Design { ..@design, layout: @design.layout.with_part(socket, part) })
}

pub fn Bench.adjust(edit self, setting: Setting) {
  (some(socket), some(part)) = (@selected, @selected_part()) else return
  layout = @design.layout.with_part(socket, Part { ..part, setting })
  @slide_to(Design { ..@design, layout })
}

// A new part is like the others of its kind, since an even ring is the easiest to keep stable.
fn usual_setting(layout: Layout, kind: Kind) -> Setting {
  settings =
    layout.placed().filter(((_, part)) => part.kind == kind).map(((_, part)) => part.setting)
  if not settings.is_empty() { return settings.sorted()[settings.size / 2] }
  if kind is :spread | :twist { 20 } else { 50 }
}

// ## The whole ring

pub fn Bench.turn(edit self, knobs: Knobs) { @slide_to(Design { ..@design, knobs }) }

// Puts another design in place of this one, as one step.
pub fn Bench.switch_to(edit self, other: Design) {
  @deselect()
  @change_to(other)
}

// This comes before the whole design changes, since the selected part may not be in the next one.
fn Bench.deselect(edit self) {
  @release()
  @selected = none
}

// ## Undoing

fn Bench.change_to(edit self, changed: Design) {
  if changed == @design { return }
  @history.record(@design)
  @design = changed
}

fn Bench.slide_to(edit self, changed: Design) {
  if @before_slide is none {
    @release()
    @before_slide = @design
  }

  @design = changed
}

pub fn Bench.end_slide(edit self) {
  before = @before_slide.take() else return
  if before != @design { @history.record(before) }
}

fn Bench.has_unrecorded_slide(self) -> Bool { @before_slide is some(before) and before != @design }

pub fn Bench.can_undo(self) -> Bool { @history.can_undo() or @has_unrecorded_slide() }

pub fn Bench.can_redo(self) -> Bool { @history.can_redo() and not @has_unrecorded_slide() }

pub fn Bench.undo(edit self) {
  @deselect()
  @history.undo(edit @design)
}

pub fn Bench.redo(edit self) {
  @deselect()
  @history.redo(edit @design)
}
