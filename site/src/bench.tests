import vectors { vec2 }
import ./physics/knobs { Percent }
import ./physics/layout { Refusal }
import ./physics/samples { Edit }
import ./press { Position, Press }

const lens = Part { kind: :focus, setting: 30 }
const push = Part { kind: :push }

fn started() -> Bench {
  Bench(Design { layout: samples.square([(8, lens), (10, push)]) })
}

fn Bench.at(self, socket: Socket) -> Point { Shape.of(@design.layout).socket(socket).at }

fn Bench.tap(edit self, socket: Socket) {
  @press(@at(socket))
  @release()
}

test "a tap puts a part in an empty socket, as strong as the others of its kind" {
  var bench = started()
  bench.tap(17)
  expect bench.design.layout == started().design.layout.with_part(17, lens) and bench.selected == 17
}

test "a tap on a part only selects it, even with a shaky hand, and a tap on the floor lets go" {
  var bench = started()
  bench.press(bench.at(4))
  var press = Press(1, Position { pixel: vec2(0.0, 0.0), place: bench.at(4) }, false)
  shaken = Position { pixel: vec2(0.0, 0.0), place: bench.at(4) + vec2(0.2, 0.1) }
  for move in press.move_to(shaken) { bench.make(move) }
  bench.release()
  expect bench.selected == 4
    and bench.design.layout == started().design.layout
    and not bench.can_undo()
  bench.press(vec2(0.0, 0.0))
  expect bench.selected is none and bench.design.layout == started().design.layout
}

test "a press on the end of a bend's coils takes the bend, and adds nothing beside it" {
  var bench = started()
  end = Shape.of(bench.design.layout).nodes[4 * nodes_per_socket + 4]
  bench.press(end.at + end.outward * 1.08)
  expect bench.selected == 4 and bench.design.layout == started().design.layout
}

// A bend's coils and a socket's studs stand about a meter to each side of the middle of the pipe.
fn expect_presses_to_find(layout: Layout, socket: Socket) {
  (path, half_length) = (Shape.of(layout), if layout.parts[socket]?.kind == :bend { 4 } else { 0 })
  for step in -half_length..=half_length {
    node = path.nodes[socket * nodes_per_socket + step]
    for out in [-1.0, 0.0, 1.0] {
      expect socket_near(layout, node.at + node.outward * out) == socket
    }
  }
}

test "in any ring, a press on any socket or along any bend finds it" (
  edits: List<Edit>,
  socket: Socket,
) {
  if socket != station {
    expect_presses_to_find(samples.edited(samples.square(), edits), socket)
  }
}

test "a press finds the sharpest bend that can be built, and the sockets beside it" {
  (near, tip) = (Part { kind: :bend, setting: 0 }, Part { kind: :bend, setting: 100 })
  layout = Layout.of([(1, near), (8, near), (18, tip), (28, near), (35, near)])
  expect_presses_to_find(layout, each(17, 18, 19))
}

test "a press on the station, or well clear of the pipe, takes no socket" {
  (layout, path) = (started().design.layout, Shape.of(started().design.layout))
  expect socket_near(layout, path.socket(station).at) is none
  (socket, out) = each((4, 1.8), (8, 1.8), (8, -1.8))
  node = path.socket(socket)
  expect socket_near(layout, node.at + node.outward * out) is none
}

test "a dragged part trades with the one that it ends on, and not with those that it passed" {
  var bench = started()
  bench.press(bench.at(8))
  bench.drag(bench.at(10))
  expect bench.design.layout.parts[8] == push and bench.design.layout.parts[10] == lens
  bench.drag(bench.at(11))
  bench.release()
  expect bench.design.layout == samples.square([(10, push), (11, lens)]) and bench.selected == 11
  bench.undo()
  expect bench.design.layout == started().design.layout and not bench.can_undo()
}

test "a bend follows the pointer outward, and stops short of where the ring wouldn't close" {
  var bench = started()
  start = bench.at(4)
  bench.press(start)
  bench.drag(start + shape.corner(4, 80) - shape.corner(4, 50))
  expect bench.design.layout.parts[4] == Part { kind: :bend, setting: 80 }
  bench.drag(start + shape.corner(7, 10) - shape.corner(4, 50))
  expect bench.design.layout.parts[4] == Part { kind: :bend, setting: 80 }
}

test "a refused change says why, and changes nothing" {
  var bench = started()
  bench.choose(:bend)
  expect bench.press(bench.at(5)) fails Refusal.crowded
  bench.tap(4)
  expect bench.remove() fails Refusal.open_ring
  expect bench.design.layout == started().design.layout and not bench.can_undo()
}

test "a whole slide of a setting is undone at once, and can be redone" {
  var bench = started()
  bench.tap(8)
  for setting in 31..=40 { bench.adjust(setting) }
  bench.undo()
  expect bench.design.layout == started().design.layout
  bench.redo()
  expect bench.design.layout.parts[8] == Part { kind: :focus, setting: 40 }
}

test "each knob's slide is a step of its own, and undoing a part leaves the earlier knobs alone" {
  var bench = started()
  for focus in 1001..=1010 { bench.turn(Knobs { focus }) }
  bench.end_slide()
  for timing in 46..=50 { bench.turn(Knobs { focus: 1010, timing }) }
  bench.tap(17)
  bench.undo()
  expect bench.design.layout == started().design.layout
    and bench.design.knobs == Knobs { focus: 1010, timing: 50 }
  bench.undo()
  expect bench.design.knobs == Knobs { focus: 1010 }
  bench.undo()
  expect bench.design.knobs == Knobs {} and not bench.can_undo()
  bench.redo()
  expect bench.design.knobs == Knobs { focus: 1010 }
}

// There are only a few stops, so that a slide often ends where it began.
type Stop = Int where 0 <= it <= 2
data Slide { slider: Slider, stops: List<Stop> }
type Slider = setting | focus | timing | crowding | flaws

fn Bench.slide(edit self, slide: Slide) {
  for stop in slide.stops {
    match slide.slider {
      :setting => @adjust(stop * 30)
      :focus => @turn(Knobs { ..@design.knobs, focus: 1000 + stop })
      :timing => @turn(Knobs { ..@design.knobs, timing: 45 + stop })
      :crowding => @turn(Knobs { ..@design.knobs, crowding: stop * 30 })
      :flaws => @turn(Knobs { ..@design.knobs, flaws: stop * 30 })
    }
  }

  @end_slide()
}

test "Undo and Redo stop wherever a slider was let go, and nowhere else" (slides: List<Slide>) {
  var bench = started(), earlier = List<Design>()
  bench.tap(8)
  for slide in slides[..min(slides.size, 200)] {
    before = bench.design
    bench.slide(slide)
    if bench.design != before { earlier.push(before) }
  }

  for design in reverse earlier {
    bench.undo()
    expect bench.design == design
  }

  expect not bench.can_undo()
  for design in earlier {
    expect bench.design == design and bench.can_redo()
    bench.redo()
  }

  expect not bench.can_redo()
}

test "the selection steps over the station both ways" {
  var bench = started()
  bench.select_next(true)
  expect bench.selected == 1
  bench.select_next(false)
  expect bench.selected == 35
  bench.select_next(true)
  expect bench.selected == 1
}

type Act =
  | press(Socket, Kind)
  | move(i8, i8)
  | release
  | remove
  | adjust(Setting)
  | turn(Percent)
  | end_slide
  | switch
  | next
  | undo

test "whatever a visitor does can be undone" (acts: List<Act>) {
  var bench = started()

  // Only the last 200 changes are kept.
  for spell in acts.chunks(200) {
    for act in spell {
      bench.try_to(act) catch _ { continue }
    }

    bench.release()
    while bench.can_undo() { bench.undo() }
    expect bench.design == started().design
  }
}

test "the last 200 changes can be undone" {
  var bench = started()
  bench.tap(17)
  for _ in 0..100 {
    bench.remove()
    bench.place(:twist)
  }

  for _ in 0..200 { bench.undo() }
  expect bench.design.layout == started().design.layout.with_part(17, lens) and not bench.can_undo()
}

fn Bench.try_to(edit self, act: Act) {
  match act {
    :press(socket, kind) => {
      @choose(kind)
      @press(@at(socket))
    }
    :move(x, y) => @drag(vec2(F64(x), F64(y)) / 10.0)
    :release => @release()
    :remove => @remove()
    :adjust(setting) => @adjust(setting)
    :turn(timing) => @turn(Knobs { timing })
    :end_slide => @end_slide()
    :switch => @switch_to(Design { layout: samples.square(), knobs: Knobs { focus: 900 } })
    :next => @select_next(true)
    :undo => @undo()
  }
}
