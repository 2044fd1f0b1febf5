// The rings that a visitor can start from.
import ./physics/layout { Kind, Layout, Part, Setting, Socket }

fn parts(kind: Kind, sockets: [Socket], setting: Setting) -> List<(Socket, Part)> {
  sockets.map(socket => (socket, Part { kind, setting }))
}

pub fn grand_tour() -> Layout {
  placed = parts(:bend, [2, 10, 14, 22, 26, 34], 60)
    + parts(:bend, [6, 18, 30], 95)
    + parts(:focus, [4, 8, 12, 16, 20, 24, 28, 32, 35], 45)
    + parts(:push, [9, 27], 50)
    + parts(:twist, [13], 20)
    + parts(:spread, [23], 5)
  Layout.of(placed) catch _ { panic("this ring can be built") }
}
