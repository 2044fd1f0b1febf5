// The rings that a visitor can start from. Each puzzle has one thing wrong with it, and the rest
// are toys.
import ./physics/design { Design }
import ./physics/knobs { Knobs }
import ./physics/layout { Kind, Layout, Part, Setting, Socket }

// A puzzle is solved by a run that delivers this percentage of a bunch.
pub const goal = 90

pub table Challenge | title: Str       | is_puzzle: Bool {
  three_arms        | "Three arms"     | true
  adrift            | "Adrift"         | true
  hairpins          | "Hairpins"       | true
  stragglers        | "Stragglers"     | true
  out_of_order      | "Out of order"   | true
  rush_hour         | "Rush hour"      | true
  pinwheel          | "Pinwheel"       | false
  roller_coaster    | "Roller coaster" | false
  bare_floor        | "Bare floor"     | false
}

pub table story(challenge: Challenge) -> Str {
  :three_arms     => "A small error adds up, lap after lap. Watch the portrait grow arms, and then turn the Focus knob to save the bunch."
  :adrift         => "These bends turn the bunch, but nothing holds it together. Tap empty sockets to add lenses, evenly all the way round."
  :hairpins       => "Five sharp corners are fine until the beam speeds up. Add a bend to each straight, so that they share the turning."
  :stragglers     => "The push is in such a hurry that the bunch falls off the back of its wave. Ease off the Timing knob."
  :out_of_order   => "These are the right magnets, but two have been swapped. Drag one onto the other, and watch the lamp."
  :rush_hour      => "This bunch is so crowded that it pushes back against the lenses. The lamp can't see that, so you'll have to allow for it."
  :pinwheel       => "The speed is held, and a strong twist spins out four arms. Nudge the bunch, or ease the Focus knob, to find other shapes."
  :roller_coaster => "Drag the bends in and out while the beam is running. How wild a ride will it survive?"
  :bare_floor     => "Four bends and nothing else. Build a ring of your own."
}

pub fn design_of(challenge: Challenge) -> Design {
  Design { layout: layout_of(challenge), knobs: knobs_of(challenge) }
}

table knobs_of(challenge: Challenge) -> Knobs {
  :three_arms   => Knobs { focus: 1090, crowding: 12 }
  :hairpins     => Knobs { focus: 950 }
  :stragglers   => Knobs { timing: 100 }
  :out_of_order => Knobs { crowding: 15, flaws: 15 }
  :rush_hour    => Knobs { focus: 940, crowding: 100, flaws: 50 }
  :pinwheel     => Knobs { focus: 1020, timing: 0, crowding: 0, flaws: 5 }
  else          => Knobs {}
}

pub fn layout_of(challenge: Challenge) -> Layout {
  Layout.of(parts_of(challenge)) catch _ { panic("every challenge can be built") }
}

type Parts = List<(Socket, Part)>

fn parts_of(challenge: Challenge) -> Parts {
  match challenge {
    :three_arms => shield() + some_of(:twist, 32, [13])
    :adrift => some_of(:bend, 70, [2, 7, 11, 16, 20, 25, 29, 34]) + some_of(:push, 50, [5, 23])
    :hairpins => hairpins()
    :stragglers | :rush_hour => shield()
    :out_of_order => out_of_order()
    :pinwheel => pinwheel()
    :roller_coaster => roller_coaster()
    :bare_floor => some_of(:bend, 90, [4, 13, 22, 31])
  }
}

fn some_of(kind: Kind, setting: Setting, sockets: [Socket]) -> Parts {
  sockets.map(socket => (socket, Part { kind, setting }))
}

// The station is where the ninth lens would go, so there's a weak one on each side of it.
fn lenses_and_pushes() -> Parts {
  some_of(:focus, 44, [4, 8, 12, 16, 20, 24, 28, 32])
    + some_of(:focus, 20, [1, 35])
    + some_of(:push, 50, [9, 27])
}

fn shield() -> Parts {
  some_of(:bend, 80, [2, 10, 14, 22, 26, 34])
    + some_of(:bend, 97, [6, 18, 30])
    + lenses_and_pushes()
}

fn pinwheel() -> Parts {
  some_of(:bend, 90, [2, 6, 10, 14, 18, 22, 26, 30, 34])
    + some_of(:twist, 65, [13])
    + lenses_and_pushes()
}

fn hairpins() -> Parts {
  some_of(:bend, 90, [4, 11, 18, 25, 32])
    + some_of(:focus, 50, [3, 8, 13, 17, 21, 26, 30, 35])
    + some_of(:push, 50, [9, 27])
}

fn out_of_order() -> Parts {
  some_of(:bend, 30, [2, 5, 8, 11, 14, 17, 20, 23, 26, 29, 32, 35])
    + some_of(:focus, 44, [3, 9, 12, 21, 27, 33])
    + some_of(:spread, 12, [1, 6, 15, 18, 24, 30])
    + some_of(:push, 50, [10, 28])
}

fn roller_coaster() -> Parts {
  some_of(:bend, 100, [2, 5, 11, 14, 16, 20, 22, 25, 31, 34])
    + some_of(:bend, 30, [8, 28])
    + some_of(:bend, 70, [18])
    + some_of(:focus, 39, [1, 4, 7, 9, 12, 15, 19, 21, 24, 27, 30, 33])
    + some_of(:push, 50, [10, 26])
}
