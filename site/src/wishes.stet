// What a visitor can ask of the ring and the machine. Every control and key asks through `make`,
// which is the one place where the open logbook refuses a wish. So a new control needs a case of
// Wish, and a row in `works_in_logbook`.
import ./archive
import ./bench { Move }
import ./challenges { Challenge }
import ./exhibit { Pace }
import ./operator { Order }
import ./workshop

pub type Wish =
  | build(Move)
  | run(Order)
  | set_pace(Pace)
  | toggle_pause
  | toggle_logbook
  | use_shown_ring
  | start(Challenge)
  | start_over

// Looking changes nothing, so the only wishes that work are those that close the logbook.
table works_in_logbook(wish: Wish) -> Bool {
  :build(_)       => false
  :run(_)         => false
  :set_pace(_)    => false
  :toggle_pause   => false
  :toggle_logbook => true
  :use_shown_ring => true
  :start(_)       => true
  :start_over     => true
}

pub fn make(wish: Wish) {
  if archive.is_open and not works_in_logbook(wish) { return }
  match wish {
    :build(move) => workshop.make(move)
    :run(order) => operator.give(order)
    :set_pace(pace) => operator.set_pace(pace)
    :toggle_pause => operator.toggle_pause()
    :toggle_logbook => toggle_logbook()
    :use_shown_ring => use_shown_ring()
    :start(challenge) => {
      workshop.open(challenge)
      run_afresh()
    }
    :start_over => {
      workshop.start_over()
      run_afresh()
    }
  }
}

fn toggle_logbook() {
  if archive.is_open {
    archive.close()
  } else {
    // The open logbook would refuse the release of whatever is being held.
    workshop.let_go()
    archive.open()
  }
}

fn use_shown_ring() {
  shown = archive.shown else return
  workshop.put_back(shown.entry.design)
  archive.close()
}

fn run_afresh() {
  archive.close()
  operator.replace_exhibit()
}
