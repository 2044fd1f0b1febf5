// The page's state for what the visitor is building.
import widgets/toasts
import ./bench { Bench }
import ./challenges { Challenge }
import ./physics/knobs { Knobs }
import ./physics/layout { Kind, Refusal, Setting }
import ./physics/optics { Optics }
import ./physics/shape { Point }
import ./physics/track { Track }

pub var challenge = Challenge.three_arms
pub var dials = challenges.knobs_of(:three_arms)
pub var work = Bench(challenges.layout_of(:three_arms))

live ring = @work.ring
pub live track = Track(@ring, knobs: @dials)
pub live optics = Optics.of(@track)

pub fn open(chosen: Challenge) {
  @challenge = chosen
  @dials = challenges.knobs_of(chosen)
  @work = Bench(challenges.layout_of(chosen))
  if chosen is :hairpins { @work.choose(:bend) }
}

pub fn set_dials(turned: Knobs) { @dials = turned }

// Everything that a visitor can do to the ring.
pub type Move =
  | press(Point)
  | point(Point)
  | release
  | leave
  | choose(Kind)
  | place(Kind)
  | select_next(is_clockwise: Bool)
  | adjust(Setting)
  | remove
  | undo
  | redo

pub fn make(move: Move) {
  apply(edit @work, move) catch Refusal(refusal) { toasts.show(refusal.reason, kind: :warning) }
}

fn apply(edit target: Bench, move: Move) {
  match move {
    :press(at) => target.press(at)
    :point(at) => target.move_pointer(at)
    :release => target.release()
    :leave => target.leave()
    :choose(kind) => target.choose(kind)
    :place(kind) => target.place(kind)
    :select_next(is_clockwise) => target.select_next(is_clockwise)
    :adjust(setting) => target.adjust(setting)
    :remove => target.remove()
    :undo => target.undo()
    :redo => target.redo()
  }
}
