// The page's state for what the visitor is building. Controls change it through wishes.stet.
import ./bench { Bench }
import ./challenges { Challenge }
import ./messages
import ./physics/design { Design }
import ./physics/knobs { Knobs }
import ./physics/layout { Kind, Refusal, Setting }
import ./physics/optics { Optics }
import ./physics/shape { Point }
import ./physics/track { Track }

pub var challenge = Challenge.three_arms
pub var work = Bench(challenges.design_of(:three_arms))

// Each challenge that the visitor has left, as they left it.
var set_aside = Map<Challenge, Bench>()

live design = @work.design
pub live dials = @design.knobs
pub live track = Track.of(@design)
pub live optics = Optics.of(@track)

pub fn let_go() {
  @work.release()
  @work.leave()
}

pub fn open(chosen: Challenge) {
  let_go()
  @set_aside[@challenge] = @work
  @challenge = chosen
  @work = @set_aside.get(chosen) else Bench(challenges.design_of(chosen))
  choose_first_tool()
}

pub fn start_over() {
  @work.switch_to(challenges.design_of(@challenge))
  choose_first_tool()
}

pub fn put_back(earlier: Design) { @work.switch_to(earlier) }

fn choose_first_tool() {
  @work.choose(if @challenge is :hairpins { :bend } else { :focus })
}

// Everything that a visitor can do to the ring.
pub type Move =
  | press(Point)
  | point(Point)
  | release
  | leave
  | choose(Kind)
  | place(Kind)
  | select_next(is_clockwise: Bool)
  | adjust(Setting)
  | turn(Knobs)
  | end_slide
  | remove
  | undo
  | redo

pub fn make(move: Move) {
  apply(edit @work, move) catch Refusal(refusal) { messages.show(refusal.reason, kind: :warning) }
}

fn apply(edit target: Bench, move: Move) {
  match move {
    :press(at) => target.press(at)
    :point(at) => target.move_pointer(at)
    :release => target.release()
    :leave => target.leave()
    :choose(kind) => target.choose(kind)
    :place(kind) => target.place(kind)
    :select_next(is_clockwise) => target.select_next(is_clockwise)
    :adjust(setting) => target.adjust(setting)
    :turn(knobs) => target.turn(knobs)
    :end_slide => target.end_slide()
    :remove => target.remove()
    :undo => target.undo()
    :redo => target.redo()
  }
}
