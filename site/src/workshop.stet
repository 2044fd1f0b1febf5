// The page's state for what the visitor is building. Controls change it through wishes.stet.
import ./bench { Bench, Move }
import ./challenges { Challenge }
import ./messages
import ./physics/design { Design }
import ./physics/layout { Refusal }
import ./physics/optics { Optics }
import ./physics/track { Track }

pub var challenge = Challenge.three_arms
pub var work = Bench(challenges.design_of(:three_arms))

// Each challenge that the visitor has left, as they left it.
var set_aside = Map<Challenge, Bench>()

live design = @work.design
pub live dials = @design.knobs
pub live track = Track.of(@design)
pub live optics = Optics.of(@track)

pub fn let_go() {
  @work.release()
  @work.leave()
}

pub fn open(chosen: Challenge) {
  let_go()
  @set_aside[@challenge] = @work
  @challenge = chosen
  @work = @set_aside.get(chosen) else Bench(challenges.design_of(chosen))
  choose_first_tool()
}

pub fn start_over() {
  @work.switch_to(challenges.design_of(@challenge))
  choose_first_tool()
}

pub fn put_back(earlier: Design) { @work.switch_to(earlier) }

fn choose_first_tool() {
  @work.choose(if @challenge is :hairpins { :bend } else { :focus })
}

pub fn make(move: Move) {
  @work.make(move) catch Refusal(refusal) { messages.show(refusal.reason, kind: :warning) }
}
