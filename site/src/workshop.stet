// The page's state for what the visitor is building.
import ./challenges { Challenge }
import ./physics/knobs { Knobs }
import ./physics/optics { Optics }
import ./physics/track { Track }

pub var challenge = Challenge.three_arms
pub var dials = challenges.knobs_of(:three_arms)
var ring = challenges.layout_of(:three_arms)

pub live track = Track(@ring, knobs: @dials)
pub live optics = Optics.of(@track)

pub fn open(chosen: Challenge) {
  @challenge = chosen
  @dials = challenges.knobs_of(chosen)
  @ring = challenges.layout_of(chosen)
}

pub fn set_dials(turned: Knobs) { @dials = turned }
