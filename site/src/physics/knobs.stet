// The settings that apply to the whole ring.

pub type Percent = Int where 0 <= it <= 100

// Every lens is scaled by this, in thousandths, since a resonance can be very narrow.
pub type Gain = Int where 500 <= it <= 1500

pub fn percentage_of(gain: Gain) -> Text { "{(F64(gain) / 10.0).to_fixed(1)}%" }

// `timing` is how early in its swing the push meets the bunch. More of it raises the speed sooner,
// and leaves less to gather stragglers. `crowding` is how hard the particles repel each other, and
// `flaws` is how badly the magnets are made.
pub data Knobs {
  focus: Gain = 1000,
  timing: Percent = 45,
  crowding: Percent = 30,
  flaws: Percent = 30,
}
