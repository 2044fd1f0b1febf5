// The pacer is an imaginary particle that keeps to the middle of the pipe and is never late. The
// magnets are set for its speed, and the pushes are timed by its laps.
import math { tau }
import ./track { Track, full_speed }

// The push swings back and forth this many times in each lap.
pub const swings_per_lap = 2.0

// With the timing knob at 100, the pacer meets the push this many radians into its swing.
const latest_phase = 1.25

// A sudden change of timing would shake the bunch, so it comes in over this many laps.
const easing_laps = 4.0

// `laps` is negative while the bunch is still on its way from the source.
pub data Pacer { laps: F64 = 0.0, speed: F64 = 1.0 }

// The number of the lap that it's in, which is 0 in the feed pipe.
pub fn Pacer.lap(self) -> Int { @laps.ceil().to_int_clamped() }

pub fn Pacer.is_at_full_speed(self) -> Bool { @speed >= full_speed }

// How far into its swing the push is when the pacer meets it. At 0.0 the pacer gains nothing.
pub fn Pacer.phase(self, track: Track) -> F64 {
  if @is_at_full_speed() { return 0.0 }
  latest_phase * F64(track.knobs.timing) / 100.0 * (@laps / easing_laps).clamp(0.0, 1.0)
}

// Time is measured by `stride`, the meters that a particle at injection speed would go in it.
pub fn Pacer.after(self, track: Track, stride: F64) -> Pacer {
  laps = stride * @speed / track.shape.length
  gain = laps * track.total_push() * @phase(track).sin()
  Pacer { laps: @laps + laps, speed: min(@speed + gain, full_speed) }
}

// How late something at this distance round the ring is, in radians of the push's swing.
pub fn Pacer.lateness(self, track: Track, distance: F64) -> F64 {
  behind = @laps - distance / track.shape.length
  (behind - behind.round()) * swings_per_lap * tau
}

// What a push here gives, from -1.0 to 1.0 of its strength. A latecomer gets more than the pacer.
pub fn Pacer.swing(self, track: Track, distance: F64) -> F64 {
  (@phase(track) + @lateness(track, distance)).sin()
}
