// The inside of the pipe, in whole numbers, and the rule for where a particle hits its wall.
//
// A place is given by how far it is round the ring and how far it is from the middle of the pipe.
// Neither depends on the ring's shape, so particles and marks stay in place as the ring is rebuilt.

// The ring is made of short straight segments, and each is crossed in many tiny steps.
pub const segment_count = 216
pub const segment_steps = 4000
pub const lap_steps = segment_count * segment_steps

// The distance from the middle of the pipe to either wall, in the units of an Offset and in meters.
pub const half_width = 1_000_000_000
pub const half_width_meters = 0.72

// Steps from the station, in the direction that the beam goes.
pub type Along = Int where 0 <= it < lap_steps

// The distance from the middle of the pipe, with the outer wall on the positive side. No Offset is
// on a wall or beyond it.
pub type Offset = Int where -half_width < it < half_width

// A straight flight is at most one segment long, and moves sideways by the same amount each step.
pub type Steps = Int where 0 <= it <= segment_steps
pub type Sidestep = Int where -half_width <= it <= half_width

pub type Wall = inner | outer

pub data Spot { along: Along, offset: Offset }
pub data Hit { along: Along, wall: Wall }

spec fn is_inside(offset: Int) -> Bool { -half_width < offset < half_width }

// Says that a flight from `start` first touches a wall on step number `taken`, at `hit`.
spec fn is_first_touch(start: Spot, sidestep: Int, taken: Int, hit: Hit) -> Bool {
  reached = start.offset + sidestep * taken
  hit.along == (start.along + taken) % lap_steps
    and (if hit.wall is :outer { reached >= half_width } else { reached <= -half_width })
    and every earlier in 0..taken { is_inside(start.offset + sidestep * earlier) }
}

// Flies in a straight line. If that touches a wall, this returns the first place where it does.
pub fn Spot.fly(edit self, steps: Steps, sidestep: Sidestep) -> Hit? {
  spec start = old self
  claim (result is none) == every step in 0..=steps { is_inside(start.offset + sidestep * step) }
  claim if result is some(hit) {
    self == start and any step in 1..=steps { is_first_touch(start, sidestep, step, hit) }
  }

  claim if result is none {
    @along == (start.along + steps) % lap_steps and @offset == start.offset + sidestep * steps
  }

  reached = @offset + sidestep * steps
  if -half_width < reached < half_width {
    (@along, @offset) = ((@along + steps) % lap_steps, reached)
    return none
  }

  (wall, gap) = if sidestep > 0 {
    (Wall.outer, half_width - @offset)
  } else {
    (Wall.inner, half_width + @offset)
  }

  taken = gap.ceil_div(sidestep.abs())
  hit = Hit { along: (@along + taken) % lap_steps, wall }
  prove 1 <= taken <= steps and is_first_touch(start, sidestep, taken, hit)
  hit
}

pub fn segment_of(along: Along) -> Int { along / segment_steps }

// How far through its segment a place is, from 0.0 to 1.0.
pub fn progress_of(along: Along) -> F64 { F64(along % segment_steps) / F64(segment_steps) }

pub fn Spot.meters_out(self) -> F64 { F64(@offset) * (half_width_meters / F64(half_width)) }

// A sideways distance in the units of an Offset, limited so that it would fit inside the pipe.
pub fn offset_of(meters: F64) -> Offset {
  units = (meters * (F64(half_width) / half_width_meters) + 0.5).floor()
  units.to_int_clamped(1 - half_width, half_width - 1)
}
