// One particle's flight through the magnets.
import ./pacer { Pacer }
import ./pipe { Hit, Spot, half_width_meters, segment_steps }
import ./track { Track }

// No number of badly timed pushes can stop a particle or turn it round.
const slowest = 0.2

// A sweep takes a particle from the middle of the pipe to the wall while the pacer goes this far.
const sweeping_laps = 0.5

// `slope` is meters outward for each meter forward. A new particle waits at the station until it
// has covered `meters_to_go` of the feed pipe. `bunch` is the number of the one that it came in,
// counting from the start of the run. `hue` and `sparkle`, from 0.0 to 1.0, only say how it looks.
pub data Particle {
  spot: Spot,
  slope: F64 = 0.0,
  speed: F64 = 1.0,
  meters_to_go: F64 = 0.0,
  bunch: Int = 0,
  hue: F32 = 0.0,
  sparkle: F32 = 0.0,
}

pub fn Particle.is_in_ring(self) -> Bool { @meters_to_go <= 0.0 }

// Says that two particles are at the same place, whether that's in the ring or in the feed pipe.
pub spec fn Particle.is_at_place_of(self, other: Particle) -> Bool {
  @spot == other.spot and identical(@meters_to_go, other.meters_to_go)
}

// A moment of the machine's time, which starts with the pacer here and lasts for `stride`.
pub data Tick { pacer: Pacer, stride: F64, is_exit_open: Bool = false, is_sweeping: Bool = false }

// A delivered particle has gone `beyond` meters past the station by the end of the tick.
pub type Fate = circulating | delivered(beyond: F64) | lost(Hit)

// Says that the latest flight ended at `spot`, or that there's been none and `spot` is the start.
spec fn has_flown_to(start: Spot, spot: Spot) -> Bool {
  if Spot.fly never called {
    spot == start
  } else {
    last Spot.fly(reached, _, _) returned none and spot == reached
  }
}

// Flies for one tick, and adds a copy to `passing` if the particle joins or passes the station.
pub fn Particle.travel(edit self, track: Track, tick: Tick, edit passing: List<Particle>) -> Fate {
  claim if result is :delivered(_) { tick.is_exit_open and @spot.along == 0 }

  // A particle is lost exactly when one of its flights hits a wall, and it never flies on from
  // there.
  claim if result is :lost(hit) { last Spot.fly returned some(hit) }
  claim if result is not :lost(_) { Spot.fly never returned some(_) }
  claim before Spot.fly(_, _, _) { Spot.fly never returned some(_) }

  // It only moves by flying, so it can't jump a wall. Each flight starts where the one before it
  // ended, and the particle is left where the last one did.
  claim before Spot.fly(from, _, _) { has_flown_to(old @spot, from) }
  claim if result is not :lost(_) { has_flown_to(old @spot, @spot) }

  // It does fly, once it's out of the feed pipe.
  claim if tick.stride * old @speed - old @meters_to_go > 0.0 { Spot.fly called }

  var meters = tick.stride * @speed - @meters_to_go
  if not @is_in_ring() and meters >= 0.0 { passing.push(self) }
  @meters_to_go = max(-meters, 0.0)
  while meters > 0.0 {
    // The way round the outside of a bend is longer, so each step there takes more time.
    node = track.shape.nodes[pipe.segment_of(@spot.along)]
    step_meters = (node.length + node.turn * @spot.meters_out()) / F64(segment_steps)
    to_node = segment_steps - @spot.along % segment_steps
    steps = (meters / step_meters + 0.5).to_int_clamped(0, to_node)
    slope = if tick.is_sweeping { @slope_to_wall(track, tick.pacer) } else { @slope }
    sidestep = pipe.offset_of(slope * node.length / F64(segment_steps))
    if @spot.fly(steps, sidestep) is some(hit) { return :lost(hit) }
    if steps < to_node { break }

    meters -= F64(steps) * step_meters
    @feel_kick(track, tick, meters)
    if @spot.along != 0 { continue }

    passing.push(self)
    if tick.is_exit_open { return :delivered(meters) }
  }

  :circulating
}

// A sweep overrules the magnets, and steers for the nearer wall. It steers a slow particle more
// steeply, so that it gets there as soon as any other.
fn Particle.slope_to_wall(self, track: Track, pacer: Pacer) -> F64 {
  meters_ahead = sweeping_laps * track.shape.length * @speed / pacer.speed
  (if @spot.offset < 0 { -half_width_meters } else { half_width_meters }) / meters_ahead
}

// The particle has just reached a node, with `meters_left` to go in this tick.
fn Particle.feel_kick(edit self, track: Track, tick: Tick, meters_left: F64) {
  claim @spot == old @spot

  here = pipe.segment_of(@spot.along)
  (node, kick, x) = (track.shape.nodes[here], track.kicks[here], @spot.meters_out())

  // The pipe turns whether or not the particle does, so one that's too fast for a bend swings wide.
  bent = min(tick.pacer.speed, kick.top_speed) / @speed
  @slope += node.turn * (1.0 - bent) + kick.nudge - kick.focus * x - kick.twist * x * x
  if kick.push == 0.0 { return }

  pacer_now = tick.pacer.after(track, tick.stride - meters_left / @speed)
  faster = max(@speed + kick.push * pacer_now.swing(track, node.distance), slowest)

  // The push is straight ahead, so it makes the slope shallower. That's why a faster beam is
  // thinner.
  (@slope, @speed) = (@slope * @speed / faster, faster)
}
