// The whole accelerator. A run injects a bunch, speeds it up, and delivers whatever has survived.
// More bunches can join it, and it ends when the ring is empty.
import random { Rng }
import ./beam { Beam, Report, patch_count }
import ./optics { Optics }
import ./pacer { Pacer }
import ./particle { Tick }
import ./repulsion
import ./source
import ./sweep { Sweep }
import ./track { Track, full_speed }

// No bunch is injected if there would then be more particles than this in the ring.
const capacity = 3 * source.bunch_size

// How hard `nudge` knocks the beam sideways.
const nudge_slope = 0.04

// How many particles a bunch started with, and how many of them have been delivered.
data Bunch { size: Size, delivered: Int = 0 }

// `bunches` has those of the latest run, in the order that they were injected.
pub type Machine {
  pub readonly track: Track,
  pub readonly optics: Optics,
  pub readonly beam: Beam = Beam(),
  pub readonly pacer: Pacer = Pacer {},
  pub readonly sweep: Sweep = :idle,
  rng: Rng = random.new(1),
  bunches: List<Bunch> = [],
}
  // The lamp is always that of the magnets which the beam is flying through.
  claim identical(@optics, Optics.of(@track))
  claim (@optics.lamp() is :red) == optics.is_unstable(@track)
  // No sweep is due or under way in a ring that holds more than 24 particles.
  claim @sweep is :idle or @beam.circulating.size <= 24

// Says that every particle which was circulating still is, and in the same place.
spec fn has_moved_none(before: Beam, after: Beam) -> Bool {
  before.circulating.size <= after.circulating.size
    and every k, one in before.circulating { after.circulating[k].is_at_place_of(one) }
}

pub fn Machine.new(take track: Track) -> Machine {
  claim identical(result.track, old track) and result.beam.injected == 0

  Machine { optics: Optics.of(track), track }
}

// The beam carries on through the new magnets.
pub fn Machine.rebuild(edit self, take track: Track) {
  claim identical(@track, old track) and identical(@beam, old @beam)
  claim identical(@sweep, old @sweep) and identical(@pacer, old @pacer)

  @optics = Optics.of(track)
  @track = track
}

pub fn Machine.is_empty(self) -> Bool { @beam.circulating.is_empty() }

pub fn Machine.has_room(self) -> Bool { @beam.circulating.size + source.bunch_size <= capacity }

// This turns the magnets down to suit the new bunch, which is hard on any that's already fast.
pub fn Machine.inject(edit self, size: Size = source.bunch_size) {
  claim @beam.injected == old @beam.injected + (if old @has_room() { size } else { 0 })
  claim @beam.delivered == old @beam.delivered and @beam.marks == old @beam.marks
  claim has_moved_none(old @beam, @beam)
  claim @sweep is :idle

  if not @has_room() { return }
  if @is_empty() { @bunches.clear() }
  @beam.inject(source.bunch(@bunches.size, size, @optics.ellipse(), edit @rng))
  @bunches.push(Bunch { size })
  @sweep = :idle
  @pacer = Pacer { laps: -source.feed_meters / @track.shape.length }
}

pub fn Machine.nudge(edit self) {
  claim @beam.injected == old @beam.injected
  claim @beam.delivered == old @beam.delivered and @beam.marks == old @beam.marks
  claim has_moved_none(old @beam, @beam)
  claim identical(@sweep, old @sweep) and identical(@pacer, old @pacer)

  @beam.deflect(_ => (nudge_slope, 0.0))
}

pub fn Machine.wipe(edit self) {
  claim @beam.delivered == 0 and @beam.lost == 0

  // Only the beam's counts and marks change.
  claim identical(self, Machine { ..old self, beam: @beam })
  claim identical(@beam.circulating, old @beam.circulating)

  @beam.wipe()
}

// `stride` is the meters that a particle at injection speed goes in this step.
pub fn Machine.step(edit self, stride: F64) -> Report {
  claim @beam.injected == old @beam.injected
  claim @beam.delivered == old @beam.delivered + result.leaving.size
  claim every patch in 0..patch_count {
    @beam.marks[patch]
      == old @beam.marks[patch] + result.hits.count(hit => beam.patch_of(hit) == patch)
  }

  // Nothing is delivered before full speed.
  claim result.leaving.is_empty() or old @pacer.speed >= full_speed

  // The beam flies once, from where it was, through the magnets that the lamp was worked out from.
  claim Beam.advance.calls.size == (if old @is_empty() { 0 } else { 1 })
  claim before Beam.advance(flying, _, _) { has_moved_none(old @beam, flying) }
  claim before Beam.advance(_, magnets, _) { identical(magnets, old @track) }
  claim identical(@track, old @track)

  // The beam is swept just while a sweep is under way, and never if it has more than 24 particles.
  claim before Beam.advance(_, _, tick) { tick.is_sweeping == (old @sweep is :under_way) }
  claim before Beam.advance(flying, _, tick) {
    not tick.is_sweeping or flying.circulating.size <= 24
  }

  // A sweep falls due three laps after the ring is down to 24. It begins then, unless the machine
  // is at full speed, and no step calls it off.
  claim old @is_empty() or match old @sweep {
    :idle if @beam.circulating.size > 24 => @sweep is :idle
    :idle => identical(@sweep, :due(@pacer.laps + 3.0))
    :due(lap) if @pacer.laps >= lap and not (@pacer.speed >= full_speed) => @sweep is :under_way
    else => identical(@sweep, old @sweep)
  }

  if @is_empty() { return Report {} }
  repulsion.repel(edit @beam, @track, stride)
  tick = Tick {
    pacer: @pacer,
    stride,
    is_exit_open: @pacer.is_at_full_speed(),
    is_sweeping: @sweep is :under_way,
  }

  @pacer = @pacer.after(@track, stride)
  report = @beam.advance(@track, tick)
  @sweep = @sweep.after(@beam.circulating.size, @pacer)
  for leaver in report.leaving { @bunches[leaver.particle.bunch].delivered += 1 }
  report
}

// The percentage that has been delivered of this run's best bunch, rounded down.
pub fn Machine.score(self) -> Int {
  @bunches.map(bunch => bunch.delivered * 100 / max(bunch.size, 1)).max() else 0
}
