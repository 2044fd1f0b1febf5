// Every particle that has been injected, and what has become of it.
import ./particle { Fate, Particle, Tick }
import ./pipe { Hit, lap_steps }
import ./track { Track }

// Each wall is divided into patches, a few centimeters long, and the inner wall's come first.
const patch_steps = 1000
pub const patches_per_wall = lap_steps / patch_steps
pub const patch_count = 2 * patches_per_wall

pub fn patch_of(hit: Hit) -> Int {
  claim (result >= patches_per_wall) == (hit.wall is :outer) and 0 <= result < patch_count
  claim 0 <= hit.along - result % patches_per_wall * patch_steps < patch_steps

  hit.along / patch_steps + (if hit.wall is :outer { patches_per_wall } else { 0 })
}

// The middle of a patch, which is where its glow is drawn.
pub fn middle_of(patch: Int) -> Hit {
  require 0 <= patch < patch_count
  claim patch_of(result) == patch and result.along % patch_steps == patch_steps / 2

  along = patch % patches_per_wall * patch_steps + patch_steps / 2
  Hit { along, wall: if patch >= patches_per_wall { :outer } else { :inner } }
}

// `marks` counts the particles that have been lost on each patch of wall. Like the other counts, it
// goes back only to the last wipe.
pub type Beam {
  pub readonly circulating: List<Particle> = [],
  pub readonly injected: Int = 0,
  pub readonly delivered: Int = 0,
  pub readonly lost: Int = 0,
  pub readonly marks: List<Int>,
}
  claim @circulating.size + @delivered + @lost == @injected
  claim @delivered >= 0 and @lost >= 0
  // Every loss has left one mark.
  claim @marks.size == patch_count and @marks.sum() == @lost
  claim every count in @marks { count >= 0 }

pub fn Beam.new() -> Beam {
  claim result.injected == 0

  Beam { marks: List.filled(patch_count, 0) }
}

pub fn Beam.inject(edit self, bunch: [Particle]) {
  claim @injected == old @injected + bunch.size
    and @circulating.size == old @circulating.size + bunch.size
  claim @delivered == old @delivered and @marks == old @marks
  claim identical(@circulating, old @circulating + bunch)

  @circulating.extend(bunch)
  @injected += bunch.size
}

// Begins the count again on clean walls, as if the particles in the ring were the first.
pub fn Beam.wipe(edit self) {
  claim identical(@circulating, old @circulating)
  claim @delivered == 0 and @lost == 0 and @injected == @circulating.size
  claim every count in @marks { count == 0 }

  (@injected, @delivered, @lost) = (@circulating.size, 0, 0)
  @marks = List.filled(patch_count, 0)
}

// What happened in one tick. `passing` has the particles that passed the station, as they were
// then.
pub data Report { hits: List<Hit> = [], leaving: List<Leaver> = [], passing: List<Particle> = [] }
pub data Leaver { particle: Particle, meters_gone: F64 }

// How a particle would end a tick if it flew by itself. Only the claims use this, and it's optional
// because they can't assume that a flight ends.
data Trip { particle: Particle, fate: Fate }

fn trip_of(start: Particle, track: Track, tick: Tick) -> Trip? {
  var particle = copy start, passing = List<Particle>()
  fate = particle.travel(track, tick, edit passing)
  Trip { particle, fate }
}

spec fn survivor_of(trip: Trip?) -> [Particle] {
  if trip is some(Trip { particle, fate: :circulating }) { [particle] } else { [] }
}

spec fn hit_of(trip: Trip?) -> [Hit] {
  if trip is some(Trip { fate: :lost(hit), .. }) { [hit] } else { [] }
}

spec fn leaver_of(trip: Trip?) -> [Leaver] {
  if trip is some(Trip { particle, fate: :delivered(meters_gone) }) {
    [Leaver { particle, meters_gone }]
  } else {
    []
  }
}

pub fn Beam.advance(edit self, track: Track, tick: Tick) -> Report {
  // Each particle meets the fate of its own flight. Those that hit a wall or reach the exit leave
  // the ring, and all the others stay in it, just as their flights left them.
  spec trips = (old @circulating).map(start => trip_of(start, track, tick))
  claim is_permutation(@circulating, trips.flat_map(survivor_of))
  claim is_permutation(result.hits, trips.flat_map(hit_of))
  claim is_permutation(result.leaving, trips.flat_map(leaver_of))

  claim @injected == old @injected
  claim @delivered == old @delivered + result.leaving.size and @lost == old @lost + result.hits.size
  claim tick.is_exit_open or result.leaving.is_empty()

  // Each hit marks its own patch of wall. Nothing else does, and no mark is ever taken away.
  claim every patch in 0..patch_count {
    @marks[patch] == old @marks[patch] + result.hits.count(hit => patch_of(hit) == patch)
  }

  // A hit is only ever marked where the particle's own flight said that it was.
  claim before patch_of(hit) { last Particle.travel returned :lost(hit) }

  var report = Report {}, passing = List<Particle>()
  for k in reverse 0..@circulating.size {
    invariant k <= @circulating.size and identical(@circulating[..k], (old @circulating)[..k])
    invariant is_permutation(@circulating[k..], trips[k..].flat_map(survivor_of))
    invariant is_permutation(report.hits, trips[k..].flat_map(hit_of))
    invariant is_permutation(report.leaving, trips[k..].flat_map(leaver_of))

    // Starting from an empty list makes this the very call that trip_of makes.
    invariant passing.is_empty()

    fate = @circulating[k].travel(track, tick, edit passing)
    if not passing.is_empty() { report.passing.append(replace(edit passing, [])) }

    // So this particle's trip is the one that the claims speak of.
    prove identical(trips[k], some(Trip { particle: @circulating[k], fate }))
    proof split_trips(trips, k)
    spec before = @circulating
    prove is_permutation(before[k + 1..], trips[k + 1..].flat_map(survivor_of))
    match fate {
      :circulating => {}
      :delivered(meters_gone) => {
        report.leaving.push(Leaver { particle: @circulating.swap_remove(k), meters_gone })
        @delivered += 1
      }
      :lost(hit) => {
        _ = @circulating.swap_remove(k)
        report.hits.push(hit)
        @marks[patch_of(hit)] += 1
        @lost += 1
      }
    }

    proof if fate is not :circulating { last_fills_gap(before[k + 1..], @circulating[k..]) }
    prove if fate is :circulating { identical(@circulating[k..], [before[k]] + before[k + 1..]) }
  }

  report
}

// Changes each particle's slope and speed by the amounts that `change` gives for it. This is the
// only way for a force to act on the beam, and it can't move a particle or take one away.
pub fn Beam.deflect(edit self, change: fn(Particle) -> (F64, F64)) {
  claim @injected == old @injected and @circulating.size == old @circulating.size
  claim @delivered == old @delivered and @marks == old @marks
  claim every k, particle in @circulating { particle.is_at_place_of((old @circulating)[k]) }

  for edit particle in @circulating {
    if not particle.is_in_ring() { continue }
    (slope, speed) = change(particle)
    particle.slope += slope
    particle.speed += speed
  }
}

// ## Lemmas

proof fn split_trips(trips: [Trip?], k: Int) {
  require 0 <= k < trips.size
  claim identical(
    trips[k..].flat_map(survivor_of),
    survivor_of(trips[k]) + trips[k + 1..].flat_map(survivor_of),
  )
  claim identical(trips[k..].flat_map(hit_of), hit_of(trips[k]) + trips[k + 1..].flat_map(hit_of))
  claim identical(
    trips[k..].flat_map(leaver_of),
    leaver_of(trips[k]) + trips[k + 1..].flat_map(leaver_of),
  )
}

// swap_remove only reorders the particles that come after the gap.
proof fn last_fills_gap(before: [Particle], after: [Particle]) {
  require after.size == before.size
  require every i in 0..after.size {
    identical(after[i], before[if i == 0 { before.size - 1 } else { i - 1 }])
  }

  claim is_permutation(after, before)

  if before.size > 0 {
    spec last = before.size - 1
    prove identical(after, [before[last]] + before[..last])
  }
}
