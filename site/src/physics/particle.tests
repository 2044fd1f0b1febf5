import math { tau }
import ./knobs { Knobs }
import ./layout { Part }
import ./optics { Optics }
import ./pipe { lap_steps }
import ./samples { Edit }

const flawless = Knobs { flaws: 0, timing: 0 }

fn at_station(meters_out: F64, slope: F64 = 0.0, speed: F64 = 1.0) -> Particle {
  Particle { spot: Spot { along: 0, offset: pipe.offset_of(meters_out) }, slope, speed }
}

// Returns how the particle ended up, and how it was each time that it passed the station.
fn follow(start: Particle, track: Track, laps: Int, field: F64 = 1.0) -> (Fate, List<Particle>) {
  var particle = copy start, passing = List<Particle>(), pacer = Pacer { speed: field }
  while passing.size < laps {
    fate = particle.travel(track, Tick { pacer, stride: 2.0 }, edit passing)
    if fate is not :circulating { return (fate, passing) }
    pacer = pacer.after(track, 2.0)
  }

  (:circulating, passing)
}

test "a particle that's aimed at a wall is lost where geometry says it should be" {
  track = Track(samples.square(), knobs: flawless)
  (slope, wall) = each((0.36, pipe.Wall.outer), (-0.36, pipe.Wall.inner))
  (:lost(hit), _) = follow(at_station(0.0, slope: slope), track, 1) else panic("it wasn't lost")
  expect hit.wall == wall and track.shape.distance_to(hit.along).is_near(2.0, 0.001)
}

// The plain way to fly one lap at injection speed, with no ticks, and step by step to the wall.
// It returns the hit, if there is one, and the offset that was reached.
fn plain_lap(track: Track, start: Particle) -> (Hit?, Int) {
  (meters_per_unit, units_per_meter) = (0.72 / 1e9, 1e9 / 0.72)
  var offset: Int = start.spot.offset, slope = start.slope
  for segment, node in track.shape.nodes {
    sidestep = (slope * node.length / 4000.0 * units_per_meter + 0.5).floor().to_int_clamped()
    if (offset + 4000 * sidestep).abs() >= 1_000_000_000 {
      var along = segment * 4000
      while offset.abs() < 1_000_000_000 { (along, offset) = (along + 1, offset + sidestep) }
      return (
        Hit { along: along % lap_steps, wall: if offset > 0 { :outer } else { :inner } },
        offset,
      )
    }

    offset += 4000 * sidestep
    (kick, out) = (track.kicks[(segment + 1) % 216], F64(offset) * meters_per_unit)
    slope += kick.nudge - kick.focus * out - kick.twist * out * out
  }

  (none, offset)
}

fn expect_a_plain_lap(track: Track, start: Particle, stride: F64) {
  var particle = copy start, passing = List<Particle>(), fate = Fate.circulating
  tick = Tick { pacer: Pacer {}, stride, is_exit_open: true }
  while fate is :circulating { fate = particle.travel(track, tick, edit passing) }

  match plain_lap(track, start) {
    (some(hit), _) => expect fate == :lost(hit)
    (none, offset) => expect fate is :delivered(_) and particle.spot.offset == offset
  }
}

type Centimeters = Int where -70 <= it <= 70

test "in any ring and at any pace, a loss is on the very step where a plain lap meets a wall" (
  edits: List<Edit>,
  out: Centimeters,
  tilt: i8,
  pace: u8,
) {
  magnets = edits.filter(change => change.kind != :push)
  track = Track(samples.edited(samples.regular(40), magnets))
  if track.top_speed() < 1.0 { return }

  start = at_station(F64(out) / 100.0, slope: F64(tilt) / 500.0)
  expect_a_plain_lap(track, start, 0.05 + F64(pace) / 20.0)
}

// The first straight's segments are 0.222 m long, so this slope is 462.5 units for each step.
test "a sidestep that's halfway between two units is rounded as in a plain lap" {
  near = Part { kind: :bend, setting: 8 }
  layout = samples.regular(40, [(35, near), (5, near)]).with_part(1, none)
  expect Track(layout).shape.nodes[0].length.is_near(0.222, 1e-12)
  expect_a_plain_lap(Track(layout), at_station(0.0, slope: 0.006), 0.05)
}

// The share of a lap that the pacer has gone by the time that a sweep has lost this particle.
fn laps_to_sweep(start: Particle, track: Track, field: F64, stride: F64) -> F64 {
  var particle = copy start, passing = List<Particle>(), laps = 0.0
  tick = Tick { pacer: Pacer { speed: field }, stride, is_sweeping: true }
  loop {
    laps += stride * field / track.shape.length
    if particle.travel(track, tick, edit passing) is :lost(hit) {
      expect (hit.wall is :inner) == (start.spot.offset < 0)
      return laps
    }

    expect laps < 1.0
  }
}

test "a sweep takes any particle to the nearer wall within a lap, whatever the magnets are" (
  edits: List<Edit>,
  dials: Knobs,
  spot: Spot,
  tilt: i8,
  haste: u8,
) {
  track = Track(samples.edited(samples.regular(100), edits), knobs: dials)
  start = Particle { spot, slope: F64(tilt) / 100.0, speed: slowest + F64(haste) / 80.0 }
  for (field, stride) in [(1.0, 0.05), (2.5, 0.8)] {
    expect laps_to_sweep(start, track, field, stride) < 1.0
  }
}

// The way round the outside of a ring is longest when it has many sharp bends.
test "a sweep clears the smallest ring and the most jagged, from the middle of the pipe" {
  (first, gap, tip) = each((4, 9, 0), (1, 2, 100))
  var bends = List<(layout.Socket, Part)>()
  for socket in first..36 by gap {
    bends.push((socket, Part { kind: :bend, setting: bends.size % 2 * tip }))
  }

  track = Track(layout.Layout.of(bends))
  expect 0.4 < laps_to_sweep(at_station(0.0, speed: each(slowest, 3.0)), track, 2.5, 0.8) < 0.8
}

test "a particle that's too fast for the bends hits the outer wall, and a slow one the inner" {
  track = Track(samples.regular(50), knobs: flawless)
  expect follow(at_station(0.0, speed: 1.5), track, 1).0 is :lost(Hit { wall: :outer, .. })
  expect follow(at_station(0.0, speed: 0.7), track, 1).0 is :lost(Hit { wall: :inner, .. })
}

test "bends keep up with the beam until their top speed" {
  track = Track(samples.square(), knobs: flawless)
  expect follow(at_station(0.0, speed: 1.5), track, 3, field: 1.5).0 is :circulating
  expect follow(at_station(0.0, speed: 1.7), track, 3, field: 1.7).0
    is :lost(Hit { wall: :outer, .. })
}

test "a particle weaves at the tune that the lamp worked out" {
  track = Track(samples.regular(each(20, 45, 70)), knobs: flawless)
  :stable(weave) = Optics.of(track) else panic("the ring is unstable")
  slope = -0.1 * weave.at_station.alpha / weave.at_station.beta
  for lap, seen in follow(at_station(0.1, slope: slope), track, 20).1 {
    expect seen.spot.meters_out().is_near(0.1 * (tau * weave.tune * F64(lap + 1)).cos(), 0.002)
  }
}

test "a fast particle on the wider path that the optics predict comes back to it every lap" {
  track = Track(samples.regular(45), knobs: flawless)
  ray = Optics.of(track).ellipse().from_circle(0.0, 0.0, 1.0 - 1.0 / 1.05)
  (_, laps) = follow(at_station(ray.out, slope: ray.slope, speed: 1.05), track, 10)
  expect ray.out > 0.05 and laps.size == 10
  expect laps.all(seen => seen.spot.meters_out().is_near(ray.out, 0.001))
}

test "in any ring of lenses, the lamp says whether a lone particle stays" (edits: List<Edit>) {
  lenses = edits.filter(change => change.kind is not some(:twist | :push))
  track = Track(samples.edited(samples.regular(40), lenses), knobs: flawless)
  if track.top_speed() < 1.0 { return }

  // It would take too long to tell with a ring that's on the very edge.
  fate = follow(at_station(0.004, slope: 0.001), track, 60).0
  match Optics.of(track) {
    :stable(weave) => expect fate is :circulating or weave.betas.any(beta => beta > 100.0)
    :unstable(growth) => expect fate is :lost(_) or growth < 1.2
  }
}

test "the push brings a straggler back, where without it the straggler falls ever further behind" {
  (has_push, least, most) = each((true, 0.0, 0.7), (false, 3.0, 7.0))
  pushes: List<(layout.Socket, Part)> = if has_push { [(4, Part { kind: :push })] } else { [] }
  track = Track(samples.regular(50, pushes), knobs: flawless)
  var particle = at_station(0.0, speed: 0.98), pacer = Pacer {}, passing = List<Particle>()
  var latest = 0.0
  while pacer.laps < 25.0 {
    expect particle.travel(track, Tick { pacer, stride: 1.0 }, edit passing) is :circulating
    pacer = pacer.after(track, 1.0)
    latest = max(latest, pacer.lateness(track, track.shape.distance_to(particle.spot.along)))
  }

  expect least < latest < most
}

test "a particle waits out the feed pipe, and leaves at the station once the exit is open" {
  track = Track(samples.regular(50), knobs: flawless)
  var particle = Particle { ..at_station(0.0), meters_to_go: 5.0 }, passing = List<Particle>()
  tick = Tick { pacer: Pacer {}, stride: 4.0, is_exit_open: true }
  expect particle.travel(track, tick, edit passing) is :circulating and not particle.is_in_ring()
  expect particle.travel(track, tick, edit passing) is :circulating and particle.is_in_ring()
  expect track.shape.distance_to(particle.spot.along).is_near(3.0, 0.001) and passing.size == 1

  fate = particle.travel(track, Tick { ..tick, stride: track.shape.length }, edit passing)
  expect fate is :delivered(beyond) and beyond.is_near(3.0, 0.001)
}
