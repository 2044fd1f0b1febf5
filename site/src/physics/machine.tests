import ./knobs { Knobs }
import ./layout { Layout, Part }
import ./samples { Edit }
import ./pipe

fn driven() -> Layout {
  push = Part { kind: :push }
  samples.regular(50, [(4, push), (20, push)])
}

fn run_until_empty(edit machine: Machine) {
  while not machine.is_empty() and machine.pacer.laps < 200.0 { _ = machine.step(1.0) }
}

test "a sound ring brings a bunch to full speed, and delivers nothing before that" {
  var machine = Machine(Track(driven()))
  machine.inject(size: 100)
  while not machine.pacer.is_at_full_speed() { expect machine.step(1.0).leaving.is_empty() }

  expect machine.beam.circulating.all(particle => particle.speed.is_near(2.5, 0.15))
  run_until_empty(edit machine)
  expect machine.is_empty() and machine.beam.delivered >= 90
}

test "each run has its own score, and the counts carry on" {
  var machine = Machine(Track(samples.square()))
  machine.inject(size: 50)
  machine.nudge()
  run_until_empty(edit machine)
  expect machine.score() == 0 and machine.beam.lost == 50

  machine.rebuild(Track(driven()))
  machine.inject(size: 50)
  run_until_empty(edit machine)
  expect machine.score() == machine.beam.delivered * 2 >= 90 and machine.beam.injected == 100
}

// A bunch of this size is injected, and perhaps nudged, and then has the ring for this many steps.
// The sizes are on both sides of what a sweep would take.
data Injection { size: BunchSize, nudges: Nudges, steps: Wait }
type BunchSize = Int where 21 <= it <= 32
type Nudges = Int where 0 <= it <= 3
type Wait = Int where 0 <= it <= 1500

// This knows a particle by its sparkle, which is its own and never changes.
test "however bunches overlap, a run's score is the best share of one bunch that was delivered" (
  first: Injection,
  second: Injection,
  third: Injection,
) {
  var machine = Machine(Track(driven())), bunches = List<List<F32>>(), arrived = List<F32>()
  for injection in [first, second, third] {
    if machine.is_empty() { bunches.clear() }
    earlier = machine.beam.circulating.size
    machine.inject(size: injection.size)
    bunches.push(machine.beam.circulating[earlier..].map(one => one.sparkle))
    for step in 0..injection.steps {
      if 10 <= step < 10 + injection.nudges { machine.nudge() }
      arrived += machine.step(3.0).leaving.map(leaver => leaver.particle.sparkle)
    }

    shares = bunches.map(bunch => bunch.count(one => arrived.has(one)) * 100 / bunch.size)
    expect machine.score() == shares.max()
  }
}

// This ring has no push, and loses nothing by itself.
fn coasting(size: Size) -> Machine {
  var machine = Machine(Track(samples.regular(50), knobs: Knobs { flaws: 0 }))
  machine.inject(size: size)
  machine
}

fn Machine.run_for(edit self, laps: F64) {
  end = @pacer.laps + laps
  while not @is_empty() and @pacer.laps < end { _ = @step(0.5) }
}

test "24 particles are swept after three laps, and each leaves its mark, but 25 are left alone" {
  (size, swept) = each((24, 24), (25, 0))
  var machine = coasting(size)
  machine.run_for(3.0)
  expect machine.beam.lost == 0
  machine.run_for(1.0)
  expect machine.beam.lost == swept and machine.beam.marks.sum() == swept
  machine.run_for(20.0)
  expect machine.beam.circulating.size == size - swept
}

test "Inject calls off a sweep that's due or under way, and the three laps are counted afresh" {
  (laps, is_under_way) = each((2.5, false), (3.03, true))
  var machine = coasting(10)
  machine.run_for(laps)
  expect (machine.sweep is :under_way) == is_under_way
  machine.inject(size: 10)
  machine.run_for(3.0)
  expect machine.beam.circulating.size == 20
  machine.run_for(1.0)
  expect machine.beam.lost == 20
}

// A few particles in the middle of the pipe, in a machine that's this fast and whose sweep is due.
fn due_at_speed(speed: F64) -> Machine {
  var machine = coasting(0)
  machine.beam.inject(List.filled(5, particle.Particle {
    spot: pipe.Spot { along: 1, offset: 0 },
    speed,
  }))

  (machine.pacer, machine.sweep) = (Pacer { speed }, :due(0.0))
  machine
}

test "no sweep begins at full speed, so the last few are delivered" {
  (speed, delivered) = each((2.49, 0), (2.5, 5))
  var machine = due_at_speed(speed)
  machine.run_for(1.1)
  expect machine.is_empty() and machine.beam.delivered == delivered
}

test "a sweep that has begun carries on at full speed" {
  var machine = due_at_speed(2.49)
  machine.run_for(0.1)
  machine.pacer.speed = full_speed
  machine.run_for(0.9)
  expect machine.beam.lost == 5
}

test "the ring holds three bunches and refuses a fourth" {
  var machine = Machine(Track(driven()))
  for _ in 0..4 { machine.inject() }
  expect machine.beam.injected == 3 * source.bunch_size
}

test "no rebuilding under a running beam upsets its numbers" (edits: List<Edit>, dials: Knobs) {
  var machine = Machine(Track(driven()))
  machine.inject(size: 32)
  for change in edits {
    machine.rebuild(Track(samples.edited(machine.track.layout, [change]), knobs: dials))
    for _ in 0..20 { _ = machine.step(1.5) }
    expect machine.beam.circulating.all(one => one.slope.is_finite() and 0.1 < one.speed < 10.0)
  }
}

test "the lamp follows a change of knobs or of magnets" {
  var machine = Machine(Track(driven()))
  expect machine.optics.lamp() is not :red
  machine.rebuild(Track(samples.regular(100), knobs: Knobs { focus: 1200 }))
  expect machine.optics.lamp() is :red
  machine.rebuild(Track(samples.regular(100), knobs: Knobs { focus: 500 }))
  expect machine.optics.lamp() is not :red
}
