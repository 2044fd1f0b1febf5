import ./physics/knobs { Knobs }
import ./physics/samples { Edit }

fn laps_after_a_second(pace: Pace) -> F64 {
  var exhibit = Exhibit(Track(samples.regular(50)))
  start = exhibit.machine.pacer.laps
  for _ in 0..25 { _ = exhibit.advance(0.04, pace) }
  exhibit.machine.pacer.laps - start
}

test "the pace sets how far the bunch goes in a second" {
  normal = laps_after_a_second(:normal)
  expect 0.6 < normal < 0.8 and laps_after_a_second(:paused) == 0.0
  expect laps_after_a_second(:fast).is_near(5.0 * normal, 1e-9)
}

test "a run's end is reported once, and another starts after a rest" {
  var exhibit = hopeless()
  exhibit.finish_run()
  injected = exhibit.machine.beam.injected
  for _ in 0..55 {
    expect exhibit.advance(0.05, :fast) is none and exhibit.machine.is_empty()
  }

  for _ in 0..10 { _ = exhibit.advance(0.05, :normal) }
  expect exhibit.machine.beam.injected == 2 * injected
}

// This ring soon loses any bunch.
fn hopeless() -> Exhibit {
  Exhibit(Track(samples.regular(100), knobs: Knobs { focus: 1500 }))
}

fn Exhibit.finish_run(edit self) {
  while @advance(0.05, :fast) is none {}
}

// The seconds until another bunch starts by itself.
fn Exhibit.time_rest(edit self) -> F64 {
  var seconds = 0.0
  while @machine.is_empty() {
    _ = @advance(0.05, :normal)
    seconds += 0.05
  }

  seconds
}

test "a bunch that's injected late in a rest is followed by a whole rest of its own" {
  var exhibit = hopeless()
  exhibit.finish_run()
  for _ in 0..55 { _ = exhibit.advance(0.05, :normal) }
  exhibit.machine.inject()
  exhibit.finish_run()
  expect exhibit.time_rest().is_near(3.0, 0.051)
}

type Strays = Int where 1 <= it <= 24

// The visitor makes one of the edits in each second, so the magnets needn't stay as they were.
test "any ring that's down to 24 particles is empty within four laps, and gets a new bunch" (
  strays: Strays,
  edits: List<Edit>,
  dials: Knobs,
) {
  var machine = Machine(Track(samples.regular(50), knobs: dials))
  machine.inject(size: strays)
  var exhibit = Exhibit { machine }, frame = 0
  start = exhibit.machine.pacer.laps
  while exhibit.advance(0.05, :normal) is none {
    expect exhibit.machine.pacer.laps < start + 4.0
    frame += 1
    if frame % 20 == 0 and edits.get(frame / 20 - 1) is some(change) {
      ring = samples.edited(exhibit.machine.track.layout, [change])
      exhibit.keep_up_with(Track(ring, knobs: dials))
    }
  }

  expect exhibit.time_rest().is_near(3.0, 0.051)
  expect exhibit.machine.beam.circulating.size == 2400
}

test "the machine takes up a new knob or a new part, and keeps its bunch" {
  var exhibit = Exhibit(Track(samples.regular(100), knobs: Knobs { focus: 500 }))
  expect exhibit.machine.optics.lamp() is not :red
  exhibit.keep_up_with(Track(samples.regular(100), knobs: Knobs { focus: 1200 }))
  expect exhibit.machine.optics.lamp() is :red
  exhibit.keep_up_with(Track(samples.regular(40), knobs: Knobs { focus: 1200 }))
  expect exhibit.machine.optics.lamp() is not :red
  expect exhibit.machine.beam.circulating.size == 2400
}
