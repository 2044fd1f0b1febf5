import ./challenges { Challenge }
import ./logbook/run { Flag }
import ./physics/knobs { Knobs }
import ./physics/layout { Layout }
import ./physics/samples { Edit }
import ./readings { Readings }
import ./scene/portrait { Sketch }

fn laps_after_a_second(pace: Pace) -> F64 {
  var exhibit = Exhibit(Track(samples.regular(50)))
  start = exhibit.machine.pacer.laps
  for _ in 0..25 { _ = exhibit.advance(0.04, pace) }
  exhibit.machine.pacer.laps - start
}

test "the pace sets how far the bunch goes in a second" {
  normal = laps_after_a_second(:normal)
  expect 0.6 < normal < 0.8 and laps_after_a_second(:paused) == 0.0
  expect laps_after_a_second(:fast).is_near(5.0 * normal, 1e-9)
}

test "a run's end is reported once, and another starts after a rest" {
  var exhibit = hopeless()
  exhibit.finish_run()
  injected = exhibit.machine.beam.injected
  for _ in 0..55 {
    expect exhibit.advance(0.05, :fast) is none and exhibit.machine.is_empty()
  }

  for _ in 0..10 { _ = exhibit.advance(0.05, :normal) }
  expect exhibit.machine.beam.injected == 2 * injected
}

// This ring soon loses any bunch.
fn hopeless() -> Exhibit {
  Exhibit(Track(samples.regular(100), knobs: Knobs { focus: 1500 }))
}

fn Exhibit.finish_run(edit self) {
  while @advance(0.05, :fast) is none {}
}

// The seconds until another bunch starts by itself.
fn Exhibit.time_rest(edit self) -> F64 {
  var seconds = 0.0
  while @machine.is_empty() {
    _ = @advance(0.05, :normal)
    seconds += 0.05
  }

  seconds
}

test "a bunch that's injected late in a rest is followed by a whole rest of its own" {
  var exhibit = hopeless()
  exhibit.finish_run()
  for _ in 0..55 { _ = exhibit.advance(0.05, :normal) }
  exhibit.inject()
  exhibit.finish_run()
  expect exhibit.time_rest().is_near(3.0, 0.051)
}

type Strays = Int where 1 <= it <= 24

// The visitor makes one of the edits in each second, so the magnets needn't stay as they were.
test "any ring that's down to 24 particles is empty within four laps, and gets a new bunch" (
  strays: Strays,
  edits: List<Edit>,
  dials: Knobs,
) {
  var machine = Machine(Track(samples.regular(50), knobs: dials))
  machine.inject(size: strays)
  var exhibit = Exhibit { run: Run(machine), machine }, frame = 0
  start = exhibit.machine.pacer.laps
  while exhibit.advance(0.05, :normal) is none {
    expect exhibit.machine.pacer.laps < start + 4.0
    frame += 1
    if frame % 20 == 0 and edits.get(frame / 20 - 1) is some(change) {
      layout = samples.edited(exhibit.machine.track.layout, [change])
      exhibit.keep_up_with(Track(layout, knobs: dials))
    }
  }

  expect exhibit.time_rest().is_near(3.0, 0.051)
  expect exhibit.machine.beam.circulating.size == 2400
}

test "the machine takes up a new knob or a new part, and keeps its bunch" {
  var exhibit = Exhibit(Track(samples.regular(100), knobs: Knobs { focus: 500 }))
  expect exhibit.machine.optics.lamp() is not :red
  exhibit.keep_up_with(Track(samples.regular(100), knobs: Knobs { focus: 1200 }))
  expect exhibit.machine.optics.lamp() is :red
  exhibit.keep_up_with(Track(samples.regular(40), knobs: Knobs { focus: 1200 }))
  expect exhibit.machine.optics.lamp() is not :red
  expect exhibit.machine.beam.circulating.size == 2400
}

// ## The record of a run

fn exhibit_of(challenge: Challenge) -> Exhibit {
  Exhibit(Track.of(challenges.design_of(challenge)))
}

fn is_about(count: Int, expected: Int) -> Bool { (count - expected).abs() <= expected / 25 }

test "Out of order loses its whole bunch in 7 laps" {
  var exhibit = exhibit_of(:out_of_order)
  exhibit.finish_run()
  losses = exhibit.run.entries.map(entry => entry.losses)
  expect losses.size == 7 and losses.sum() == 2400 and exhibit.run.worst_lap == 2
  expect is_about(losses[0], 855) and is_about(losses[1], 1127) and is_about(losses[2], 296)
}

test "Hairpins loses some early, then none, and then the rest on the outer wall" {
  set_time_limit(2m)
  var exhibit = exhibit_of(:hairpins)
  exhibit.finish_run()
  losses = exhibit.run.entries.map(entry => entry.losses)
  expect is_about(losses[..13].sum(), 510) and is_about(losses[29..].sum(), 1870)
  expect losses[14..20].sum() == 0 and 33 <= exhibit.run.worst_lap <= 35

  lap_33 = exhibit.run.entries[32]
  expect lap_33.pacer.speed.is_near(2.0, 0.05)
  expect lap_33.marks[beam.patches_per_wall..].sum() == lap_33.losses > 0
}

test "in lap 150 of Pinwheel, laps 1 to 50 are one entry" {
  set_time_limit(3m)
  var exhibit = exhibit_of(:pinwheel)
  while exhibit.machine.pacer.lap() < 150 { _ = exhibit.advance(0.05, :fast) }
  entries = exhibit.run.entries
  expect entries.map(entry => entry.lap) == List.filled_by(101, k => 50 + k)
  expect is_about(entries[0].losses, 215) and is_about(entries[100].lost, 800)
  expect List.filled_by(patch_count, at => entries.sum(entry => entry.marks[at]))
    == exhibit.machine.beam.marks
}

test "each lap keeps the portrait as it stood at its end, though an Inject wipes it" {
  var exhibit = Exhibit(Track(samples.regular(50))), sketches = List<Sketch>()
  while exhibit.machine.pacer.laps < 1.5 {
    before = exhibit.scene.portrait.sketch(exhibit.machine)
    _ = exhibit.advance(0.018, :normal)
    if exhibit.machine.pacer.lap() == 2 and sketches.is_empty() { sketches.push(before) }
  }

  sketches.push(exhibit.scene.portrait.sketch(exhibit.machine))
  expect sketches[0] != sketches[1] and not sketches.has(Sketch())
  expect exhibit.run_so_far().entries.map(entry => entry.sketch) == sketches
  exhibit.inject()
  expect exhibit.run_so_far().entries.map(entry => entry.sketch) == sketches + [Sketch()]
}

test "an Inject that's refused begins no lap" {
  var exhibit = hopeless()
  for _ in 0..3 { exhibit.inject() }
  expect exhibit.run.entries.map(entry => entry.injected) == [2400, 4800, 7200]
}

test "what's done during a rest is in neither run's flags" {
  var exhibit = hopeless()
  exhibit.finish_run()
  ended = copy exhibit.run
  exhibit.nudge()
  exhibit.keep_up_with(Track(samples.regular(50)))
  expect exhibit.run == ended

  _ = exhibit.time_rest()
  [first] = exhibit.run.entries else panic("a new run has one lap")
  expect first.flags.is_empty() and first.design.layout == samples.regular(50) and first.lost == 0
}

// A plain version of the record. It sees no reports, and only looks at the whole machine, of which
// it keeps a copy from before the run and from the end of every lap.
data Diary { before: Machine, laps: List<(Machine, List<Flag>)> = [], laps_before_bunch: Int = 0 }

fn Diary.look_at(edit self, machine: Machine, flags: [Flag] = []) {
  lap = @laps_before_bunch + max(Readings.of(machine).lap, 1)
  if lap > @laps.size { @laps.push((machine, [])) }
  @laps[lap - 1] = (machine, @laps[lap - 1].1 + flags)
}

fn Diary.expect_to_match(self, run: Run) {
  expect run.entries.size == @laps.size
  for k, entry in run.entries {
    (start, end) = (if k == 0 { @before } else { @laps[k - 1].0 }, @laps[k].0)
    expect entry.lap == k + 1
    expect entry.injected == end.beam.injected - @before.beam.injected
    expect entry.delivered == end.beam.delivered - @before.beam.delivered
    expect entry.lost == end.beam.lost - @before.beam.lost
    expect entry.circulating == end.beam.circulating.size
    expect entry.losses == end.beam.lost - start.beam.lost
    expect entry.marks
      == List.filled_by(patch_count, at => end.beam.marks[at] - start.beam.marks[at])
    expect entry.design.layout == end.track.layout and entry.design.knobs == end.track.knobs
    expect entry.pacer == end.pacer and entry.score == end.score()
    expect Flag.all.all(flag => entry.flags.has(flag) == @laps[k].1.has(flag))
  }
}

type Deed = inject | nudge | build(Edit) | turn(Knobs)
type Frames = Int where 0 <= it <= 700
type Visit = List<(Deed, Frames)> where it.size <= 6

// A small bunch keeps this quick, and one loss brings it down to what a sweep would take.
const small_bunch = 25

// Each deed is followed by some frames, which are so short that each is one step of the machine.
fn expect_a_true_record(layout: Layout, visit: [(Deed, Int)]) -> Run {
  empty = Machine(Track(layout))
  var exhibit = Exhibit { run: Run(empty), machine: empty }, diary = Diary { before: empty }
  for (deed, frames) in [(Deed.inject, 0)] + visit {
    was = copy exhibit.machine
    var flags = List<Flag>()
    match deed {
      :inject => {
        exhibit.inject(size: small_bunch)
        if was.is_empty() { diary = Diary { before: was } } else { flags.push(:injected) }
        diary.laps_before_bunch = diary.laps.size
      }
      :nudge => {
        exhibit.nudge()
        flags.push(:nudged)
      }
      :build(change) => exhibit.keep_up_with(
        Track(samples.edited(was.track.layout, [change]), knobs: was.track.knobs)
      )
      :turn(dials) => exhibit.keep_up_with(Track(was.track.layout, knobs: dials))
    }

    if exhibit.machine.track.layout != was.track.layout { flags.push(:rebuilt) }
    if exhibit.machine.track.knobs != was.track.knobs { flags.push(:turned) }
    if not exhibit.machine.is_empty() { diary.look_at(exhibit.machine, flags: flags) }
    for _ in 0..frames {
      if exhibit.machine.is_empty() { break }
      was_due = exhibit.machine.sweep is :due(_)
      _ = exhibit.advance(0.018, :normal)
      diary.look_at(exhibit.machine)
      if was_due and exhibit.machine.sweep is :under_way {
        diary.look_at(exhibit.machine, flags: [:swept])
      }
    }

    diary.expect_to_match(exhibit.run)
  }

  exhibit.run
}

// This brings a bunch to full speed in about a dozen laps.
fn hurried() -> Layout {
  push = layout.Part { kind: :push, setting: 100 }
  samples.regular(50, [(4, push), (12, push), (20, push), (28, push), (32, push)])
}

test "whatever a visitor does, each entry has what the machine held at the end of its lap" (
  visit: Visit,
) {
  set_time_limit(3m)
  _ = expect_a_true_record(hurried(), visit.map(((deed, frames)) => (deed, Int(frames))))
}

test "a run that follows a delivery and a sweep has only its own counts and marks" {
  delivered = expect_a_true_record(hurried(), [(:inject, 3000)])
  expect delivered.latest().delivered > 0 and delivered.latest().circulating == 0

  swept = expect_a_true_record(hurried(), [
    (:inject, 3000), (:inject, 50), (:nudge, 0), (:nudge, 0), (:nudge, 3000),
  ])
  expect swept.entries.count(entry => entry.flags.has(:swept)) == 1
  expect swept.latest().lost == swept.latest().injected == small_bunch
}

// ## Wiping

type Wipes = List<(Deed?, Frames)> where it.size <= 6

// Two exhibits get the same deeds and frames, but only one is wiped, which it is wherever there's
// no deed. Its counts and marks should be what the other has gained since. Returns that other one
// as it was at each wipe.
fn expect_only_to_clean(visit: [(Deed?, Int)]) -> List<Machine> {
  empty = Machine(Track(hurried()))
  var plain = Exhibit { run: Run(empty), machine: empty }
  var wiped = copy plain, at_wipes = List<Machine>()
  for (deed, frames) in [(some(Deed.inject), 0)] + visit {
    if deed is some(shared) {
      plain.carry_out(shared)
      wiped.carry_out(shared)
    } else {
      wiped.wipe()
      at_wipes.push(plain.machine)
    }

    for _ in 0..frames {
      // A whole bunch would be slow, so this stops once a rest has brought one.
      if plain.machine.beam.circulating.size >= 2400 { break }
      expect wiped.advance(0.018, :normal) == plain.advance(0.018, :normal)
    }

    (seen, whole) = (wiped.machine, plain.machine)
    expect seen.beam.circulating == whole.beam.circulating and seen.score() == whole.score()
    expect seen.pacer == whole.pacer and seen.sweep == whole.sweep
    expect wiped.run_so_far() == plain.run_so_far() and wiped.scene.portrait == plain.scene.portrait
    expect wiped.seconds_empty == plain.seconds_empty

    (start, panel) = ((at_wipes.last() else empty).beam, Readings.of(seen))
    expect panel.delivered == whole.beam.delivered - start.delivered
    expect panel.lost == whole.beam.lost - start.lost
    expect panel.injected == whole.beam.injected - start.injected + start.circulating.size
    expect seen.beam.marks
      == List.filled_by(patch_count, at => whole.beam.marks[at] - start.marks[at])
  }

  at_wipes
}

fn Exhibit.carry_out(edit self, deed: Deed) {
  (layout, dials) = (copy @machine.track.layout, copy @machine.track.knobs)
  match deed {
    :inject => @inject(size: small_bunch)
    :nudge => @nudge()
    :build(change) => @keep_up_with(Track(samples.edited(layout, [change]), knobs: dials))
    :turn(turned) => @keep_up_with(Track(layout, knobs: turned))
  }
}

test "whatever a visitor does, wiping changes only the counts and the marks" (
  before: Visit,
  after: Wipes,
) {
  set_time_limit(3m)
  visit = before.map(((deed, frames)) => (some(deed), Int(frames)))
    + [(none, 20)]
    + after.map(((deed, frames)) => (deed, Int(frames)))
  _ = expect_only_to_clean(visit)
}

fn wipes_every(frames: Int, count: Int) -> List<(Deed?, Int)> { List.filled(count, (none, frames)) }

test "wipes all through a delivery and a rest change no score, and delay no bunch" {
  set_time_limit(2m)
  at_wipes = expect_only_to_clean(wipes_every(1, 1200))
  expect at_wipes.any(it => it.beam.delivered > 0 and not it.is_empty())
  expect at_wipes.any(it => it.is_empty()) and at_wipes.any(it => it.beam.circulating.size == 2400)
}

test "wipes neither put off a sweep nor stop one" {
  set_time_limit(2m)
  at_wipes =
    expect_only_to_clean([(none, 50), (:nudge, 0), (:nudge, 0), (:nudge, 0)] + wipes_every(5, 200))
  expect at_wipes.any(it => it.sweep is :due(_))
  expect at_wipes.any(it => it.sweep is :under_way and not it.is_empty())
}
