// The machine and its picture, kept running in real time. When one run ends, the next soon starts.
import ./logbook/run { Run }
import ./physics/beam { patch_count }
import ./physics/machine { Machine }
import ./physics/optics
import ./physics/source
import ./physics/track { Track }
import ./scene/scene { Scene }

// How fast a particle goes at injection speed, at the normal pace.
const meters_per_second = 44.0

// The repulsion is worked out at least this often.
const longest_stride = 0.8

// A hidden tab gets no frames, and the machine doesn't try to catch up afterward.
const longest_frame_seconds = 0.05

const rest_seconds = 3.0

pub table Pace | label: Str | rate: F64 {
  paused       | "Pause"    | 0.0
  slow         | "Slow"     | 0.15
  normal       | "Normal"   | 1.0
  fast         | "Fast"     | 5.0
}

// `run` is the record of the run that's under way, or during a rest, of the one that has just
// ended.
pub type Exhibit {
  pub readonly machine: Machine,
  pub scene: Scene = Scene(),
  run: Run,
  seconds_empty: F64 = 0.0,
}

pub fn Exhibit.new(take track: Track) -> Exhibit {
  claim identical(result.machine.track, old track) and result.machine.beam.lost == 0

  var machine = Machine(track)
  machine.inject()
  Exhibit { run: Run(machine), machine }
}

// Makes the machine run what the visitor has built, if it isn't doing so already.
pub fn Exhibit.keep_up_with(edit self, built: Track) {
  claim @machine.track.layout == built.layout and @machine.track.knobs == built.knobs
  claim (@machine.optics.lamp() is :red) == optics.is_unstable(built)
  claim identical(@machine.beam, old @machine.beam)

  if @machine.track.layout != built.layout or @machine.track.knobs != built.knobs {
    @machine.rebuild(built)
    if not @machine.is_empty() { @run.change_to(built.design()) }
  }

  proof optics.same_magnets_same_verdict(@machine.track, built)
}

// A bunch begins a run if the ring is empty, and otherwise the next lap of the one that it joins.
pub fn Exhibit.inject(edit self, size: Size = source.bunch_size) {
  if not @machine.has_room() { return }
  is_joining = not @machine.is_empty()
  if is_joining { @run.begin_lap(@scene.portrait.sketch(@machine)) }
  @machine.inject(size: size)
  if is_joining { @run.add_bunch(size, @machine.pacer) } else { @run = Run(@machine) }
}

pub fn Exhibit.nudge(edit self) {
  @machine.nudge()
  if not @machine.is_empty() { @run.flag(:nudged) }
}

// The run's record has its own counts and marks, so it isn't told.
pub fn Exhibit.wipe(edit self) {
  claim @machine.beam.delivered == 0 and @machine.beam.lost == 0
  claim every count in @machine.beam.marks { count == 0 }

  // It costs the visitor no particle, no score and none of the record, and holds nothing up.
  claim identical(@machine.beam.circulating, old @machine.beam.circulating)
  claim identical(@machine.track, old @machine.track) and @machine.score() == old @machine.score()
  claim identical(@run, old @run) and identical(@scene.portrait, old @scene.portrait)
  claim identical(@machine.pacer, old @machine.pacer)
  claim identical(@machine.sweep, old @machine.sweep)
  claim identical(@seconds_empty, old @seconds_empty)

  @machine.wipe()
  @scene.wipe()
}

pub fn Exhibit.run_under_way(self) -> Run? {
  if @machine.is_empty() { none } else { @run_so_far() }
}

fn Exhibit.run_so_far(self) -> Run {
  var so_far = @run
  so_far.keep_sketch(@scene.portrait.sketch(@machine))
  so_far
}

// Returns the run if it has just ended.
pub fn Exhibit.advance(edit self, real_seconds: F64, pace: Pace) -> Run? {
  // The magnets stay as they are, and no mark fades, even as one run gives way to the next.
  claim identical(@machine.track, old @machine.track)
  claim every patch in 0..patch_count {
    @machine.beam.marks[patch] >= old @machine.beam.marks[patch]
  }

  // Each run is followed by a whole rest, however it began.
  claim result is none or @seconds_empty == 0.0
  claim @machine.beam.injected == old @machine.beam.injected
    or not (old @seconds_empty + min(real_seconds, longest_frame_seconds) < rest_seconds)

  // A pause, such as the logbook's, changes nothing at all.
  claim if pace is :paused { identical(self, old self) }

  if pace is :paused { return none }
  seconds = min(real_seconds, longest_frame_seconds)
  stride = seconds * pace.rate * meters_per_second

  // Sparks are better not hurried.
  @scene.age(seconds * min(pace.rate, 1.0), stride * @machine.pacer.speed)
  if @machine.is_empty() {
    @rest(seconds)
    return none
  }

  @seconds_empty = 0.0
  steps = (stride / longest_stride).ceil()
  for _ in 0..steps.to_int_clamped() { @step(stride / steps) }
  if @machine.is_empty() { @run_so_far() } else { none }
}

// A step belongs to the lap that it ends in, which is the one that the panel then shows.
fn Exhibit.step(edit self, stride: F64) {
  (lap, was_sweeping) = (max(@machine.pacer.lap(), 1), @machine.sweep is :under_way)
  report = @machine.step(stride)
  if @machine.pacer.lap() > lap { @run.begin_lap(@scene.portrait.sketch(@machine)) }
  if @machine.sweep is :under_way and not was_sweeping { @run.flag(:swept) }
  @run.record(report, @machine)
  @scene.record(report, @machine)
}

fn Exhibit.rest(edit self, seconds: F64) {
  @seconds_empty += seconds
  if @seconds_empty < rest_seconds { return }
  @inject()
}
