// The record of one run, lap by lap. It only watches the machine, and can't change it.
import ../physics/beam { Report, patch_count }
import ../physics/knobs { Knobs }
import ../physics/layout { Layout }
import ../physics/machine { Machine }
import ../physics/pacer { Pacer }
import ../physics/track { Track }
import ../scene/portrait { Sketch }

pub const kept_laps = 100

pub table Flag | words: Str {
  rebuilt      | "The ring changed."
  turned       | "A knob changed."
  nudged       | "The bunch was nudged."
  injected     | "Another bunch was injected."
  swept        | "A sweep began."
}

// How things stood at the end of a lap. The four counts and the score are the run's so far.
// `losses` and `flags` are the lap's own, and `marks` has those losses for each patch of wall.
// A pooled entry stands for every lap up to its own, and has the losses and flags of them all.
pub type Entry {
  pub readonly lap: Int = 1,
  pub readonly is_pooled: Bool = false,
  pub readonly ring: Layout,
  pub readonly knobs: Knobs,
  pub readonly pacer: Pacer,
  pub readonly injected: Int,
  pub readonly circulating: Int,
  pub readonly delivered: Int = 0,
  pub readonly lost: Int = 0,
  pub readonly score: Int = 0,
  pub readonly losses: Int = 0,
  pub readonly marks: List<Int> = List.filled(patch_count, 0),
  pub readonly flags: Set<Flag> = Set(),
  pub readonly sketch: Sketch = Sketch(),
}

// The last entry is the lap that's being written. The worst lap is remembered even once it's been
// pooled.
pub type Run {
  pub readonly entries: List<Entry>,
  pub readonly worst_lap: Int = 1,
  pub readonly worst_losses: Int = 0,
}

// The machine has just been given the run's first bunch.
pub fn Run.new(machine: Machine) -> Run {
  first = Entry {
    ring: machine.track.layout,
    knobs: machine.track.knobs,
    pacer: machine.pacer,
    injected: machine.beam.circulating.size,
    circulating: machine.beam.circulating.size,
  }

  Run { entries: [first] }
}

pub fn Run.latest(self) -> read Entry { @entries[@entries.size - 1] }

// Adds what happened in the step that the machine has just taken.
pub fn Run.record(edit self, report: Report, machine: Machine) {
  edit entry = @entries[@entries.size - 1]
  for hit in report.hits { entry.marks[beam.patch_of(hit)] += 1 }
  entry.losses += report.hits.size
  entry.lost += report.hits.size
  entry.delivered += report.leaving.size
  entry.circulating -= report.hits.size + report.leaving.size
  (entry.pacer, entry.score) = (machine.pacer, machine.score())
  if entry.losses > @worst_losses { (@worst_lap, @worst_losses) = (entry.lap, entry.losses) }
}

pub fn Run.keep_sketch(edit self, take sketch: Sketch) {
  @entries[@entries.size - 1].sketch = sketch
}

// `parting` is the portrait at the end of the lap before.
pub fn Run.begin_lap(edit self, take parting: Sketch) {
  @keep_sketch(parting)
  ended = @latest()
  @entries.push(Entry {
    ..ended,
    lap: ended.lap + 1,
    losses: 0,
    marks: List.filled(patch_count, 0),
    flags: Set(),
    sketch: Sketch(),
  })

  if @entries.size > kept_laps + 1 {
    earlier = @entries.remove(0)
    @entries[0].pool_with(earlier)
  }
}

fn Entry.pool_with(edit self, earlier: Entry) {
  @is_pooled = true
  for patch, count in earlier.marks { @marks[patch] += count }
  @losses += earlier.losses
  for flag in earlier.flags { _ = @flags.add(flag) }
}

pub fn Run.flag(edit self, flag: Flag) { _ = @entries[@entries.size - 1].flags.add(flag) }

pub fn Run.add_bunch(edit self, size: Size, pacer: Pacer) {
  @flag(:injected)
  edit entry = @entries[@entries.size - 1]
  entry.injected += size
  entry.circulating += size
  entry.pacer = pacer
}

pub fn Run.change_to(edit self, built: Track) {
  if @latest().ring != built.layout { @flag(:rebuilt) }
  if @latest().knobs != built.knobs { @flag(:turned) }
  edit entry = @entries[@entries.size - 1]
  (entry.ring, entry.knobs) = (built.layout, built.knobs)
}
