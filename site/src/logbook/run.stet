// The record of one run, lap by lap. It only watches the machine, and can't change it.
import ../physics/beam { Report, patch_count }
import ../physics/design { Design }
import ../physics/machine { Machine }
import ../physics/pacer { Pacer }
import ../physics/pipe { Hit }
import ../scene/portrait { Sketch }

pub const kept_laps = 100

pub table Flag | words: Str {
  rebuilt      | "The ring changed."
  turned       | "A knob changed."
  nudged       | "The bunch was nudged."
  injected     | "Another bunch was injected."
  swept        | "A sweep began."
}

// How things stood at the end of a lap. The four counts and the score are the run's so far.
// `losses` and `flags` are the lap's own, and `marks` has those losses for each patch of wall.
// A pooled entry stands for every lap up to its own, and has the losses and flags of them all.
pub type Entry {
  pub readonly lap: Int = 1,
  pub readonly is_pooled: Bool = false,
  pub readonly design: Design,
  pub readonly pacer: Pacer,
  pub readonly injected: Int,
  pub readonly circulating: Int,
  pub readonly delivered: Int = 0,
  pub readonly lost: Int = 0,
  pub readonly score: Int = 0,
  pub readonly losses: Int = 0,
  pub readonly marks: List<Int> = List.filled(patch_count, 0),
  pub readonly flags: Set<Flag> = Set(),
  pub readonly sketch: Sketch = Sketch(),
}
  claim @circulating + @delivered + @lost == @injected
  claim @marks.size == patch_count and @marks.sum() == @losses

// The last entry is the lap that's being written. The worst lap is remembered even once it's been
// pooled.
pub type Run {
  pub readonly entries: List<Entry>,
  pub readonly worst_lap: Int = 1,
  pub readonly worst_losses: Int = 0,
}
  // No lap is left out, and none of the last 100 is pooled.
  claim 1 <= @entries.size <= 101 and @entries[0].lap >= 1
  claim @entries[0].lap == 1 or @entries.size == 101
  claim every k, entry in @entries {
    entry.lap == @entries[0].lap + k and entry.is_pooled == (k == 0 and entry.lap > 1)
  }
  // Each loss is in exactly one entry.
  claim every k, entry in @entries {
    entry.lost == entry.losses + (if k == 0 { 0 } else { @entries[k - 1].lost })
  }

// The marks that all the entries have on one patch of wall.
pub spec fn Run.marks_on(self, patch: Int) -> Int {
  require 0 <= patch < patch_count

  @entries.sum(entry => entry.marks[patch])
}

// The machine has just been given the run's first bunch.
pub fn Run.new(machine: Machine) -> Run {
  claim every patch in 0..patch_count { result.marks_on(patch) == 0 }

  first = Entry {
    design: machine.track.design(),
    pacer: machine.pacer,
    injected: machine.beam.circulating.size,
    circulating: machine.beam.circulating.size,
  }

  Run { entries: [first] }
}

pub fn Run.latest(self) -> read Entry { @entries[@entries.size - 1] }

// Adds what happened in the step that the machine has just taken.
pub fn Run.record(edit self, report: Report, machine: Machine) {
  claim every patch in 0..patch_count {
    @marks_on(patch) == old @marks_on(patch) + report.hits.count(hit => beam.patch_of(hit) == patch)
  }

  // The laps that have ended stay as they were.
  claim @entries.size == old @entries.size
  claim every k in 0..@entries.size - 1 { identical(@entries[k], (old @entries)[k]) }

  edit entry = @entries[@entries.size - 1]
  mark(edit entry.marks, report.hits)
  entry.losses += report.hits.size
  entry.lost += report.hits.size
  entry.delivered += report.leaving.size
  entry.circulating -= report.hits.size + report.leaving.size
  (entry.pacer, entry.score) = (machine.pacer, machine.score())
  if entry.losses > @worst_losses { (@worst_lap, @worst_losses) = (entry.lap, entry.losses) }
}

fn mark(edit marks: List<Int>, hits: [Hit]) {
  require marks.size == patch_count
  claim marks.size == patch_count and marks.sum() == old marks.sum() + hits.size
  claim every patch in 0..patch_count {
    marks[patch] == old marks[patch] + hits.count(hit => beam.patch_of(hit) == patch)
  }

  for hit in hits { marks[beam.patch_of(hit)] += 1 }
}

pub fn Run.keep_sketch(edit self, take sketch: Sketch) {
  @entries[@entries.size - 1].sketch = sketch
}

// `parting` is the portrait at the end of the lap before.
pub fn Run.begin_lap(edit self, take parting: Sketch) {
  @keep_sketch(parting)
  ended = @latest()
  @entries.push(Entry {
    ..ended,
    lap: ended.lap + 1,
    losses: 0,
    marks: List.filled(patch_count, 0),
    flags: Set(),
    sketch: Sketch(),
  })

  if @entries.size > kept_laps + 1 {
    earlier = @entries.remove(0)
    @entries[0].pool_with(earlier)
  }
}

fn Entry.pool_with(edit self, earlier: Entry) {
  claim @is_pooled and @lap == old @lap and @lost == old @lost
  claim @losses == old @losses + earlier.losses
  claim every patch in 0..patch_count { @marks[patch] == old @marks[patch] + earlier.marks[patch] }

  @is_pooled = true
  for patch, count in earlier.marks {
    invariant @marks.sum() == old @marks.sum() + earlier.marks[..patch].sum()
    invariant every at in 0..patch_count {
      @marks[at] == old @marks[at] + (if at < patch { earlier.marks[at] } else { 0 })
    }

    @marks[patch] += count
  }

  @losses += earlier.losses
  for flag in earlier.flags { _ = @flags.add(flag) }
}

pub fn Run.flag(edit self, flag: Flag) { _ = @entries[@entries.size - 1].flags.add(flag) }

pub fn Run.add_bunch(edit self, size: Size, pacer: Pacer) {
  @flag(:injected)
  edit entry = @entries[@entries.size - 1]
  entry.injected += size
  entry.circulating += size
  entry.pacer = pacer
}

pub fn Run.change_to(edit self, take changed: Design) {
  if @latest().design.layout != changed.layout { @flag(:rebuilt) }
  if @latest().design.knobs != changed.knobs { @flag(:turned) }
  @entries[@entries.size - 1].design = changed
}
