// The end of one lap, as the page shows it. The panel and the stage both go by this.
import ../physics/beam { patch_count }
import ../physics/optics { Optics }
import ../physics/track { Track }
import ../scene/portrait { Portrait }
import ./run { Entry, Run }

// `marks_so_far` counts the run's losses so far on each patch of wall.
pub type Flashback {
  pub readonly entry: Entry,
  pub readonly track: Track,
  pub readonly optics: Optics,
  pub readonly marks_so_far: List<Int>,
  pub readonly portrait: Portrait,
}
  // The magnets are the lap's own, and the lamp is worked out from them.
  claim @track.layout == @entry.design.layout and @track.knobs == @entry.design.knobs
  claim identical(@optics, Optics.of(@track))
  claim (@optics.lamp() is :red) == optics.is_unstable(@track)

pub fn Flashback.of(kept: Run, position: Int) -> Flashback {
  require 0 <= position < kept.entries.size
  claim identical(result.entry, kept.entries[position])

  (entry, so_far) = (kept.entries[position], kept.entries[..position + 1])
  marks_so_far = List.filled_by(patch_count, patch => so_far.sum(it => it.marks[patch]))
  magnets = Track.of(entry.design)
  Flashback {
    entry,
    optics: Optics.of(magnets),
    track: magnets,
    marks_so_far,
    portrait: entry.sketch.portrait(),
  }
}
