// Where everything goes on a run's chart, which has a column for each entry. y runs down.
import ../physics/source { bunch_size }
import ./run { Entry, Run, kept_laps }

pub const width = 340.0
pub const height = 90.0

// The flags have this much of the top to themselves.
pub const flag_height = 10.0

// Even one loss shows.
const shortest_bar = 1.0

pub data Column { left: F64, bar_height: F64, is_pooled: Bool, has_flag: Bool }

// The lines are the numbers circulating, at the start of a run and at the end of each entry.
pub data Chart {
  columns: List<Column>,
  column_width: F64,
  last_lap: Int,
  line: List<(F64, F64)>,
  previous_line: List<(F64, F64)>,
}

// Both runs share this. `first_lap` is the one that the first column ends with.
data Scale { first_lap: Int, column_width: F64, most_circulating: Int }

pub fn Chart.of(shown: Run, previous: read Run?) -> Chart {
  // A longer run behind it gets as much room as a run can need.
  first_lap = shown.entries[0].lap
  previous_laps = previous.map(it => it.latest().lap) else 0
  last_lap = max(shown.latest().lap, min(previous_laps, first_lap + kept_laps))
  column_width = width / F64(last_lap - first_lap + 1)
  most_circulating = max(peak_of(shown), previous.map(it => peak_of(it)) else 0)
  scale = Scale { first_lap, column_width, most_circulating }

  columns = shown.entries.map(entry => Column {
    left: F64(entry.lap - first_lap) * column_width,
    bar_height: bar_height(entry, shown.worst_losses),
    is_pooled: entry.is_pooled,
    has_flag: not entry.flags.is_empty(),
  })

  previous_line = previous.map(it => scale.line_of(it)) else []
  Chart { columns, column_width, last_lap, line: scale.line_of(shown), previous_line }
}

fn peak_of(kept: Run) -> Int {
  max(bunch_size, kept.entries.map(entry => entry.circulating).max() else panic("a run has a lap"))
}

// A pool's total would dwarf every other bar, so it gets the average of its laps.
fn bar_height(entry: Entry, worst_losses: Int) -> F64 {
  if entry.losses == 0 { return 0.0 }
  per_lap = F64(entry.losses) / F64(if entry.is_pooled { entry.lap } else { 1 })
  max((height - flag_height) * per_lap / F64(worst_losses), shortest_bar)
}

fn Scale.line_of(self, kept: Run) -> List<(F64, F64)> {
  [@point(0, bunch_size)] + kept.entries.map(entry => @point(entry.lap, entry.circulating))
}

fn Scale.point(self, lap: Int, circulating: Int) -> (F64, F64) {
  columns = if lap < @first_lap { F64(lap) / F64(@first_lap) } else { F64(lap - @first_lap + 1) }
  share = F64(circulating) / F64(@most_circulating)
  (columns * @column_width, height - (height - flag_height) * share)
}
