// The page's state for the logbooks: what each challenge's holds, and where the visitor is looking.
import ./challenges { Challenge }
import ./logbook/chart { Chart }
import ./logbook/flashback { Flashback }
import ./logbook/logbook { Logbook, Record }
import ./logbook/run { Run }

var logbooks = Map<Challenge, Logbook>()

pub var is_open = false

// The runs to choose from, with the oldest first. They come a frame after the logbook opens, since
// the exhibit has to hand over the one that's under way.
pub var records: List<Record> = []
pub var run_position = 0
pub var entry_position = 0

pub live is_waiting_for_runs = @is_open and @records.is_empty()
pub live chosen = @records.get(@run_position)
pub live shown = @chosen.map(record => Flashback.of(record.run, @entry_position))

pub live plot = @chosen.map(record => {
  if @run_position == 0 {
    Chart.of(record.run, none)
  } else {
    Chart.of(record.run, @records[@run_position - 1].run.value)
  }
})

pub fn file_finished(challenge: Challenge, take ended: Run) {
  @logbooks.get_or_insert(challenge, Logbook()).file_finished(ended)
}

pub fn file_stopped(challenge: Challenge, take ended: Run) {
  @logbooks.get_or_insert(challenge, Logbook()).file_stopped(ended)
}

pub fn is_best(challenge: Challenge, record: Record) -> Bool {
  @logbooks.get(challenge) is some(book) and book.is_best(record)
}

pub fn open() { @is_open = true }

pub fn close() { (@is_open, @records) = (false, []) }

// Fills the open logbook with a challenge's runs, and chooses the newest.
pub fn list_runs(challenge: Challenge, take under_way: Run?) {
  book = @logbooks.get(challenge) else Logbook()
  @records = book.records
  if take under_way is some(so_far) { @records.push(book.next_record(so_far)) }

  // There's always one, since the ring is only empty after a run has been filed.
  choose_run(@records.size - 1)
}

pub fn choose_run(position: Int) {
  (@run_position, @entry_position) = (position, @records[position].run.entries.size - 1)
}

pub fn choose_entry(position: Int) { @entry_position = position }
