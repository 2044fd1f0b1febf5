// The runs that a challenge keeps: its last few, and its best however old.
import ./run { Run }

pub const kept_runs = 5

pub type Outcome = under_way | stopped | finished(score: Int)

// A challenge's runs are numbered from 1. One that's dropped gets no number.
pub data Record { key number: Int, outcome: Outcome, run: Frozen<Run> }

// The runs that have ended, with the oldest first.
pub type Logbook { pub readonly records: List<Record> = [], best: Best? = none, filed: Int = 0 }

data Best { number: Int, score: Int }

pub fn Logbook.new() -> Logbook { Logbook {} }

pub fn Logbook.is_best(self, record: Record) -> Bool { @best?.number == record.number }

pub fn Logbook.file_finished(edit self, take ended: Run) {
  @file(:finished(ended.latest().score), ended)
}

pub fn Logbook.file_stopped(edit self, take ended: Run) {
  if ended.latest().lap > 1 { @file(:stopped, ended) }
}

fn Logbook.file(edit self, outcome: Outcome, take ended: Run) {
  @filed += 1
  @records.push(Record { number: @filed, outcome, run: Frozen.of(ended) })
  if outcome is :finished(score) and score >= (@best?.score else score) {
    @best = Best { number: @filed, score }
  }

  (last_dropped, best) = (@filed - kept_runs, @best?.number)
  @records.retain(record => record.number > last_dropped or best == record.number)
}

// The run that's under way, with the number that it will be filed under.
pub fn Logbook.next_record(self, take so_far: Run) -> Record {
  Record { number: @filed + 1, outcome: :under_way, run: Frozen.of(so_far) }
}
