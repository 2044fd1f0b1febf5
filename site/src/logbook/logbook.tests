import ./samples { losing }

// A run that has no score is stopped.
fn after(scores: [Int?]) -> Logbook {
  var book = Logbook()
  two_laps = losing([0, 0])
  for score in scores {
    if score is some(percent) {
      book.file(:finished(percent), two_laps)
    } else {
      book.file_stopped(two_laps)
    }
  }

  book
}

fn Logbook.numbers(self) -> List<Int> { @records.map(record => record.number) }

test "of seven equal runs, the last five are kept" {
  expect after([0, 0, 0, 0, 0, 0, 0]).numbers() == [3, 4, 5, 6, 7]
}

test "the best run is kept however old, until one equals it" {
  expect after([98, 0, 0, 0, 0, 0, 0]).numbers() == [1, 3, 4, 5, 6, 7]
  expect after([98, 0, 0, 0, 0, 0, 0, 98]).numbers() == [4, 5, 6, 7, 8]
}

test "a stopped run doesn't equal a score of 0%" {
  expect after([0, none, none, none, none, none, none]).numbers() == [1, 3, 4, 5, 6, 7]
}

test "a run that's stopped in its first lap is dropped, but one that finishes in it isn't" {
  var book = Logbook()
  book.file_stopped(losing([5]))
  expect book.records.is_empty() and book.next_record(losing([0])).number == 1
  book.file_finished(losing([2400]))
  expect book.records.map(record => record.outcome) == [:finished(0)]
}

// These are few, so that many are equal.
type Score = Int where 0 <= it <= 3

test "a logbook has the last five runs and the latest of the best" (drawn: List<Score?>) {
  scores: List<Int?> = drawn.map(score => score.map(percent => Int(percent)))
  top = scores.filter_map(score => score).max()
  best = scores.find_last_where(score => score is not none and score == top).map(at => at + 1)

  book = after(scores)
  expect book.numbers() == List
    .filled_by(scores.size, k => k + 1)
    .filter(number => number > scores.size - 5 or best == number)
  expect book.records.all(record => book.is_best(record) == (best == record.number))
}
