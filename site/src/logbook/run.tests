import ./samples { losing }

test "the worst lap is the earliest of those that lost most" {
  run = losing([0, 3, 9, 2, 9])
  expect (run.worst_lap, run.worst_losses) == (3, 9)
}

test "a run keeps its last 100 laps, and pools the earlier ones with their marks" {
  (laps, entries, first) = each((100, 100, 1), (101, 101, 1), (102, 101, 2), (250, 101, 150))
  run = losing(List.filled(laps, 2))
  expect run.entries.map(entry => entry.lap) == List.filled_by(entries, k => first + k)
  expect run.entries[0].is_pooled == (first > 1)
    and not run.entries[1..].any(entry => entry.is_pooled)
  expect run.entries[0].losses == run.entries[0].lost == 2 * first
  expect run.entries[0].marks
    == List.filled_by(patch_count, at => if 1 <= at <= first { 2 } else { 0 })
}

test "the pool is never the worst lap, though one of its laps can be" {
  worst = each(7, 140)
  run = losing(List.filled_by(150, k => if k + 1 == worst { 5 } else { 2 }))
  expect (run.worst_lap, run.worst_losses) == (worst, 5)
}

test "the pool keeps its laps' flags" {
  var run = losing([0])
  run.flag(:nudged)
  for _ in 0..120 { run.begin_lap(Sketch()) }
  expect run.entries[0].flags.has(:nudged) and run.entries.sum(entry => entry.flags.size) == 1
}
