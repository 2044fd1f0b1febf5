import ./samples { losing }

test "a flashback's walls have the losses up to its lap, pooled ones too, and no later ones" {
  (position, lap) = each((0, 20), (3, 23), (100, 120))
  shown = Flashback.of(losing(List.filled(120, 2)), position)
  expect shown.entry.lap == lap
  expect shown.marks_so_far == List.filled_by(patch_count, at => if 1 <= at <= lap { 2 } else { 0 })
}
