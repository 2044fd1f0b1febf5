// Scores, stars and the way to the next challenge.
import test_tabs { css, wait }
import ./visitor { open_page, tally }

with test_tabs

test "the Focus knob changes the lamp, and saves enough of the bunch to solve the first puzzle" {
  set_time_limit(3m)
  tab = open_page(frame_rate: 20)
  expect tab.is_visible("Near a resonance")
  expect tab.is_visible("Particles weave 2.34 times a lap, so errors add up every third lap.")
  tab.type("Focus knob", "1170")
  expect tab.is_visible("Unstable")
  tab.type("Focus knob", "1000")
  expect tab.is_visible("Stable")

  tab.click("Fast")
  while tally(tab).0 > 0 or tally(tab).3 == 0 { wait(1s) }
  (_, delivered, _, injected) = tally(tab)
  expect injected == 2400 and delivered >= 2160
  expect tab.is_visible("2.50× of 2.5× speed")
  expect tab.is_visible("{delivered / 24}% delivered. You solved Three arms!")
  expect tab.has_text(css("select"), "1. Three arms ★")
}

test "a bunch that's injected after a mend solves the puzzle, though the one before it is lost" {
  set_time_limit(3m)
  tab = open_page(frame_rate: 20)
  tab.click("Fast")
  wait(3s)
  tab.type("Focus knob", "1000")
  tab.click("Inject")
  while tally(tab).0 > 0 { wait(500ms) }
  expect tally(tab) == (0, 2400, 2400, 4800)
  expect tab.is_visible("100% delivered. You solved Three arms!")
}
