// Wiping, as a visitor meets it on the page.
import test_tabs { BrowserTab, css, role, wait }
import ./visitor { finish_runs, open_logbook, pace_in, playing, run_to_lap, tally }

with test_tabs

// The tests run at 20 frames a second.
const one_frame = 50ms

fn wipe(tab: BrowserTab) {
  tab.click("Wipe")
  wait(one_frame)
}

test "a wipe in Bare floor's rest zeroes the counts, and the next bunch comes on time" {
  set_time_limit(3m)
  tab = playing("Free play: Bare floor")
  finish_runs(tab, 1)
  while tally(tab) != (0, 0, 4800, 4800) { wait(one_frame) }
  wait(1s)
  wipe(tab)
  expect tally(tab) == (0, 0, 0, 0)
  wait(1900ms)
  expect tally(tab) == (0, 0, 0, 0)
  wait(2 * one_frame)
  expect tally(tab) == (2400, 0, 0, 2400)
  finish_runs(tab, 1)
  expect tally(tab) == (0, 0, 2400, 2400)
}

test "after a mend and a wipe, Three arms has a perfect count and its star" {
  set_time_limit(3m)
  tab = playing("1. Three arms")
  finish_runs(tab, 1)
  tab.type("Focus knob", "1000")
  tab.press("w")
  wait(one_frame)
  expect tally(tab) == (0, 0, 0, 0) and tab.value("Focus knob") == "1000"
  expect tab.has_text(css(".goal"), "Your best is 55%.")
  finish_runs(tab, 1)
  expect tally(tab) == (0, 2400, 0, 2400) and tab.has_text(css(".goal"), "Your best is 100%.")
  expect tab.has_text(css("select"), "1. Three arms ★")
}

test "a wipe in a pause is no step for Undo, and doesn't use up Redo" {
  set_time_limit(3m)
  tab = playing("1. Three arms")
  finish_runs(tab, 1)
  tab.click("Pause")
  tab.type("Focus knob", "1000")
  tab.click("Undo")
  wipe(tab)
  expect tally(tab) == (0, 0, 0, 0) and pace_in(tab) == "Pause" and tab.is_disabled("Undo")
  for (button, focus) in [("Redo", "1000"), ("Undo", "1090")] {
    tab.click(button)
    wait(one_frame)
    expect tab.value("Focus knob") == focus and tally(tab) == (0, 0, 0, 0)
  }

  before = tab.screen()
  wipe(tab)
  expect tab.screen() == before
}

test "a wipe in mid-run counts on from the survivors, and the whole bunch is still scored" {
  set_time_limit(3m)
  (tab, chosen) = (playing("1. Three arms"), each("Pause", "Slow", "Fast"))
  for key in ["d", "d"] { tab.press_in("Next", key) }
  while tally(tab).2 < 100 { wait(one_frame) }
  tab.click(role(:button, chosen))
  (survivors, rest) = (tally(tab).0, tab.texts(css(".lamp, .toolbox, .dials")))
  wipe(tab)
  expect tally(tab).3 == survivors and pace_in(tab) == chosen
  expect tab.is_visible("Reach") and tab.texts(css(".lamp, .toolbox, .dials")) == rest

  tab.click(role(:button, "Fast"))
  finish_runs(tab, 1)
  expect tally(tab).3 == survivors and tally(tab).1 / 24 == 55
  expect tab.has_text(css(".goal"), "Your best is 55%.")
}

// All that the logbook says and charts, from the last of Out of order's seven laps to the first.
fn read_logbook(tab: BrowserTab) -> List<Text> {
  open_logbook(tab)
  expect tab.has_text(css(".summary"), "The worst lap was lap 2,")
  expect tally(tab) == (0, 0, 2400, 2400) and tab.count(css(".chart .flag")) == 0
  var pages: List<Text> = [
    tab.attribute(css(".chart .circulating"), "points") else panic("it has a line"),
  ]
  for _ in 0..7 {
    pages.push(tab.screen())
    tab.press("left")
  }

  tab.press("l")
  pages
}

test "the logbook reads the same after a wipe in the rest, or in each lap too" {
  set_time_limit(3m)
  plain = playing("5. Out of order")
  finish_runs(plain, 1)
  unwiped = read_logbook(plain)
  plain.close()

  tab = playing("5. Out of order")
  for lap in 1..=each(0, 6) {
    run_to_lap(tab, lap)
    wipe(tab)
  }

  finish_runs(tab, 1)
  wipe(tab)
  expect read_logbook(tab) == unwiped
  wait(one_frame)
  expect tally(tab) == (0, 0, 0, 0)
}

test "nothing is wiped while the logbook is open, or once it has closed" {
  tab = playing("5. Out of order")
  finish_runs(tab, 1)
  expect tab.is_visible("Wipe")
  open_logbook(tab)
  expect not tab.is_visible("Wipe")
  for key in ["w", "l"] { tab.press(key) }
  wait(one_frame)
  expect tally(tab) == (0, 0, 2400, 2400)
  finish_runs(tab, 1)
  expect tally(tab) == (0, 0, 4800, 4800)
}

test "a wipe isn't lost if the logbook opens before the next frame" {
  tab = playing("5. Out of order")
  finish_runs(tab, 1)
  tab.press("w")
  open_logbook(tab)
  expect tally(tab) == (0, 0, 2400, 2400)
  tab.press("l")
  expect tally(tab) == (0, 0, 0, 0)
}
