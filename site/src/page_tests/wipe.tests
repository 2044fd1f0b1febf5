// Wiping, as a visitor meets it on the page.
import test_tabs { BrowserTab, TestColor, css, role, wait }
import vectors { vec2 }
import ../challenges { Challenge }
import ../physics/beam
import ../physics/shape { Shape }
import ../scene/glows
import ./visitor {
  brightness, color_at, draw_frames, finish_runs, open_logbook, open_running_fast, pace_in,
  run_to_lap, select_socket, tally,
}

with test_tabs

// The tests run at 20 frames a second.
const one_frame = 50ms

fn wipe(tab: BrowserTab) {
  tab.click("Wipe")
  wait(one_frame)
}

test "a wipe in Bare floor's rest zeroes the counts, and the next bunch comes on time" {
  set_time_limit(3m)
  tab = open_running_fast("Free play: Bare floor")
  finish_runs(tab, 1)
  while tally(tab) != (0, 0, 4800, 4800) { wait(one_frame) }
  wait(1s)
  wipe(tab)
  expect tally(tab) == (0, 0, 0, 0)
  wait(1900ms)
  expect tally(tab) == (0, 0, 0, 0)
  wait(2 * one_frame)
  expect tally(tab) == (2400, 0, 0, 2400)
  finish_runs(tab, 1)
  expect tally(tab) == (0, 0, 2400, 2400)
}

test "after a mend and a wipe, Three arms has a perfect count and its star" {
  set_time_limit(3m)
  tab = open_running_fast("1. Three arms")
  finish_runs(tab, 1)
  tab.type("Focus knob", "1000")
  tab.press("w")
  wait(one_frame)
  expect tally(tab) == (0, 0, 0, 0) and tab.value("Focus knob") == "1000"
  expect tab.has_text(css(".goal"), "Your best is 55%.")
  finish_runs(tab, 1)
  expect tally(tab) == (0, 2400, 0, 2400) and tab.has_text(css(".goal"), "Your best is 100%.")
  expect tab.has_text(css("select"), "1. Three arms ★")
}

test "a wipe in a pause is no step for Undo, and doesn't use up Redo" {
  set_time_limit(3m)
  tab = open_running_fast("1. Three arms")
  finish_runs(tab, 1)
  tab.click("Pause")
  tab.type("Focus knob", "1000")
  tab.click("Undo")
  wipe(tab)
  expect tally(tab) == (0, 0, 0, 0) and pace_in(tab) == "Pause" and tab.is_disabled("Undo")
  for (button, focus) in [("Redo", "1000"), ("Undo", "1090")] {
    tab.click(button)
    wait(one_frame)
    expect tab.value("Focus knob") == focus and tally(tab) == (0, 0, 0, 0)
  }

  before = tab.screen()
  wipe(tab)
  expect tab.screen() == before
}

test "a wipe in mid-run counts on from the survivors, and the whole bunch is still scored" {
  set_time_limit(3m)
  (tab, chosen) = (open_running_fast("1. Three arms"), each("Pause", "Slow", "Fast"))
  tab.focus("Next")
  select_socket(tab, 2)
  while tally(tab).2 < 100 { wait(one_frame) }
  tab.click(role(:button, chosen))
  (survivors, rest) = (tally(tab).0, tab.texts(css(".lamp, .toolbox, .dials")))
  wipe(tab)
  expect tally(tab).3 == survivors and pace_in(tab) == chosen
  expect tab.is_visible("Reach") and tab.texts(css(".lamp, .toolbox, .dials")) == rest

  tab.click(role(:button, "Fast"))
  finish_runs(tab, 1)
  expect tally(tab).3 == survivors and tally(tab).1 / 24 == 55
  expect tab.has_text(css(".goal"), "Your best is 55%.")
}

// All that the logbook says and charts, from the last of Out of order's seven laps to the first.
fn read_logbook(tab: BrowserTab) -> List<Text> {
  open_logbook(tab)
  expect tab.has_text(css(".summary"), "The worst lap was lap 2,")
  expect tally(tab) == (0, 0, 2400, 2400) and tab.count(css(".chart .flag")) == 0
  var pages: List<Text> = [
    tab.attribute(css(".chart .circulating"), "points") else panic("it has a line"),
  ]
  for _ in 0..7 {
    pages.push(tab.screen())
    tab.press("left")
  }

  tab.press("l")
  pages
}

test "the logbook reads the same after a wipe in the rest, or in each lap too" {
  set_time_limit(3m)
  plain = open_running_fast("5. Out of order")
  finish_runs(plain, 1)
  unwiped = read_logbook(plain)
  plain.close()

  tab = open_running_fast("5. Out of order")
  for lap in 1..=each(0, 6) {
    run_to_lap(tab, lap)
    wipe(tab)
  }

  finish_runs(tab, 1)
  wipe(tab)
  expect read_logbook(tab) == unwiped
  wait(one_frame)
  expect tally(tab) == (0, 0, 0, 0)
}

test "nothing is wiped while the logbook is open, or once it has closed" {
  tab = open_running_fast("5. Out of order")
  finish_runs(tab, 1)
  expect tab.is_visible("Wipe")
  open_logbook(tab)
  expect not tab.is_visible("Wipe")
  for key in ["w", "l"] { tab.press(key) }
  wait(one_frame)
  expect tally(tab) == (0, 0, 2400, 2400)
  finish_runs(tab, 1)
  expect tally(tab) == (0, 0, 4800, 4800)
}

test "a wipe isn't lost if the logbook opens before the next frame" {
  tab = open_running_fast("5. Out of order")
  finish_runs(tab, 1)
  tab.press("w")
  open_logbook(tab)
  expect tally(tab) == (0, 0, 2400, 2400)
  tab.press("l")
  expect tally(tab) == (0, 0, 0, 0)
}

// ## The picture

// How many of 48 places on the two walls are orange or white-hot, and not the steel's own blue.
fn glows_in(tab: BrowserTab, challenge: Challenge) -> Int {
  draw_frames(tab, time: 2 * one_frame)
  shape = Shape.of(challenges.layout_of(challenge))
  places = List.filled_by(48, k => glows.place_of(beam.middle_of(k * 36 + 12), shape))
  places.map(at => color_at(tab, at)).count(color => color.r > color.b + 30)
}

fn portrait_in(tab: BrowserTab) -> List<TestColor> {
  List.filled_by(16, k => color_at(tab, vec2(0.2, 0.1) * F64(k - 8)))
}

test "a paused wipe cleans the walls at once, for good, and leaves the portrait" {
  set_time_limit(20m)
  tab = open_running_fast("1. Three arms", has_gpu: true)
  finish_runs(tab, 1)
  tab.click("Pause")
  tab.type("Focus knob", "1000")
  tab.click("Undo")
  expect glows_in(tab, :three_arms) > 3
  portrait = portrait_in(tab)
  expect portrait.any(color => brightness(color) > 350)

  for button in ["Wipe", "Redo", "Undo", "Wipe"] {
    tab.click(button)
    expect glows_in(tab, :three_arms) == 0 and portrait_in(tab) == portrait
  }

  // A perfect run leaves them clean.
  for button in ["Redo", "Fast"] { tab.click(button) }
  finish_runs(tab, 1)
  expect glows_in(tab, :three_arms) == 0
}

test "the logbook keeps the glows that are wiped, and later losses glow as usual" {
  set_time_limit(5m)
  tab = open_running_fast("5. Out of order", has_gpu: true)
  finish_runs(tab, 1)
  open_logbook(tab)
  recorded = glows_in(tab, :out_of_order)
  for key in ["w", "l"] { tab.press(key) }
  expect recorded > 3 and glows_in(tab, :out_of_order) > 3

  wipe(tab)
  open_logbook(tab)
  expect glows_in(tab, :out_of_order) == recorded
  tab.press("l")
  expect glows_in(tab, :out_of_order) == 0
  finish_runs(tab, 1)
  expect glows_in(tab, :out_of_order) > 3
}

test "Bare floor's walls are clean after a wipe, and glow again after the next run" {
  set_time_limit(5m)
  tab = open_running_fast("Free play: Bare floor", has_gpu: true)
  finish_runs(tab, 2)
  expect glows_in(tab, :bare_floor) > 3
  wipe(tab)
  expect glows_in(tab, :bare_floor) == 0
  finish_runs(tab, 1)
  expect glows_in(tab, :bare_floor) > 3
}
