// The logbook, as a visitor meets it on the page.
import test_tabs { BrowserTab, css, open_tab, role, wait }
import vectors { vec2 }
import ./challenges
import ./visitor { beside, drag, hold_through, pace_in, point_at, tally, tap }

with test_tabs

fn playing(challenge: Str) -> BrowserTab {
  tab = open_tab("/")
  tab.set_frame_rate(20)
  tab.type("Challenge", challenge)
  tab.click("Fast")
  wait(100ms)
  tab
}

fn open_logbook(tab: BrowserTab) {
  tab.press("l")
  wait(100ms)
}

fn run_to_lap(tab: BrowserTab, lap: Int) {
  while not tab.is_visible("Lap {lap}") { wait(50ms) }
}

// This stops in the rest after the last of them.
fn finish_runs(tab: BrowserTab, count: Int) {
  for _ in 0..count {
    while tally(tab).0 == 0 { wait(200ms) }
    while tally(tab).0 > 0 { wait(200ms) }
  }
}

fn runs_in(tab: BrowserTab) -> List<Text> { tab.texts(css(".logbook option")) }

fn summary_in(tab: BrowserTab) -> Text { tab.texts(css(".summary")).join("") }

test "the button and the key each open and close the logbook" {
  tab = playing("1. Three arms")
  tab.click("Logbook")
  wait(100ms)
  expect runs_in(tab) == ["Run 1: Under way"] and pace_in(tab) == "Pause"
  expect summary_in(tab) == "Under way. No particles were lost."
  tab.press_in("Run", "l")
  expect runs_in(tab).is_empty() and pace_in(tab) == "Fast"

  open_logbook(tab)
  expect not tab.is_visible(css(".dials"))
  tab.click("Logbook")
  expect tab.is_visible(css(".dials"))

  // No frame comes between these two.
  for _ in 0..2 { tab.press("l") }
  wait(100ms)
  expect runs_in(tab).is_empty() and pace_in(tab) == "Fast"
}

test "each challenge keeps its own last five runs, and its best" {
  set_time_limit(3m)
  tab = playing("1. Three arms")
  tab.type("Focus knob", "1000")
  finish_runs(tab, 1)
  best = "Run 1: Scored {tally(tab).1 / 24}% (best)"
  tab.type("Focus knob", "1200")
  finish_runs(tab, 6)
  open_logbook(tab)
  kept = [7, 6, 5, 4, 3].map(number => "Run {number}: Scored 0%") + [best]
  expect runs_in(tab) == kept

  tab.type("Challenge", "2. Adrift")
  expect runs_in(tab).is_empty() and pace_in(tab) == "Fast"
  wait(100ms)
  run_to_lap(tab, 2)

  // Hairpins is passed over before it has had a frame.
  for challenge in ["3. Hairpins", "1. Three arms ★"] { tab.type("Challenge", challenge) }
  open_logbook(tab)
  expect runs_in(tab) == ["Run 8: Under way"] + kept
  tab.click("Next")
  open_logbook(tab)
  expect runs_in(tab) == ["Run 2: Under way", "Run 1: Stopped"]
}

test "nothing can be built, undone, nudged, injected or set running while the logbook is open" {
  set_time_limit(3m)
  (tab, ring) = (playing("1. Three arms"), challenges.layout_of(:three_arms))
  pace = each("Slow", "Pause")
  run_to_lap(tab, 3)
  tab.type("Timing", "40")
  tap(tab, beside(ring, 8, 0.0))
  tab.click(role(:button, pace))
  wait(100ms)
  before = tab.texts(css(".scroller"))

  open_logbook(tab)
  for key in ["i", "n", "n", "n", "n", "x", "p", "ctrl+z", "d", "3"] { tab.press(key) }
  drag(tab, beside(ring, 6, 0.0), beside(ring, 6, -2.0))
  for _ in 0..4 { tap(tab, vec2(0.0, -4.0)) }
  expect ["Pause", "Slow", "Normal", "Fast", "Nudge", "Inject"].all(
    button => tab.is_disabled(role(:button, button))
  )
  wait(10s)

  tab.press("l")
  expect tab.texts(css(".scroller")) == before and pace_in(tab) == pace
  expect tab.value("Strength") == "44" and tab.is_disabled("Redo")
  tab.click("Undo")
  expect tab.value("Timing") == "45" and tab.is_disabled("Undo")

  // Nothing was saved up for later, either. Four nudges would have lost hundreds.
  tab.click("Normal")
  wait(1s)
  expect tally(tab) == (2400, 0, 0, 2400)
}

test "opening the logbook lets go of a bend or a knob, as one step" {
  (tab, ring) = (playing("1. Three arms"), challenges.layout_of(:three_arms))
  given = tab.texts(css(".lamp"))
  if each(true, false) {
    hold_through(tab, "Focus knob", [0.59, 0.3])
  } else {
    point_at(tab, beside(ring, 6, 0.0))
    tab.pointer_down()
    point_at(tab, beside(ring, 6, -2.0))
  }

  held = tab.texts(css(".lamp"))
  open_logbook(tab)
  tab.pointer_up()
  tab.press("l")
  point_at(tab, beside(ring, 6, 0.0))
  expect tab.texts(css(".lamp")) == held and held != given
  tab.click("Undo")
  expect tab.texts(css(".lamp")) == given and tab.is_disabled("Undo")
}
