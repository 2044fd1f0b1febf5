// The logbook, as a visitor meets it on the page.
import test_tabs { BrowserTab, css, role, wait }
import vectors { vec2 }
import ../challenges
import ../exhibit { Exhibit }
import ../physics/beam { patch_count }
import ../physics/shape { Point }
import ../physics/track { Track }
import ../scene/glows
import ./visitor {
  beside, brightest_near, brightness, color_at, drag, draw_frames, events_in, finish_runs,
  hold_through, lamp_color, open_logbook, open_page, open_running_fast, pace_in, point_at,
  put_in_socket, run_to_lap, tally, tap,
}

with test_tabs

fn runs_in(tab: BrowserTab) -> List<Text> { tab.texts(css(".logbook option")) }

fn summary_in(tab: BrowserTab) -> Text { tab.texts(css(".summary")).join("") }

test "the button and the key each open and close the logbook" {
  tab = open_running_fast("1. Three arms")
  tab.click("Logbook")
  wait(100ms)
  expect runs_in(tab) == ["Run 1: Under way"] and pace_in(tab) == "Pause"
  expect summary_in(tab) == "Under way. No particles were lost."
  tab.press_in("Run", "l")
  expect runs_in(tab).is_empty() and pace_in(tab) == "Fast"

  open_logbook(tab)
  expect not tab.is_visible(css(".dials"))
  tab.click("Logbook")
  expect tab.is_visible(css(".dials"))

  // No frame comes between these two.
  for _ in 0..2 { tab.press("l") }
  wait(100ms)
  expect runs_in(tab).is_empty() and pace_in(tab) == "Fast"
}

test "each challenge keeps its own last five runs, and its best" {
  set_time_limit(3m)
  tab = open_running_fast("1. Three arms")
  tab.type("Focus knob", "1000")
  finish_runs(tab, 1)
  best = "Run 1: Scored {tally(tab).1 / 24}% (best)"
  tab.type("Focus knob", "1200")
  finish_runs(tab, 6)
  open_logbook(tab)
  kept = [7, 6, 5, 4, 3].map(number => "Run {number}: Scored 0%") + [best]
  expect runs_in(tab) == kept

  tab.type("Challenge", "2. Adrift")
  expect runs_in(tab).is_empty() and pace_in(tab) == "Fast"
  wait(100ms)
  run_to_lap(tab, 2)

  // Hairpins is passed over before it has had a frame.
  for challenge in ["3. Hairpins", "1. Three arms ★"] { tab.type("Challenge", challenge) }
  open_logbook(tab)
  expect runs_in(tab) == ["Run 8: Under way"] + kept
  tab.click("Next")
  open_logbook(tab)
  expect runs_in(tab) == ["Run 2: Under way", "Run 1: Stopped"]
}

test "nothing can be built, undone, nudged, injected or set running while the logbook is open" {
  set_time_limit(3m)
  (tab, layout) = (open_running_fast("1. Three arms"), challenges.layout_of(:three_arms))
  pace = each("Slow", "Pause")
  run_to_lap(tab, 3)
  tab.type("Timing", "40")
  tap(tab, beside(layout, 8, 0.0))
  tab.click(role(:button, pace))
  wait(100ms)
  before = tab.texts(css(".scroller"))

  open_logbook(tab)

  // Among other things, these would remove the lens in socket 8 and put a spread in socket 1.
  for key in ["left", "home", "right", "i", "n", "n", "n", "n", "x", "p", "ctrl+z", "d", "3"] {
    tab.press(key)
  }

  drag(tab, beside(layout, 6, 0.0), beside(layout, 6, -2.0))
  for _ in 0..4 { tap(tab, vec2(0.0, -4.0)) }
  expect ["Pause", "Slow", "Normal", "Fast"].all(button => tab.is_disabled(role(:button, button)))
  expect tab.texts(css(".transport > button")) == ["Use this ring", "Logbook"]
  wait(10s)

  tab.press("l")
  expect tab.texts(css(".scroller")) == before and pace_in(tab) == pace
  expect tab.value("Strength") == "44" and tab.is_disabled("Redo")
  tab.click("Undo")
  expect tab.value("Timing") == "45" and tab.is_disabled("Undo")

  // Nothing was saved up for later, either. Four nudges would have lost hundreds.
  tab.click("Normal")
  wait(1s)
  expect tally(tab) == (2400, 0, 0, 2400)
}

test "opening the logbook lets go of a bend or a knob, as one step" {
  (tab, layout) = (open_running_fast("1. Three arms"), challenges.layout_of(:three_arms))
  given = tab.texts(css(".lamp"))
  if each(true, false) {
    hold_through(tab, "Focus knob", [0.59, 0.3])
  } else {
    point_at(tab, beside(layout, 6, 0.0))
    tab.pointer_down()
    point_at(tab, beside(layout, 6, -2.0))
  }

  held = tab.texts(css(".lamp"))
  open_logbook(tab)
  tab.pointer_up()
  tab.press("l")
  point_at(tab, beside(layout, 6, 0.0))
  expect tab.texts(css(".lamp")) == held and held != given
  tab.click("Undo")
  expect tab.texts(css(".lamp")) == given and tab.is_disabled("Undo")
}

// The slider counts entries from 0, so this is for a run that has no pool.
fn rewind_to(tab: BrowserTab, lap: Int) {
  tab.type("Lap", "{lap - 1}")
  expect tab.attribute("Lap", "aria-valuetext") == "Lap {lap}" and tab.is_visible("Lap {lap}")
}

fn lap_count(tab: BrowserTab) -> Int {
  (tab.attribute("Lap", "max")?.to_int() else panic("the slider has an end")) + 1
}

// Each lap of the chosen run that has a flag, and its words.
fn flags_in(tab: BrowserTab) -> List<(Int, Text)> {
  var flags = List<(Int, Text)>()
  for lap in 1..=lap_count(tab) {
    rewind_to(tab, lap)
    events = events_in(tab)
    if events.cut_text(". ").1 is some(words) { flags.push((lap, words)) }
  }

  flags
}

test "Out of order rewinds to its worst lap" {
  tab = open_running_fast("5. Out of order")
  finish_runs(tab, 1)
  open_logbook(tab)
  expect summary_in(tab) == "Scored 0%. The worst lap was lap 2, which lost 1,127."
  expect tab.is_visible("Lap 7") and tally(tab) == (0, 0, 2400, 2400)

  // The slider has the focus.
  for _ in 0..5 { tab.press("left") }
  expect events_in(tab) == "Lap 2 lost 1,127." and tally(tab) == (417, 0, 1983, 2400)
  expect tab.texts(css(".lamp.red h2")) == ["Unstable"]
}

test "Hairpins rewinds to the speed and the warning that it had" {
  set_time_limit(3m)
  tab = open_running_fast("3. Hairpins")
  finish_runs(tab, 1)
  tab.type("Timing", "0")
  open_logbook(tab)
  rewind_to(tab, 33)
  expect tab.texts(css(".speed span")) == ["Lap 33", "1.99× of 2.5× speed"]
  expect tab.texts(css(".lamp .warning")) == ["The sharpest bend will give way at 1.83× speed."]
  expect tab.texts(css(".settings span"))
    == ["Focus 95.0%", "Timing 45%", "Crowding 30%", "Flaws 30%"]
  rewind_to(tab, 17)
  expect events_in(tab) == "Lap 17 lost none."
}

test "a knob that's turned in lap 10 flags that lap, and changes the lamp from there on" {
  set_time_limit(3m)
  tab = open_running_fast("1. Three arms")
  run_to_lap(tab, 10)
  tab.type("Focus knob", "1000")
  finish_runs(tab, 1)
  open_logbook(tab)
  expect summary_in(tab).starts_with("Scored 98%.") and flags_in(tab) == [(10, "A knob changed.")]
  rewind_to(tab, 10)
  expect tab.is_visible("Focus 100.0%") and tab.texts(css(".lamp:not(.amber) h2")) == ["Stable"]
  rewind_to(tab, 9)
  expect tab.is_visible("Focus 109.0%") and tab.texts(css(".lamp.amber h2")) == ["Near a resonance"]

  tab.click("Use this ring")
  expect runs_in(tab).is_empty() and tab.value("Focus knob") == "1090"
  tab.click("Undo")
  expect tab.value("Focus knob") == "1000"
}

test "using a ring is one step for its parts and knobs, or none, and the beam carries on" {
  tab = open_running_fast("1. Three arms")
  given = tab.texts(css(".lamp, .dials output"))
  run_to_lap(tab, 2)
  open_logbook(tab)
  tab.click("Use this ring")
  expect tab.is_disabled("Undo") and pace_in(tab) == "Fast"

  tab.press("p")
  put_in_socket(tab, 3, :spread)
  tab.type("Timing", "20")
  changed = tab.texts(css(".lamp, .dials output"))
  open_logbook(tab)
  rewind_to(tab, 1)
  tab.click("Use this ring")
  wait(1s)
  expect tab.texts(css(".lamp, .dials output")) == given and pace_in(tab) == "Pause"
  expect tab.is_visible("Lap 2") and tally(tab) == (2400, 0, 0, 2400)
  tab.click("Undo")
  expect tab.texts(css(".lamp, .dials output")) == changed
}

test "each of Bare floor's runs has its own sweep and its own counts" {
  set_time_limit(3m)
  tab = open_running_fast("Free play: Bare floor")
  finish_runs(tab, 7)
  open_logbook(tab)
  expect runs_in(tab) == ["Run 7: Scored 0% (best)"] + [6, 5, 4, 3].map(n => "Run {n}: Scored 0%")
  for label in runs_in(tab) {
    tab.type("Run", label)
    expect tally(tab) == (0, 0, 2400, 2400)
    expect flags_in(tab).map(((_, words)) => words) == ["A sweep began."]
  }

  tab.press("l")
  expect tally(tab) == (0, 0, 16_800, 16_800)
  while tally(tab).0 == 0 { wait(50ms) }
  open_logbook(tab)
  expect runs_in(tab).size == 6 and runs_in(tab)[0] == "Run 8: Under way"
  expect tally(tab) == (2400, 0, 0, 2400) and events_in(tab) == "Lap 1 lost none."
}

test "an Inject in mid-run begins the next lap, and starting over stops the run" {
  tab = open_running_fast("Free play: Roller coaster")
  run_to_lap(tab, 3)
  tab.click("Inject")
  wait(50ms)
  run_to_lap(tab, 2)
  for _ in 0..2 {
    tab.click(role(:button, "Start over"))
    open_logbook(tab)
    expect runs_in(tab) == ["Run 2: Under way", "Run 1: Stopped"]
  }

  tab.type("Run", "Run 1: Stopped")
  expect tab.is_visible("Lap 5") and tab.value("Lap") == "4"
  expect tally(tab).0 > 4000 and tally(tab).3 == 4800
  expect flags_in(tab) == [(4, "Another bunch was injected.")]
  for (lap, injected) in [(3, 2400), (4, 4800)] {
    rewind_to(tab, lap)
    expect tally(tab).3 == injected
  }
}

test "a stopped run ends with its own ring, and not the one that replaced it" {
  tab = open_running_fast("1. Three arms")
  put_in_socket(tab, 3, :twist)
  tab.press("n")
  tab.type("Focus knob", "1000")
  run_to_lap(tab, 2)
  if each(true, false) {
    tab.click("Start over")
  } else {
    tab.click("Next")
    wait(100ms)
    tab.type("Challenge", "1. Three arms")
  }

  open_logbook(tab)
  tab.type("Run", "Run 1: Stopped")
  expect tab.is_visible("Lap 2")
    and tab.is_visible("Focus 100.0%")
    and tab.is_visible("Crowding 12%")
  expect flags_in(tab) == [(1, "The ring changed. A knob changed. The bunch was nudged.")]
}

test "the stage shows the lap's own ring, lamp and portrait, and no live bunch" {
  set_time_limit(3m)
  (tab, layout) = (open_page(has_gpu: true), challenges.layout_of(:three_arms))

  // The bunch is then at socket 18, in its second lap.
  wait(2570ms)
  tab.click("Pause")
  put_in_socket(tab, 3, :push)
  tab.type("Focus knob", "1000")
  draw_frames(tab)
  (bunch, push, floor) = (beside(layout, 18, 0.0), beside(layout, 3, 1.18), vec2(-13.0, 0.0))
  live_colors = [bunch, push, floor].map(at => color_at(tab, at))
  expect brightness(live_colors[0]) > 600 and live_colors[2].b > live_colors[2].r

  open_logbook(tab)
  draw_frames(tab)
  expect tab.texts(css(".when")) == ["Looking back at run 1, lap 2"]
  expect brightness(color_at(tab, bunch)) < 150 and color_at(tab, floor).r > color_at(tab, floor).b
  expect color_at(tab, push).r > 130 and lamp_color(tab).g > lamp_color(tab).r + 80

  rewind_to(tab, 1)
  draw_frames(tab)
  expect color_at(tab, push).r < 80 and lamp_color(tab).r > lamp_color(tab).g
  expect brightest_near(tab, vec2(0.5, 0.5)) > 350

  tab.press("l")
  draw_frames(tab)
  expect [bunch, push, floor].map(at => color_at(tab, at)) == live_colors
    and tab.count(css(".when")) == 0
}

// Where the most particles are lost in this lap of Hairpins.
fn worst_wall_in(lap: Int) -> Point {
  magnets = Track.of(challenges.design_of(:hairpins))
  var running = Exhibit(magnets)
  while running.machine.pacer.lap() <= lap { _ = running.advance(0.05, :fast) }
  so_far = running.run_under_way() else panic("it has 41 laps")
  patch = List.filled_by(patch_count, at => at).max_by(at => so_far.entries[lap - 1].marks[at])
  glows.place_of(beam.middle_of(patch else panic("there are walls")), magnets.shape)
}

test "a loss is white-hot in its own lap, an ember after it, and not there before or in another run" {
  set_time_limit(5m)
  (tab, worst) = (open_page(has_gpu: true), worst_wall_in(9))
  tab.set_frame_rate(20)
  tab.type("Challenge", "3. Hairpins")
  tab.click("Fast")
  finish_runs(tab, 1)
  tab.click("Inject")
  open_logbook(tab)
  draw_frames(tab, time: 100ms)
  bare = color_at(tab, worst)
  expect bare.b > bare.r

  tab.type("Run", "Run 1: Scored 0% (best)")
  [before, own, after] = [1, 9, 17].map(lap => {
    rewind_to(tab, lap)
    draw_frames(tab, time: 100ms)
    color_at(tab, worst)
  }) else panic("there are three")

  expect before.b > before.r and brightness(own) > 700
  expect after.r > after.b + 40 and brightness(after) < 600

  rewind_to(tab, 33)
  draw_frames(tab, time: 100ms)
  expect brightness(color_at(tab, worst_wall_in(33))) > 700
}

test "the chart has a bar for each lap, its flags, the chosen lap and the run before" {
  tab = open_running_fast("5. Out of order")
  finish_runs(tab, 1)
  open_logbook(tab)
  first_line = tab.attribute(css(".chart .circulating"), "points")
  expect tab.count(css(".chart .loss")) == 7 and tab.count(css(".chart .flag")) == 0
  expect tab.attribute(css(".chart .previous"), "points") == ""
  rewind_to(tab, 2)
  expect tab.attribute(css(".chart .chosen + .loss"), "height") == "80"

  for key in ["l", "i"] { tab.press(key) }
  run_to_lap(tab, 2)
  tab.press("n")
  open_logbook(tab)
  expect tab.count(css(".chart .loss")) == 2 and tab.count(css(".chart .flag")) == 1
  expect tab.count(css(".chart .chosen + .loss + .flag")) == 1
  expect tab.attribute(css(".chart .previous"), "points") == first_line
}

test "in lap 150 of Pinwheel, the slider has the pool and each lap after it" {
  set_time_limit(3m)
  tab = open_running_fast("Free play: Pinwheel")
  run_to_lap(tab, 150)
  open_logbook(tab)
  expect tab.is_visible("Lap 150") and 770 < tally(tab).2 < 830
  expect tab.count(css(".chart .loss")) == 101 and tab.count(css(".chart .pooled")) == 1
  tab.press("home")
  expect events_in(tab) == "Laps 1 to 50 lost {tally(tab).2}." and 205 < tally(tab).2 < 225
  for lap in 51..=150 {
    tab.press("right")
    expect events_in(tab).starts_with("Lap {lap} lost")
  }
}
