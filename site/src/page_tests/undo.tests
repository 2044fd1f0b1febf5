// Undo and Redo, and what makes one step for them.
import test_tabs { BrowserTab, css, wait }
import ../physics/knobs
import ../physics/layout
import ./visitor { hold_through, key_for, open_own_ring, open_page, select_socket, slide }

with test_tabs

test "starting over can be undone" {
  tab = open_own_ring()
  lamp = tab.texts(css(".lamp"))
  tab.click("Start over")
  expect tab.value("Focus knob") == "1000" and tab.texts(css(".lamp")) != lamp
  expect tab.is_enabled("Undo")
  tab.click("Undo")
  expect tab.value("Focus knob") == "800" and tab.texts(css(".lamp")) == lamp
}

test "two slides of the Focus knob are undone one at a time, and redone" {
  tab = open_page()
  tab.click("Pause")
  slide(tab, "Focus knob", [0.59, 0.5])
  slide(tab, "Focus knob", [0.5, 0.3])
  expect tab.value("Focus knob") == "800" and tab.is_disabled("Redo")
  for (button, focus) in [("Undo", "1000"), ("Undo", "1090"), ("Redo", "1000"), ("Redo", "800")] {
    tab.click(button)
    expect tab.value("Focus knob") == focus
  }

  expect tab.is_disabled("Redo")
}

test "Ctrl+Z undoes, and Ctrl+Shift+Z redoes" {
  tab = open_page()
  tab.type("Timing", "20")
  tab.press("ctrl+z")
  expect tab.value("Timing") == "45" and tab.is_enabled("Redo")
  tab.press("ctrl+shift+z")
  expect tab.value("Timing") == "20" and tab.is_disabled("Redo")
}

test "a slide is one step, though it rests on the way and a key is pressed" {
  tab = open_page()
  tab.click("Pause")
  hold_through(tab, "Focus knob", [0.59, 0.55])
  expect tab.value("Focus knob") == "1050" and tab.is_enabled("Undo")
  wait(2s)
  tab.press("n")
  box = tab.bounding_box("Focus knob")
  tab.point_at("Focus knob", box.width / 2.0, box.height / 2.0)
  tab.pointer_up()
  expect tab.value("Focus knob") == "1000"
  tab.click("Undo")
  expect tab.value("Focus knob") == "1090" and tab.is_disabled("Undo") and tab.is_enabled("Redo")

  // There's nothing to redo from the moment that another knob moves.
  hold_through(tab, "Timing", [0.45, 0.8])
  expect tab.is_disabled("Redo")
  tab.pointer_up()
  expect tab.is_disabled("Redo")
}

test "each slide of a finger is one step, even if it's interrupted" {
  (tab, is_interrupted) = (open_page(has_touch: true), each(false, true))
  tab.tap("Pause")
  box = tab.bounding_box("Timing")
  for (from, to) in [(0.45, 0.99), (0.99, 0.01)] {
    tab.finger_down("Timing", box.width * from, box.height / 2.0)
    tab.finger_move("Timing", box.width * to, box.height / 2.0)
    if is_interrupted { tab.cancel_touch() } else { tab.finger_up() }
  }

  for timing in ["100", "45"] {
    tab.tap("Undo")
    expect tab.value("Timing") == timing
  }
}

test "each press of an arrow key is one step, however long it's held" {
  tab = open_page()
  tab.press_in("Timing", "right")
  tab.key_down("right")
  for _ in 0..4 { tab.key_repeat("right") }
  tab.key_up("right")
  tab.press("end")
  expect tab.value("Timing") == "100"
  for timing in ["51", "46", "45"] {
    tab.click("Undo")
    expect tab.value("Timing") == timing
  }
}

// The third slide ends where it began, so it's no step at all.
test "on every slider, each slide that changes something is one step" {
  set_time_limit(3m)
  (tab, slider) = (open_own_ring(), each("Strength", "Focus knob", "Timing", "Crowding", "Flaws"))
  var earlier = List<Text>()
  for shares in [[0.5, 1.0, 0.75], [0.75, 0.25, 0.0]] {
    earlier.push(tab.value(slider))
    slide(tab, slider, shares)
  }

  slide(tab, slider, [0.0, 0.5, 0.0])
  for setting in reverse earlier {
    tab.click("Undo")

    // Undo lets go of the lens, so this selects it again.
    select_socket(tab, 2)
    expect tab.value(slider) == setting
  }

  // None of the slides has left a step behind.
  tab.click("Undo")
  expect tab.value("Focus knob") == "1000"
}

type Deed = build(layout.Kind) | remove | turn(knobs.Percent) | start_over | next | come_back
type Deeds = List<Deed> where it.size <= 6

// The challenge, and what the panel shows of its ring and knobs.
fn work_in(tab: BrowserTab) -> (Text, List<Text>) {
  (tab.value("Challenge"), tab.texts(css(".lamp")) + tab.texts(css(".dials output")))
}

test "whatever a visitor leaves behind, Undo finds it in its own challenge" (deeds: Deeds) {
  set_time_limit(8m)
  tab = open_own_ring()
  var left = List<(Text, List<Text>)>()
  for deed in deeds {
    if deed is :come_back and tab.value("Challenge") == "bare_floor" { continue }
    if deed is :start_over | :next | :come_back { left.push(work_in(tab)) }
    match deed {
      // This builds in the socket after the selected one.
      :build(kind) => for key in ["d", key_for(kind)] { tab.press_in("Next", key) }
      :remove => tab.press_in("Next", "x")
      :turn(level) => tab.type("Timing", "{level}")
      :start_over => tab.click("Start over")
      :next => tab.click("Next")
      :come_back => tab.type("Challenge", "Free play: Bare floor")
    }
  }

  var found = List<(Text, List<Text>)>()
  tab.type("Challenge", "Free play: Bare floor")
  for _ in 0..=deeds.count(deed => deed is :next) {
    found.push(work_in(tab))
    while tab.is_enabled("Undo") {
      tab.click("Undo")
      found.push(work_in(tab))
    }

    tab.click("Next")
  }

  expect left.all(work => found.has(work))
}
