import test_tabs { BrowserTab, TestColor, becomes_true, css, open_blank_tab, open_tab, role, wait }
import vectors { vec2 }
import ./scene/stage
import ./visitor {
  beside, bottom_buttons, brightest_near, brightness, color_at, drag, draw_frames, expect_in_view,
  hold_through, lamp_color, open_with_gpu, pace_in, slide, tally, tap,
}
import ./challenges
import ./exhibit { Pace }
import ./physics/beam { patches_per_wall }
import ./physics/knobs
import ./physics/layout
import ./physics/machine { Machine }
import ./physics/shape { Point, Shape }
import ./physics/track { Track }
import ./scene/scars

with test_tabs

test "the pipe and the parts are drawn where the layout has them" {
  set_time_limit(3m)
  (tab, ring) = (open_with_gpu(), challenges.layout_of(:three_arms))
  draw_frames(tab)

  (wall, bore) = (color_at(tab, beside(ring, 3, 0.76)), color_at(tab, beside(ring, 3, 0.0)))
  expect brightness(wall) > brightness(bore) + 100
  bend = color_at(tab, beside(ring, 6, 1.08))
  expect bend.b > 130 and bend.b > bend.r + 60
  focus = color_at(tab, beside(ring, 8, 1.0))
  expect focus.g > 130 and focus.g > focus.r + 60
  twist = color_at(tab, beside(ring, 13, 0.0))
  expect twist.r > twist.g + 40
  push = color_at(tab, beside(ring, 9, 1.18))
  expect push.r > 130 and push.r > push.b + 50

  expect color_at(tab, stage.source_at.to_f64()).b > 220
  for x in [-11.0, 11.0] {
    y = F64(if x < 0.0 { stage.source_at.y } else { stage.target_at.y })
    expect brightness(color_at(tab, vec2(x, y - 0.3)))
      > brightness(color_at(tab, vec2(x, y - 1.0))) + 60
  }
}

// At 44 meters a second, the bunch takes 0.39 s to reach the station and 0.76 s more to socket 18.
test "the bunch goes clockwise round the pipe, and leaves threads behind it" {
  set_time_limit(3m)
  (tab, ring) = (open_with_gpu(), challenges.layout_of(:three_arms))
  wait(800ms)
  draw_frames(tab, time: 250ms)

  behind = brightness(color_at(tab, beside(ring, 14, 0.0)))
  bunch = brightness(color_at(tab, beside(ring, 18, 0.0)))
  ahead = brightness(color_at(tab, beside(ring, 26, 0.0)))
  expect bunch > 600 and bunch > behind + 100 and behind > ahead + 100
}

test "the instruments show an amber lamp, the bunch on its wave, and its portrait once it's in" {
  set_time_limit(3m)
  tab = open_with_gpu()
  draw_frames(tab)
  lamp = lamp_color(tab)
  expect lamp.r > 220 and lamp.r > lamp.g > lamp.b + 60
  expect brightest_near(tab, vec2(0.5, 0.5)) < 120

  // A tune of 2.34 puts the needle at four o'clock, and the wave's crest is behind the bunch.
  (dial, wave) = (stage.lamp_at.to_f64(), stage.surf_at.to_f64())
  expect brightest_near(tab, dial + vec2(0.85, 0.53) * 1.3) > 520
  expect brightest_near(tab, dial - vec2(0.85, 0.53) * 1.3) < 420
  expect brightest_near(tab, wave + vec2(-1.5, -1.11))
    > brightest_near(tab, wave + vec2(1.5, -1.11)) + 120

  wait(600ms)
  draw_frames(tab)
  expect brightest_near(tab, vec2(0.5, 0.5)) > 350
  expect brightest_near(tab, stage.surf_at.to_f64()) > 600
}

fn is_orange(color: TestColor) -> Bool { color.r > 200 and color.r > color.b + 50 }

// Where the most particles are lost in this challenge, and the place that's farthest from any loss.
fn worst_and_best_wall(challenge: challenges.Challenge) -> (Point, Point) {
  var machine =
    Machine(Track(challenges.layout_of(challenge), knobs: challenges.knobs_of(challenge)))
  machine.inject()
  while not machine.is_empty() { _ = machine.step(0.7) }

  counts = machine.beam.scars
  places = List.filled_by(counts.size, patch => {
    (counts[patch], scars.place_of(beam.middle_of(patch), machine.track.shape))
  })

  scarred = places.filter(((count, _)) => count > 0)
  worst = scarred.max_by(((count, _)) => count) else panic("there were losses")
  best = places.max_by(((_, at)) => scarred.map(((_, scar)) => (scar - at).length()).min() else 0.0)
  (worst.1, best?.1 else panic("there are walls"))
}

test "the wall keeps a glow where particles were lost, until the visitor starts over" {
  set_time_limit(3m)
  (tab, (worst, best)) = (open_with_gpu(), worst_and_best_wall(:out_of_order))
  tab.type("Challenge", "5. Out of order")
  tab.click("Fast")
  wait(100ms)
  while tally(tab).0 > 0 { wait(200ms) }

  // This leaves time for the flash and the sparks to die down.
  wait(2500ms)
  draw_frames(tab)
  expect is_orange(color_at(tab, worst)) and not is_orange(color_at(tab, best))
  tab.click("Start over")
  draw_frames(tab)
  expect not is_orange(color_at(tab, worst))
}

// Each loss in this challenge that's over half a meter from any other, and the way out of the pipe
// there. These strides are the page's own, when its pace is fast and its frames are slow.
fn lone_losses(challenge: challenges.Challenge) -> List<(Point, Point)> {
  var machine =
    Machine(Track(challenges.layout_of(challenge), knobs: challenges.knobs_of(challenge)))
  var losses = List<(Point, Point)>()
  machine.inject()
  while not machine.is_empty() {
    for hit in machine.step(11.0 / 14.0).hits {
      at = machine.track.shape.place(hit.along, if hit.wall is :outer { 0.72 } else { -0.72 })
      losses.push((at, (at - machine.track.shape.place(hit.along, 0.0)) / 0.72))
    }
  }

  losses.filter(((at, _)) => losses.count(((other, _)) => (other - at).length() < 0.5) == 1)
}

// How much more red than blue there is, which sets a glow apart from the wall and the bends.
fn warmth(color: TestColor) -> Int { color.r - color.b }

test "a lone loss glows at its own place, and not 20 cm away in any direction" {
  set_time_limit(3m)
  (tab, losses) = (open_with_gpu(), lone_losses(:adrift))
  tab.resize(980, 560, pixel_ratio: 2.0)
  tab.set_frame_rate(10)
  tab.type("Challenge", "2. Adrift")
  tab.click("Fast")
  wait(100ms)
  while tally(tab).0 > 0 { wait(100ms) }

  // The sparks are gone by now, and the next bunch hasn't started.
  wait(4800ms)
  draw_frames(tab, time: 200ms)
  expect tally(tab) == (0, 0, 2400, 2400) and losses.size >= 2
  for (at, out) in losses {
    expect warmth(color_at(tab, at)) > 25
    for away in [out, out * -1.0, out.perpendicular(), out.perpendicular() * -1.0] {
      expect warmth(color_at(tab, at + away * 0.2)) < 15
    }
  }
}

test "a delivery lights the target's rim as far round as the score, and bursts there" {
  set_time_limit(5m)
  (tab, target) = (open_with_gpu(), stage.target_at.to_f64())
  tab.set_frame_rate(20)
  tab.click("Fast")
  while tally(tab).0 > 0 { wait(200ms) }
  expect 1000 < tally(tab).1 < 1600
  wait(300ms)
  draw_frames(tab, time: 100ms)
  expect brightest_near(tab, target + vec2(-0.7, 0.6)) > 350

  wait(2200ms)
  draw_frames(tab, time: 100ms)
  (lit, unlit) =
    (color_at(tab, target + vec2(1.5, 0.0)), color_at(tab, target + vec2(-1.06, -1.06)))
  expect lit.g > 200 and unlit.g < 140
  expect brightest_near(tab, target + vec2(-0.7, 0.6)) < 350
}

test "a bend that's too sharp has a red rim, and the run outlasts the loss of the GPU" {
  set_time_limit(3m)
  (tab, ring) = (open_with_gpu(), challenges.layout_of(:hairpins))
  tab.type("Challenge", "3. Hairpins")
  tab.lose_gpu(missing_for: 1s)
  wait(2500ms)
  draw_frames(tab)
  rim = color_at(tab, beside(ring, 11, 1.31))
  expect rim.r > 150 and rim.r > rim.b + 30
  expect tab.is_visible("Lap 2") and tally(tab).3 == 2400
}

test "dragging one magnet onto another swaps them, and turns the lamp from red to green" {
  set_time_limit(3m)
  (tab, ring) = (open_with_gpu(), challenges.layout_of(:out_of_order))
  tab.type("Challenge", "5. Out of order")
  tab.click("Pause")
  draw_frames(tab)
  (red, spread) = (lamp_color(tab), color_at(tab, beside(ring, 15, 1.1)))
  expect tab.is_visible("Unstable") and red.r > red.g + 80
  expect spread.b > spread.r > spread.g

  drag(tab, beside(ring, 12, 0.0), beside(ring, 15, 0.0))
  draw_frames(tab)
  (green, focus) = (lamp_color(tab), color_at(tab, beside(ring, 15, 1.0)))
  expect tab.is_visible("Stable") and green.g > green.r + 80
  expect focus.g > focus.r + 60

  // The frame of the selection has gone with it.
  expect brightness(color_at(tab, beside(ring, 15, 1.58))) > 350
  expect brightness(color_at(tab, beside(ring, 12, 1.58))) < 200
}

test "a part can be added, adjusted, removed and brought back" {
  (tab, ring) = (open_tab("/"), challenges.layout_of(:bare_floor))
  tab.type("Challenge", "Free play: Bare floor")
  tab.click("Pause")
  tab.click("Push")
  tap(tab, beside(ring, 9, 0.0))
  too_sharp = "The sharpest bend will give way at 1.53× speed."
  expect tab.value("Strength") == "50" and tab.is_visible(too_sharp)
  tab.type("Strength", "0")
  expect not tab.is_visible(too_sharp)
  tab.click("Undo")
  expect tab.is_visible(too_sharp)

  tap(tab, beside(ring, 9, 0.0))
  tab.click("Remove")
  expect not tab.is_visible(too_sharp)
  tap(tab, beside(ring, 13, 0.0))
  tab.click("Remove")
  expect tab.is_visible("The ring wouldn't close without a bend near there.")
  expect tab.value("Reach") == "90"
}

test "a browser with no GPU is told so" {
  expect open_tab("/").is_visible("This page needs WebGPU.")
}

test "the Focus knob changes the lamp, and saves enough of the bunch to solve the first puzzle" {
  set_time_limit(3m)
  tab = open_tab("/")
  tab.set_frame_rate(20)
  expect tab.is_visible("Near a resonance")
  expect tab.is_visible("Particles weave 2.34 times a lap, so errors add up every third lap.")
  tab.type("Focus knob", "1170")
  expect tab.is_visible("Unstable")
  tab.type("Focus knob", "1000")
  expect tab.is_visible("Stable")

  tab.click("Fast")
  while tally(tab).0 > 0 or tally(tab).3 == 0 { wait(1s) }
  (_, delivered, _, injected) = tally(tab)
  expect injected == 2400 and delivered >= 2160
  expect tab.is_visible("2.50× of 2.5× speed")
  expect tab.is_visible("{delivered / 24}% delivered. You solved Three arms!")
  expect tab.has_text(css("select"), "1. Three arms ★")
}

test "a bunch that's injected after a mend solves the puzzle, though the one before it is lost" {
  set_time_limit(3m)
  tab = open_tab("/")
  tab.set_frame_rate(20)
  tab.click("Fast")
  wait(3s)
  tab.type("Focus knob", "1000")
  tab.click("Inject")
  while tally(tab).0 > 0 { wait(500ms) }
  expect tally(tab) == (0, 2400, 2400, 4800)
  expect tab.is_visible("100% delivered. You solved Three arms!")
}

test "the panel's lamp has the color of its words, and each count has its own label" {
  tab = open_tab("/")
  (focus, words, ambers, reds) =
    each(("1000", "Stable", 0, 0), ("1090", "Near a resonance", 1, 0), ("500", "Unstable", 0, 1))
  tab.type("Focus knob", focus)
  expect tab.texts(css(".lamp h2")) == [words]
  expect tab.count(css(".lamp.amber")) == ambers and tab.count(css(".lamp.red")) == reds
  expect tab.texts(css(".tally dt")) == ["Circulating", "Delivered", "Lost", "Injected"]
}

test "a ring with no lenses loses its bunch, and starting over clears the counts" {
  tab = open_tab("/")
  tab.click("Next")
  expect tab.is_visible("Nothing brings a stray back to the middle.")
  wait(3s)
  (_, delivered, lost, injected) = tally(tab)
  expect delivered == 0 and lost > 2200 and injected == 2400

  tab.click("Start over")
  wait(100ms)
  expect tally(tab) == (2400, 0, 0, 2400)
}

test "Bare floor gets one new bunch after another, with nothing touched" {
  set_time_limit(3m)
  tab = open_tab("/")
  tab.set_frame_rate(20)
  tab.type("Challenge", "Free play: Bare floor")
  for injected in [4800, 7200] {
    expect becomes_true(20s, () => tally(tab) == (2400, 0, injected - 2400, injected))
  }
}

test "a paused ring stands still, and takes no more than three bunches" {
  tab = open_tab("/")
  tab.click("Pause")
  wait(2s)
  expect tab.is_visible("Lap 0")
  for _ in 0..2 {
    tab.click("Inject")
    wait(50ms)
  }

  expect tally(tab) == (7200, 0, 0, 7200) and tab.is_disabled("Inject")
  tab.click("Normal")
  wait(1s)
  expect tab.is_visible("Lap 1")
}

test "carrying on goes back to the pace that was last running" {
  tab = open_tab("/")
  tab.click("Slow")
  for _ in 0..2 { tab.press("p") }
  expect pace_in(tab) == "Slow"

  for button in ["Fast", "Pause"] { tab.click(button) }
  tab.press("p")
  expect pace_in(tab) == "Fast"
  for button in ["Pause", "Start over"] { tab.click(role(:button, button)) }
  expect pace_in(tab) == "Fast"
}

type Touch = choose(Pace) | key_p | start_over | next | choose_ring
type Touches = List<Touch> where it.size <= 8

test "the machine only ever runs at the pace that was last chosen" (touches: Touches) {
  set_time_limit(8m)
  tab = open_tab("/")
  tab.set_frame_rate(1)
  var chosen = Pace.normal, is_paused = false
  for touch in touches {
    match touch {
      :choose(pace) => tab.click(role(:button, pace.label))
      :key_p => tab.press_in("Next", "p")
      :start_over => tab.click(role(:button, "Start over"))
      :next => tab.click("Next")
      :choose_ring => tab.type(
        "Challenge",
        if tab.value("Challenge") == "adrift" { "3. Hairpins" } else { "2. Adrift" },
      )
    }

    if touch is :choose(pace) and pace is not :paused { chosen = pace }
    is_paused = touch is :choose(:paused) or (touch is :key_p and not is_paused)
    expect pace_in(tab) == (if is_paused { "Pause" } else { chosen.label })
  }
}

test "hard nudges knock the bunch into the wall" {
  tab = open_tab("/")
  wait(1s)
  expect tally(tab).2 == 0
  for _ in 0..5 { tab.click("Nudge") }
  wait(1s)
  expect tally(tab).2 > 1200
}

test "the crowding and the flaws can only be changed in free play" {
  tab = open_tab("/")
  expect not tab.is_visible("Crowding") and not tab.is_visible("Flaws")
  tab.type("Challenge", "Free play: Pinwheel")
  expect tab.value("Crowding") == "0" and tab.value("Flaws") == "5"
  expect tab.is_visible("With no timing, the bunch won't speed up.")
  tab.type("Timing", "20")
  expect tab.count(css(".warning")) == 0
}

test "a ring can be built from the keyboard" {
  tab = open_tab("/")
  tab.type("Challenge", "Free play: Bare floor")
  tab.focus("Next")
  tab.press("p")
  expect tab.attribute("Pause", "aria-pressed") == "true"
  for key in ["d", "d", "2"] { tab.press(key) }
  expect tab.value("Strength") == "50"
  expect tab.has_text(css(".lamp"), "In this order, the lenses throw a stray")
  tab.press("x")
  expect tab.is_visible("Nothing brings a stray back to the middle.")
}

test "the keys build straight after a ring is chosen from the list" {
  tab = open_tab("/")
  tab.focus("Challenge")
  tab.type("Challenge", "Free play: Bare floor")
  for key in ["d", "d", "2"] { tab.press(key) }
  expect tab.value("Challenge") == "bare_floor"
  expect tab.has_text(css(".lamp"), "In this order, the lenses throw a stray")
}

// Bare floor, paused, with one lens added and the Focus knob at 80%.
fn open_own_ring() -> BrowserTab {
  tab = open_tab("/")
  tab.set_frame_rate(10)
  tab.type("Challenge", "Free play: Bare floor")
  tab.focus("Next")
  for key in ["p", "d", "d", "2"] { tab.press(key) }
  tab.type("Focus knob", "800")
  tab
}

test "a key does its own job and no other, whichever control has the focus" {
  set_time_limit(3m)
  tab = open_own_ring()
  tab.focus("How it works")
  while not tab.is_focused("Inject") {
    for (key, part) in [("3", "Spread:"), ("2", "Focus:")] {
      tab.press(key)
      expect tab.value("Challenge") == "bare_floor"
      expect tab.has_text(css(".selection"), part)
    }

    tab.press("tab")
  }
}

test "a knob explains itself when it's reached by the keyboard" {
  tab = open_own_ring()
  tab.focus("Timing")
  tab.press("shift+tab")
  wait(1s)
  expect tab.is_focused("Focus knob") and tab.is_visible("Scales every lens at once")
}

test "every tip is on a control that can take the focus" {
  tab = open_own_ring()
  expect tab.is_visible("Strength") and tab.is_visible("Flaws")
  expect tab.count(css("[data-tip]"))
    == tab.count(css("button[data-tip], input[data-tip], select[data-tip]"))
}

test "a ring and its knobs are still there after a look at another challenge" {
  tab = open_own_ring()
  lamp = tab.texts(css(".lamp"))
  tab.click("Next")
  expect tab.value("Focus knob") == "1090" and tab.is_disabled("Undo")
  tab.type("Challenge", "Free play: Bare floor")
  expect tab.value("Focus knob") == "800" and tab.texts(css(".lamp")) == lamp
}

test "starting over can be undone" {
  tab = open_own_ring()
  lamp = tab.texts(css(".lamp"))
  tab.click("Start over")
  expect tab.value("Focus knob") == "1000" and tab.texts(css(".lamp")) != lamp
  expect tab.is_enabled("Undo")
  tab.click("Undo")
  expect tab.value("Focus knob") == "800" and tab.texts(css(".lamp")) == lamp
}

test "two slides of the Focus knob are undone one at a time, and redone" {
  tab = open_tab("/")
  tab.click("Pause")
  slide(tab, "Focus knob", [0.59, 0.5])
  slide(tab, "Focus knob", [0.5, 0.3])
  expect tab.value("Focus knob") == "800" and tab.is_disabled("Redo")
  for (button, focus) in [("Undo", "1000"), ("Undo", "1090"), ("Redo", "1000"), ("Redo", "800")] {
    tab.click(button)
    expect tab.value("Focus knob") == focus
  }

  expect tab.is_disabled("Redo")
}

test "a slide is one step, though it rests on the way and a key is pressed" {
  tab = open_tab("/")
  tab.click("Pause")
  hold_through(tab, "Focus knob", [0.59, 0.55])
  expect tab.value("Focus knob") == "1050" and tab.is_enabled("Undo")
  wait(2s)
  tab.press("n")
  box = tab.bounding_box("Focus knob")
  tab.point_at("Focus knob", box.width / 2.0, box.height / 2.0)
  tab.pointer_up()
  expect tab.value("Focus knob") == "1000"
  tab.click("Undo")
  expect tab.value("Focus knob") == "1090" and tab.is_disabled("Undo") and tab.is_enabled("Redo")

  // There's nothing to redo from the moment that another knob moves.
  hold_through(tab, "Timing", [0.45, 0.8])
  expect tab.is_disabled("Redo")
  tab.pointer_up()
  expect tab.is_disabled("Redo")
}

test "each slide of a finger is one step, even if it's interrupted" {
  (tab, is_interrupted) = (open_blank_tab(), each(false, true))
  tab.add_touch_screen()
  tab.visit("/")
  tab.tap("Pause")
  box = tab.bounding_box("Timing")
  for (from, to) in [(0.45, 0.99), (0.99, 0.01)] {
    tab.finger_down("Timing", box.width * from, box.height / 2.0)
    tab.finger_move("Timing", box.width * to, box.height / 2.0)
    if is_interrupted { tab.cancel_touch() } else { tab.finger_up() }
  }

  for timing in ["100", "45"] {
    tab.tap("Undo")
    expect tab.value("Timing") == timing
  }
}

test "each press of an arrow key is one step, however long it's held" {
  tab = open_tab("/")
  tab.press_in("Timing", "right")
  tab.key_down("right")
  for _ in 0..4 { tab.key_repeat("right") }
  tab.key_up("right")
  tab.press("end")
  expect tab.value("Timing") == "100"
  for timing in ["51", "46", "45"] {
    tab.click("Undo")
    expect tab.value("Timing") == timing
  }
}

// The third slide ends where it began, so it's no step at all.
test "on every slider, each slide that changes something is one step" {
  set_time_limit(3m)
  (tab, slider) = (open_own_ring(), each("Strength", "Focus knob", "Timing", "Crowding", "Flaws"))
  var earlier = List<Text>()
  for shares in [[0.5, 1.0, 0.75], [0.75, 0.25, 0.0]] {
    earlier.push(tab.value(slider))
    slide(tab, slider, shares)
  }

  slide(tab, slider, [0.0, 0.5, 0.0])
  for setting in reverse earlier {
    tab.click("Undo")

    // Undo lets go of the lens, so this selects it again.
    for key in ["d", "d"] { tab.press(key) }
    expect tab.value(slider) == setting
  }

  // None of the slides has left a step behind.
  tab.click("Undo")
  expect tab.value("Focus knob") == "1000"
}

type Deed = build(layout.Kind) | remove | turn(knobs.Percent) | start_over | next | come_back
type Deeds = List<Deed> where it.size <= 6

// The challenge, and what the panel shows of its ring and knobs.
fn work_in(tab: BrowserTab) -> (Text, List<Text>) {
  (tab.value("Challenge"), tab.texts(css(".lamp")) + tab.texts(css(".dials output")))
}

test "whatever a visitor leaves behind, Undo finds it in its own challenge" (deeds: Deeds) {
  set_time_limit(8m)
  tab = open_own_ring()
  var left = List<(Text, List<Text>)>()
  for deed in deeds {
    if deed is :come_back and tab.value("Challenge") == "bare_floor" { continue }
    if deed is :start_over | :next | :come_back { left.push(work_in(tab)) }
    match deed {
      :build(kind) => for key in ["d", "{Int(kind) + 1}"] { tab.press_in("Next", key) }
      :remove => tab.press_in("Next", "x")
      :turn(level) => tab.type("Timing", "{level}")
      :start_over => tab.click("Start over")
      :next => tab.click("Next")
      :come_back => tab.type("Challenge", "Free play: Bare floor")
    }
  }

  var found = List<(Text, List<Text>)>()
  tab.type("Challenge", "Free play: Bare floor")
  for _ in 0..=deeds.count(deed => deed is :next) {
    found.push(work_in(tab))
    while tab.is_enabled("Undo") {
      tab.click("Undo")
      found.push(work_in(tab))
    }

    tab.click("Next")
  }

  expect left.all(work => found.has(work))
}

test "at 1100 by 680, Bare floor's bottom buttons are in view after a tap on a bend" {
  tab = open_tab("/")
  tab.resize(1100, 680)
  tab.type("Challenge", "Free play: Bare floor")
  tap(tab, beside(challenges.layout_of(:bare_floor), 13, 0.0))
  expect tab.is_visible("Reach")
  expect_in_view(tab, bottom_buttons, 1100, 680)
}

// In a square or a tall window, the panel is under the stage.
test "at 1100 by 680 or larger, the bottom buttons are in view in every challenge" {
  set_time_limit(3m)
  (tab, (width, height)) =
    (open_tab("/"), each((1100, 680), (2560, 680), (1920, 1080), (1100, 1100), (1200, 1920)))
  tab.resize(width, height)
  tab.set_frame_rate(1)
  for challenge in challenges.Challenge.all {
    expect tab.value("Challenge") == challenge.name

    // A push has the longest description.
    for key in ["d", "d", "d", "5"] { tab.press_in("Next", key) }
    expect tab.is_visible("Strength")
    expect_in_view(tab, bottom_buttons, width, height)
    tab.click("Next")
  }
}

test "at 1100 by 680, Wipe needs no scrolling in any challenge, with a bend selected" {
  set_time_limit(3m)
  tab = open_tab("/")
  tab.resize(1100, 680)
  tab.set_frame_rate(1)
  for challenge in challenges.Challenge.all {
    ring = challenges.layout_of(challenge)
    (socket, _) =
      ring.placed().first_where(((_, part)) => part.kind is :bend) else panic("it has one")
    tap(tab, beside(ring, socket, 0.0))
    expect tab.value("Challenge") == challenge.name and tab.is_visible("Reach")
    expect_in_view(tab, bottom_buttons, 1100, 680)
    expect_in_view(tab, ["Wipe"], 1100, tab.bounding_box(css(".scroller")).height.to_int_clamped())
    tab.click("Next")
  }
}

test "on a phone, Wipe is level with the counts, and the bottom buttons are in view" {
  (tab, (width, height)) = (open_blank_tab(), each((390, 800), (320, 520)))
  tab.add_touch_screen()
  tab.resize(width, height)
  tab.visit("/")
  tab.type("Challenge", "Free play: Roller coaster")
  tap(tab, beside(challenges.layout_of(:roller_coaster), 5, 0.0))
  expect tab.is_visible("Reach")
  for scroll in [0.0, 1000.0] {
    tab.scroll_by(css(".scroller"), 0.0, scroll)
    (wipe, counts) = (tab.bounding_box("Wipe"), tab.bounding_box(css(".tally dl")))
    expect wipe.y == counts.y and wipe.height == counts.height
    expect counts.x + counts.width <= wipe.x and wipe.x + wipe.width <= F64(width)
    expect_in_view(tab, bottom_buttons, width, height)
  }
}

test "a toast covers none of the bottom buttons" {
  (tab, (width, height)) = (open_tab("/"), each((1100, 680), (1100, 1100), (390, 800)))
  tab.resize(width, height)
  tab.type("Challenge", "Free play: Bare floor")
  for key in ["d", "d", "d", "d", "x"] { tab.press_in("Next", key) }
  wait(500ms)
  expect tab.has_text(css(".toasts"), "The ring wouldn't close")
  toast = tab.bounding_box(css(".toasts"))
  expect bottom_buttons.all(button => not tab.bounding_box(button).overlaps(toast))
}

test "the placard opens and closes" {
  tab = open_tab("/")
  tab.click("How it works")
  expect tab.is_visible("The portrait") and tab.is_visible("Nudge the bunch")
  expect tab.has_text(css(".help"), "When 24 particles or fewer have been circling for three laps")
  expect tab.is_visible("The logbook") and tab.is_visible("Open or close the logbook")
  expect tab.has_text(css(".help"), "Wipe takes every glow off the walls")
  expect tab.is_visible("Wipe the walls and the counts") and tab.is_visible(css("kbd", text: "W"))
  tab.click("Close")
  expect not tab.is_visible("The portrait")
}

test "the counts add up whatever is pressed" {
  set_time_limit(3m)
  tab = open_tab("/")
  tab.set_frame_rate(10)
  for _ in 0..8 {
    tab.run_random_steps(8)
    wait(200ms)
    if tab.is_visible("Close") { tab.click("Close") }
    _ = tally(tab)
  }
}
