// Running the machine: the pace, Nudge, Inject, and one run after another.
import test_tabs { becomes_true, role, wait }
import ../exhibit { Pace }
import ./visitor { open_page, pace_in, tally }

with test_tabs

test "a ring with no lenses loses its bunch, and starting over clears the counts" {
  tab = open_page()
  tab.click("Next")
  expect tab.is_visible("Nothing brings a stray back to the middle.")
  wait(3s)
  (_, delivered, lost, injected) = tally(tab)
  expect delivered == 0 and lost > 2200 and injected == 2400

  tab.click("Start over")
  wait(100ms)
  expect tally(tab) == (2400, 0, 0, 2400)
}

test "Bare floor gets one new bunch after another, with nothing touched" {
  set_time_limit(3m)
  tab = open_page(frame_rate: 20)
  tab.type("Challenge", "Free play: Bare floor")
  for injected in [4800, 7200] {
    expect becomes_true(20s, () => tally(tab) == (2400, 0, injected - 2400, injected))
  }
}

test "a paused ring stands still, and takes no more than three bunches" {
  tab = open_page()
  tab.click("Pause")
  wait(2s)
  expect tab.is_visible("Lap 0")
  for _ in 0..2 {
    tab.click("Inject")
    wait(50ms)
  }

  expect tally(tab) == (7200, 0, 0, 7200) and tab.is_disabled("Inject")
  tab.click("Normal")
  wait(1s)
  expect tab.is_visible("Lap 1")
}

test "carrying on goes back to the pace that was last running" {
  tab = open_page()
  tab.click("Slow")
  for _ in 0..2 { tab.press("p") }
  expect pace_in(tab) == "Slow"

  for button in ["Fast", "Pause"] { tab.click(button) }
  tab.press("p")
  expect pace_in(tab) == "Fast"
  for button in ["Pause", "Start over"] { tab.click(role(:button, button)) }
  expect pace_in(tab) == "Fast"
}

type Touch = choose(Pace) | key_p | start_over | next | choose_ring
type Touches = List<Touch> where it.size <= 8

test "the machine only ever runs at the pace that was last chosen" (touches: Touches) {
  set_time_limit(8m)
  tab = open_page(frame_rate: 1)
  var chosen = Pace.normal, is_paused = false
  for touch in touches {
    match touch {
      :choose(pace) => tab.click(role(:button, pace.label))
      :key_p => tab.press_in("Next", "p")
      :start_over => tab.click(role(:button, "Start over"))
      :next => tab.click("Next")
      :choose_ring => tab.type(
        "Challenge",
        if tab.value("Challenge") == "adrift" { "3. Hairpins" } else { "2. Adrift" },
      )
    }

    if touch is :choose(pace) and pace is not :paused { chosen = pace }
    is_paused = touch is :choose(:paused) or (touch is :key_p and not is_paused)
    expect pace_in(tab) == (if is_paused { "Pause" } else { chosen.label })
  }
}

test "hard nudges knock the bunch into the wall" {
  tab = open_page()
  wait(1s)
  expect tally(tab).2 == 0
  for _ in 0..5 { tab.click("Nudge") }
  wait(1s)
  expect tally(tab).2 > 1200
}

test "the counts add up whatever is pressed" {
  set_time_limit(3m)
  tab = open_page(frame_rate: 10)
  for _ in 0..8 {
    tab.run_random_steps(8)
    wait(200ms)
    if tab.is_visible("Close") { tab.click("Close") }
    _ = tally(tab)
  }
}
