// Scores, stars and the way to the next challenge.
import test_tabs { BrowserTab, becomes_true, css, role, wait }
import ./visitor { finish_runs, messages_in, open_page, open_running_fast, tally }

with test_tabs

test "the Focus knob changes the lamp, and saves enough of the bunch to solve the first puzzle" {
  set_time_limit(3m)
  tab = open_page(frame_rate: 20)
  expect tab.is_visible("Near a resonance")
  expect tab.is_visible("Particles weave 2.34 times a lap, so errors add up every third lap.")
  tab.type("Focus knob", "1170")
  expect tab.is_visible("Unstable")
  tab.type("Focus knob", "1000")
  expect tab.is_visible("Stable")

  tab.click("Fast")
  while tally(tab).0 > 0 or tally(tab).3 == 0 { wait(1s) }
  (_, delivered, _, injected) = tally(tab)
  expect injected == 2400 and delivered >= 2160
  expect tab.is_visible("2.50× of 2.5× speed")
  expect tab.is_visible("{delivered / 24}% delivered. You solved Three arms!")
  expect tab.has_text(css("select"), "1. Three arms ★")
}

test "a bunch that's injected after a mend solves the puzzle, though the one before it is lost" {
  set_time_limit(3m)
  tab = open_page(frame_rate: 20)
  tab.click("Fast")
  wait(3s)
  tab.type("Focus knob", "1000")
  tab.click("Inject")
  while tally(tab).0 > 0 { wait(500ms) }
  expect tally(tab) == (0, 2400, 2400, 4800)
  expect tab.is_visible("100% delivered. You solved Three arms!")
}

fn is_next_highlighted(tab: BrowserTab) -> Bool { tab.is_visible(css(".primary", text: "Next")) }

fn starred_in(tab: BrowserTab) -> List<Text> {
  tab.texts(css(".story option")).filter(label => label.contains("★"))
}

fn story_in(tab: BrowserTab) -> Text { tab.texts(css(".story p")).join("") }

test "a good run in free play gives its score, and solves nothing" {
  set_time_limit(3m)
  tab = open_running_fast("Free play: Roller coaster")
  finish_runs(tab, 1)
  expect messages_in(tab) == ["99% delivered."]
  expect starred_in(tab).is_empty() and not is_next_highlighted(tab)
  expect story_in(tab)
    == "Drag the bends in and out while the beam is running. How wild a ride will it survive?"
}

test "a run that delivers nothing has no message, though it counts as the best so far" {
  set_time_limit(3m)
  tab = open_running_fast("2. Adrift")
  expect story_in(tab).ends_with("Deliver 90%.")
  finish_runs(tab, 1)
  expect messages_in(tab).is_empty() and story_in(tab).ends_with("Deliver 90%. Your best is 0%.")
}

test "a win highlights Next, and a worse run leaves the star, the highlight and the best score" {
  set_time_limit(3m)
  tab = open_running_fast("1. Three arms")
  expect tab.is_visible("Lap 1")
  tab.type("Focus knob", "1000")
  while tally(tab).0 > 0 {
    expect not is_next_highlighted(tab)
    wait(50ms)
  }

  best = tally(tab).1 / 24
  expect best >= 90 and is_next_highlighted(tab)

  tab.click(role(:button, "Start over"))
  finish_runs(tab, 1)
  expect messages_in(tab) == ["55% delivered."]
  expect starred_in(tab) == ["1. Three arms ★"] and is_next_highlighted(tab)
  expect story_in(tab).ends_with("Your best is {best}%.")
}

// A visitor may turn the knob during the rest, or once the next bunch is well on its way.
test "README.md's example solves Three arms" {
  set_time_limit(5m)
  tab = open_page()
  expect tab.value("Challenge") == "three_arms" and tab.is_visible("Near a resonance")
  tab.click("Fast")
  expect becomes_true(12s, () => messages_in(tab) == ["55% delivered."])

  wait(each(1s, 8s))
  expect tab.is_visible("109.0%")
  tab.type("Focus knob", "1000")
  expect tab.is_visible("100.0%") and tab.is_visible("Stable")
  if tally(tab).0 > 0 { finish_runs(tab, 1) }
  finish_runs(tab, 1)
  expect messages_in(tab) == ["100% delivered. You solved Three arms!"]
  expect starred_in(tab) == ["1. Three arms ★"] and is_next_highlighted(tab)
}
