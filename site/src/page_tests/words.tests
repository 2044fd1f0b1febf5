// What the lamp, the counts and the placard say.
import test_tabs { css }
import ./visitor { open_page }

with test_tabs

test "the panel's lamp has the color of its words, and each count has its own label" {
  tab = open_page()
  (focus, words, ambers, reds) =
    each(("1000", "Stable", 0, 0), ("1090", "Near a resonance", 1, 0), ("500", "Unstable", 0, 1))
  tab.type("Focus knob", focus)
  expect tab.texts(css(".lamp h2")) == [words]
  expect tab.count(css(".lamp.amber")) == ambers and tab.count(css(".lamp.red")) == reds
  expect tab.texts(css(".tally dt")) == ["Circulating", "Delivered", "Lost", "Injected"]
}

test "the placard opens and closes" {
  tab = open_page()
  tab.click("How it works")
  expect tab.is_visible("The portrait") and tab.is_visible("Nudge the bunch")
  expect tab.has_text(css(".help"), "When 24 particles or fewer have been circling for three laps")
  expect tab.is_visible("The logbook") and tab.is_visible("Open or close the logbook")
  expect tab.has_text(css(".help"), "Wipe takes every glow off the walls")
  expect tab.is_visible("Wipe the walls and the counts") and tab.is_visible(css("kbd", text: "W"))
  tab.click("Close")
  expect not tab.is_visible("The portrait")
}
