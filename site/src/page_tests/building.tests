// Building a ring with the tools, the knobs and the keys.
import test_tabs { css, role }
import ../challenges
import ./visitor { beside, open_own_ring, open_page, put_in_socket, select_socket, tap }

with test_tabs

test "a part can be added, adjusted, removed and brought back" {
  (tab, layout) = (open_page(), challenges.layout_of(:bare_floor))
  tab.type("Challenge", "Free play: Bare floor")
  tab.click("Pause")
  tab.click("Push")
  tap(tab, beside(layout, 9, 0.0))
  too_sharp = "The sharpest bend will give way at 1.53× speed."
  expect tab.value("Strength") == "50" and tab.is_visible(too_sharp)
  tab.type("Strength", "0")
  expect not tab.is_visible(too_sharp)
  tab.click("Undo")
  expect tab.is_visible(too_sharp)

  tap(tab, beside(layout, 9, 0.0))
  tab.click("Remove")
  expect not tab.is_visible(too_sharp)
  tap(tab, beside(layout, 13, 0.0))
  tab.click("Remove")
  expect tab.is_visible("The ring wouldn't close without a bend near there.")
  expect tab.value("Reach") == "90"
}

test "the crowding and the flaws can only be changed in free play" {
  tab = open_page()
  expect not tab.is_visible("Crowding") and not tab.is_visible("Flaws")
  tab.type("Challenge", "Free play: Pinwheel")
  expect tab.value("Crowding") == "0" and tab.value("Flaws") == "5"
  expect tab.is_visible("With no timing, the bunch won't speed up.")
  tab.type("Timing", "20")
  expect tab.count(css(".warning")) == 0
}

test "a ring can be built from the keyboard" {
  tab = open_page()
  tab.type("Challenge", "Free play: Bare floor")
  tab.focus("Next")
  tab.press("p")
  expect tab.attribute("Pause", "aria-pressed") == "true"
  put_in_socket(tab, 2, :focus)
  expect tab.value("Strength") == "50"
  expect tab.has_text(css(".lamp"), "In this order, the lenses throw a stray")
  tab.press("x")
  expect tab.is_visible("Nothing brings a stray back to the middle.")
}

test "the keys build straight after a ring is chosen from the list" {
  tab = open_page()
  tab.focus("Challenge")
  tab.type("Challenge", "Free play: Bare floor")
  put_in_socket(tab, 2, :focus)
  expect tab.value("Challenge") == "bare_floor"
  expect tab.has_text(css(".lamp"), "In this order, the lenses throw a stray")
}

test "a key does its own job and no other, whichever control has the focus" {
  set_time_limit(3m)
  tab = open_own_ring()
  tab.focus("How it works")
  while not tab.is_focused("Inject") {
    for (key, part) in [("3", "Spread:"), ("2", "Focus:")] {
      tab.press(key)
      expect tab.value("Challenge") == "bare_floor"
      expect tab.has_text(css(".selection"), part)
    }

    tab.press("tab")
  }
}

test "a ring and its knobs are still there after a look at another challenge" {
  tab = open_own_ring()
  lamp = tab.texts(css(".lamp"))
  tab.click("Next")
  expect tab.value("Focus knob") == "1090" and tab.is_disabled("Undo")
  tab.type("Challenge", "Free play: Bare floor")
  expect tab.value("Focus knob") == "800" and tab.texts(css(".lamp")) == lamp
}

test "the keys 2 to 5 put in a focus, a spread, a twist and a push, each at its usual strength" {
  tab = open_page()
  tab.type("Challenge", "Free play: Bare floor")
  select_socket(tab, 1)
  for (key, part, strength) in [
    ("2", "Focus:", "50"), ("3", "Spread:", "20"), ("4", "Twist:", "20"), ("5", "Push:", "50"),
  ] {
    tab.press(key)
    expect tab.texts(css(".selection strong")) == [part] and tab.value("Strength") == strength
  }
}

test "starting over, or going on to the next challenge, chooses that challenge's first tool" {
  tab = open_page()
  tab.type("Challenge", "3. Hairpins")
  chosen_tool = css(".tool[aria-pressed=true]")
  for (button, tool) in [("Start over", "Bend"), ("Next", "Focus")] {
    tab.click("Twist")
    expect tab.texts(chosen_tool) == ["Twist"]
    tab.click(role(:button, button))
    expect tab.texts(chosen_tool) == [tool]
  }

  expect tab.value("Challenge") == "stragglers"
}
