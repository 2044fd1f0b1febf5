// The tips, as a visitor with a mouse or a keyboard meets them.
import test_tabs { BrowserTab, css, role, wait }
import ../visitor { Screen, open_on, slide }

with test_tabs

fn open_desktop() -> BrowserTab { open_on(Screen { width: 1100, height: 680 }) }

fn rest_on(tab: BrowserTab, control: Str) {
  tab.hover(control)
  wait(1s)
}

test "Focus's tip can be read, and leaves Timing to be seen and dragged" {
  tab = open_desktop()
  if each(false, true) {
    slide(tab, "Focus knob", [0.59, 0.5])
    tab.press("w")
    wait(1s)
  } else {
    rest_on(tab, "Focus knob")
  }

  expect tab.texts(role(:tooltip)) == ["Scales every lens at once"]
  expect not tab.bounding_box(role(:tooltip)).overlaps(tab.bounding_box("Timing"))
  slide(tab, "Timing", [0.45, 0.76])
  expect tab.value("Timing") == "76"
}

test "in free play, the first drag moves the knob below the one that was rested on" {
  (tab, (rested, dragged)) = (open_desktop(), each(("Timing", "Crowding"), ("Crowding", "Flaws")))
  tab.type("Challenge", "Free play: Roller coaster")
  rest_on(tab, rested)
  expect tab.is_visible(role(:tooltip))
  slide(tab, dragged, [0.3, 0.76])
  expect tab.value(dragged) == "76"
}
