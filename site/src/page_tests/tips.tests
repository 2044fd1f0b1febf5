// The tips, as a visitor with a mouse or a keyboard meets them.
import test_tabs { BoundingBox, BrowserTab, css, role, wait }
import ./visitor {
  bottom_buttons, expect_in_view, key_for, open_own_ring, open_page, put_in_socket, select_socket,
  slide, windows,
}

with test_tabs

fn rest_on(tab: BrowserTab, control: Str) {
  tab.hover(control)
  wait(1s)
}

test "Focus's tip can be read, and leaves Timing to be seen and dragged" {
  tab = open_page(window: (1100, 680), frame_rate: 10)
  if each(false, true) {
    slide(tab, "Focus knob", [0.59, 0.5])
    tab.press("w")
    wait(1s)
  } else {
    rest_on(tab, "Focus knob")
  }

  expect tab.texts(role(:tooltip)) == ["Scales every lens at once"]
  expect not tab.bounding_box(role(:tooltip)).overlaps(tab.bounding_box("Timing"))
  slide(tab, "Timing", [0.45, 0.76])
  expect tab.value("Timing") == "76"
}

test "in free play, the first drag moves the knob below the one that was rested on" {
  tab = open_page(window: (1100, 680), frame_rate: 10)
  (rested, dragged) = each(("Timing", "Crowding"), ("Crowding", "Flaws"))
  tab.type("Challenge", "Free play: Roller coaster")
  rest_on(tab, rested)
  expect tab.is_visible(role(:tooltip))
  slide(tab, dragged, [0.3, 0.76])
  expect tab.value(dragged) == "76"
}

// The controls that have tips and scroll with the panel, from the top down.
fn scrolled_controls() -> List<Text> {
  ["How it works", "Start over", "Wipe", "Remove", "Undo", "Redo"].map(name => role(:button, name))
    + ["Strength", "Focus knob", "Timing", "Crowding", "Flaws"].map(
      name => css("input[aria-label='{name}']")
    )
}

fn expect_tip_out_of_the_way(tab: BrowserTab, width: Int, height: Int) {
  expect_in_view(tab, [role(:tooltip)], width, height)
  (tip, scroller) = (tab.bounding_box(role(:tooltip)), tab.bounding_box(css(".scroller")))
  knobs = tab.bounding_boxes(css("input[type=range]"))
  expect not tip.overlaps(scroller) or knobs.all(knob => not knob.overlaps(tip))

  // point_at fails if the tip would take a press that's made in its middle.
  middle = BoundingBox {
    x: tip.x + tip.width / 2.0,
    y: tip.y + tip.height / 2.0,
    width: 1.0,
    height: 1.0,
  }

  beneath = css(if tab.bounding_box(css("aside")).overlaps(middle) { "aside" } else { "canvas" })
  box = tab.bounding_box(beneath)
  tab.point_at(beneath, middle.x - box.x, middle.y - box.y)
}

test "in any window, every tip can be read, hides no knob and takes no press" {
  set_time_limit(8m)

  // A touch screen shows tips only to a keyboard, so it's tried just in the four tightest windows.
  (has_touch, sizes) = (each(false, true), windows(drawn: 2))
  (width, height) = sizes[each(0..(if has_touch { 4 } else { sizes.size }))]
  tab = open_page(window: (width, height), has_touch: has_touch, frame_rate: 10)
  tab.type("Challenge", "Free play: Bare floor")

  // This selects a lens, and leaves something to undo and to redo.
  tab.press_in("Next", "p")
  put_in_socket(tab, 1, :focus)
  for key in [key_for(:spread), "ctrl+z"] { tab.press(key) }
  select_socket(tab, 1)
  controls = scrolled_controls()
    + bottom_buttons.filter(name => name != "Logbook").map(name => role(:button, name))
  expect tab.count(css("[data-tip]")) == controls.size

  // A small panel scrolls, so each control is met on the way down and again on the way up.
  for control in controls + scrolled_controls().reversed() {
    // Scrolling to a control hides its tip, until it's left and come to again.
    for target in [control, "Logbook", control] {
      if has_touch { tab.focus(target) } else { tab.hover(target) }
    }

    wait(400ms)
    expect_tip_out_of_the_way(tab, width, height)
  }
}

test "a knob explains itself when it's reached by the keyboard" {
  tab = open_own_ring()
  tab.focus("Timing")
  tab.press("shift+tab")
  wait(1s)
  expect tab.is_focused("Focus knob") and tab.is_visible("Scales every lens at once")
}

test "every tip is on a control that can take the focus" {
  tab = open_own_ring()
  expect tab.is_visible("Strength") and tab.is_visible("Flaws")
  expect tab.count(css("[data-tip]"))
    == tab.count(css("button[data-tip], input[data-tip], select[data-tip]"))
}
