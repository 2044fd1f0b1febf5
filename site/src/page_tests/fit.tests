// The panel has to fit the window.
import test_tabs { BrowserTab, css, wait }
import ../challenges { Challenge }
import ./visitor {
  beside, bottom_buttons, events_in, expect_in_view, finish_runs, open_logbook, open_page,
  open_running_fast, put_in_socket, run_to_lap, tap, windows,
}

with test_tabs

test "on a narrow phone, every challenge's story and buttons fit, with the logbook open or closed" {
  set_time_limit(3m)
  (width, height) = each((320, 568), (360, 740), (568, 320))
  tab = open_page(window: (width, height), has_touch: true, frame_rate: 10)
  for challenge in Challenge.all {
    expect tab.value("Challenge") == challenge.name
    for box in tab.bounding_boxes(css(".story :is(select, button, p)")) {
      expect 0.0 <= box.x and box.x + box.width <= F64(width)
    }

    expect not tab.overflows_horizontally(css(".scroller, .story p"))
    expect_in_view(tab, bottom_buttons, width, height)

    open_logbook(tab)
    expect not tab.overflows_horizontally(css(".scroller"))
    expect_in_view(tab, ["Pause", "Use this ring", "Logbook"], width, height)
    tab.tap("Next")
  }
}

fn expect_panel_to_fit(tab: BrowserTab) {
  for (width, height) in windows(drawn: 2) {
    tab.resize(width, height)
    panel = tab.bounding_box(css("aside"))
    expect 0.0 <= panel.x and panel.x + panel.width <= F64(width)
    expect not tab.overflows_horizontally(css("aside, .scroller, .transport, aside :is(p, button)"))
    for box in tab.bounding_boxes(css("aside :not(option)")) {
      expect panel.x <= box.x and box.x + box.width <= F64(width)
    }
  }
}

test "in any window and every challenge, nothing in the panel runs off the side" {
  set_time_limit(8m)
  tab = open_page(window: (1100, 680), has_touch: each(false, true), frame_rate: 10)
  for challenge in Challenge.all {
    // A push has the longest description.
    tab.focus("Next")
    put_in_socket(tab, 3, :push)
    expect tab.value("Challenge") == challenge.name and tab.is_visible("Strength")
    expect_panel_to_fit(tab)
    open_logbook(tab)
    expect tab.is_visible("Run")
    expect_panel_to_fit(tab)
    tab.press_in("Next", "enter")
  }
}

// A touch screen's larger buttons leave no room for the last knobs of these two.
const too_tall_for_touch: List<Challenge> = [:pinwheel, :roller_coaster]

test "at 1100 by 680, the last knob needs no scrolling" {
  set_time_limit(3m)
  has_touch = each(false, true)
  tab = open_page(window: (1100, 680), has_touch: has_touch, frame_rate: 10)
  for challenge in Challenge.all {
    tab.focus("Next")
    put_in_socket(tab, 3, :push)
    (dials, scroller) = (tab.bounding_box(css(".dials")), tab.bounding_box(css(".scroller")))
    expect dials.y + dials.height <= scroller.height
      or (has_touch and too_tall_for_touch.has(challenge))
    tab.press_in("Next", "enter")
  }
}

test "at 1100 by 680, Bare floor's bottom buttons are in view after a tap on a bend" {
  tab = open_page(window: (1100, 680))
  tab.type("Challenge", "Free play: Bare floor")
  tap(tab, beside(challenges.layout_of(:bare_floor), 13, 0.0))
  expect tab.is_visible("Reach")
  expect_in_view(tab, bottom_buttons, 1100, 680)
}

// In a square or a tall window, the panel is under the stage.
test "at 1100 by 680 or larger, the bottom buttons are in view in every challenge" {
  set_time_limit(3m)
  (width, height) = each((1100, 680), (2560, 680), (1920, 1080), (1100, 1100), (1200, 1920))
  tab = open_page(window: (width, height), frame_rate: 1)
  for challenge in challenges.Challenge.all {
    expect tab.value("Challenge") == challenge.name

    // A push has the longest description.
    tab.focus("Next")
    put_in_socket(tab, 3, :push)
    expect tab.is_visible("Strength")
    expect_in_view(tab, bottom_buttons, width, height)
    tab.click("Next")
  }
}

test "at 1100 by 680, Wipe needs no scrolling in any challenge, with a bend selected" {
  set_time_limit(3m)
  tab = open_page(window: (1100, 680), frame_rate: 1)
  for challenge in challenges.Challenge.all {
    layout = challenges.layout_of(challenge)
    (socket, _) =
      layout.placed().first_where(((_, part)) => part.kind is :bend) else panic("it has one")
    tap(tab, beside(layout, socket, 0.0))
    expect tab.value("Challenge") == challenge.name and tab.is_visible("Reach")
    expect_in_view(tab, bottom_buttons, 1100, 680)
    expect_in_view(tab, ["Wipe"], 1100, tab.bounding_box(css(".scroller")).height.to_int_clamped())
    tab.click("Next")
  }
}

test "on a phone, Wipe is level with the counts, and the bottom buttons are in view" {
  (width, height) = each((390, 800), (320, 520))
  tab = open_page(window: (width, height), has_touch: true)
  tab.type("Challenge", "Free play: Roller coaster")
  tap(tab, beside(challenges.layout_of(:roller_coaster), 5, 0.0))
  expect tab.is_visible("Reach")
  for scroll in [0.0, 1000.0] {
    tab.scroll_by(css(".scroller"), 0.0, scroll)
    (wipe, counts) = (tab.bounding_box("Wipe"), tab.bounding_box(css(".tally dl")))
    expect wipe.y == counts.y and wipe.height == counts.height
    expect counts.x + counts.width <= wipe.x and wipe.x + wipe.width <= F64(width)
    expect_in_view(tab, bottom_buttons, width, height)
  }
}

// ## The open logbook

test "at 1100 by 680, the fullest logbook needs no scrolling, and is clear of the stage" {
  set_time_limit(3m)
  tab = open_running_fast("Free play: Bare floor")
  tab.resize(1100, 680)
  finish_runs(tab, 1)
  for key in ["p", "i", "i"] {
    tab.press(key)
    wait(50ms)
  }

  put_in_socket(tab, 2, :focus)
  wait(50ms)
  tab.press("n")
  wait(50ms)
  tab.type("Flaws", "100")
  tab.type("Crowding", "100")
  tab.type("Timing", "100")
  open_logbook(tab)
  expect events_in(tab).ends_with(
    "The ring changed. A knob changed. The bunch was nudged. Another bunch was injected."
  )
  expect tab.count(css(".lamp .warning")) == 1

  // This leaves a line for a sweep's flag, and another for a longer summary.
  (last, panel) = (tab.bounding_box(css(".settings")), tab.bounding_box(css(".scroller")))
  expect tab.bounding_box(css("h1")).y >= 0.0 and last.y + last.height + 45.0 < panel.height
  expect panel.x >= tab.bounding_box(css("canvas")).width
}

test "on a phone, the slider stays in view under the ring, and a finger moves it" {
  set_time_limit(3m)
  (width, height) = each((390, 800), (320, 520))
  tab = open_page(window: (width, height), has_touch: true, frame_rate: 20)
  tab.tap("Fast")
  run_to_lap(tab, 3)
  button = tab.bounding_box("Logbook")
  expect button.x + button.width <= F64(width)
  tab.tap("Logbook")
  wait(100ms)

  panel = tab.bounding_box(css(".scroller"))
  expect panel.y >= tab.bounding_box(css("canvas")).height
  for (scroll, from, to, lap) in [(0.0, 0.99, 0.01, "Lap 1"), (1000.0, 0.01, 0.5, "Lap 2")] {
    tab.scroll_by(css(".scroller"), 0.0, scroll)
    box = tab.bounding_box("Lap")
    expect panel.y <= box.y and box.y + box.height <= panel.y + panel.height + 0.5
    tab.finger_down("Lap", box.width * from, box.height / 2.0)
    tab.finger_move("Lap", box.width * to, box.height / 2.0)
    tab.finger_up()
    expect tab.attribute("Lap", "aria-valuetext") == lap
  }
}
