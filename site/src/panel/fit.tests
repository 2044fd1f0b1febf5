// The panel has to fit the window.
import test_tabs { BrowserTab, css }
import ../challenges { Challenge }
import ../visitor { Screen, bottom_buttons, expect_in_view, open_logbook, open_on, windows }

with test_tabs

test "on a narrow phone, every challenge's story and buttons fit, with the logbook open or closed" {
  set_time_limit(3m)
  (width, height) = each((320, 568), (360, 740), (568, 320))
  tab = open_on(Screen { width, height, has_touch: true })
  for challenge in Challenge.all {
    expect tab.value("Challenge") == challenge.name
    for box in tab.bounding_boxes(css(".story :is(select, button, p)")) {
      expect 0.0 <= box.x and box.x + box.width <= F64(width)
    }

    expect not tab.overflows_horizontally(css(".scroller, .story p"))
    expect_in_view(tab, bottom_buttons, width, height)

    open_logbook(tab)
    expect not tab.overflows_horizontally(css(".scroller"))
    expect_in_view(tab, ["Pause", "Use this ring", "Logbook"], width, height)
    tab.tap("Next")
  }
}

fn expect_panel_to_fit(tab: BrowserTab) {
  for (width, height) in windows(drawn: 2) {
    tab.resize(width, height)
    panel = tab.bounding_box(css("aside"))
    expect 0.0 <= panel.x and panel.x + panel.width <= F64(width)
    expect not tab.overflows_horizontally(css("aside, .scroller, .transport, aside :is(p, button)"))
    for box in tab.bounding_boxes(css("aside :not(option)")) {
      expect panel.x <= box.x and box.x + box.width <= F64(width)
    }
  }
}

test "in any window and every challenge, nothing in the panel runs off the side" {
  set_time_limit(8m)
  tab = open_on(Screen { width: 1100, height: 680, has_touch: each(false, true) })
  for challenge in Challenge.all {
    // A push has the longest description.
    for key in ["d", "d", "d", "5"] { tab.press_in("Next", key) }
    expect tab.value("Challenge") == challenge.name and tab.is_visible("Strength")
    expect_panel_to_fit(tab)
    open_logbook(tab)
    expect tab.is_visible("Run")
    expect_panel_to_fit(tab)
    tab.press_in("Next", "enter")
  }
}

// A touch screen's larger buttons leave no room for the last knobs of these two.
const too_tall_for_touch: List<Challenge> = [:pinwheel, :roller_coaster]

test "at 1100 by 680, the last knob needs no scrolling" {
  set_time_limit(3m)
  has_touch = each(false, true)
  tab = open_on(Screen { width: 1100, height: 680, has_touch })
  for challenge in Challenge.all {
    for key in ["d", "d", "d", "5"] { tab.press_in("Next", key) }
    (dials, scroller) = (tab.bounding_box(css(".dials")), tab.bounding_box(css(".scroller")))
    expect dials.y + dials.height <= scroller.height
      or (has_touch and too_tall_for_touch.has(challenge))
    tab.press_in("Next", "enter")
  }
}
