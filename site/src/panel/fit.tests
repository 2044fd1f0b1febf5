// The panel has to fit the window.
import test_tabs { css }
import ../challenges { Challenge }
import ../visitor { Screen, bottom_buttons, expect_in_view, open_logbook, open_on }

with test_tabs

test "on a narrow phone, every challenge's story and buttons fit, with the logbook open or closed" {
  set_time_limit(3m)
  (width, height) = each((320, 568), (360, 740), (568, 320))
  tab = open_on(Screen { width, height, has_touch: true })
  for challenge in Challenge.all {
    expect tab.value("Challenge") == challenge.name
    for box in tab.bounding_boxes(css(".story :is(select, button, p)")) {
      expect 0.0 <= box.x and box.x + box.width <= F64(width)
    }

    expect not tab.overflows_horizontally(css(".scroller, .story p"))
    expect_in_view(tab, bottom_buttons, width, height)

    open_logbook(tab)
    expect not tab.overflows_horizontally(css(".scroller"))
    expect_in_view(tab, ["Pause", "Use this ring", "Logbook"], width, height)
    tab.tap("Next")
  }
}
