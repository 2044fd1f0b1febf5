// Taps and drags on the stage.
import test_tabs { BrowserTab, css }
import ./visitor { Screen, open_on }

with test_tabs

// Touches the bottom bend of Three arms, and moves to each of these heights above it, in pixels.
fn touch_bottom_bend(rises: [F64]) -> BrowserTab {
  tab = open_on(Screen { width: 390, height: 800, has_touch: true })
  tab.finger_down(css("canvas"), 195.0, 307.0)
  for rise in rises { tab.finger_move(css("canvas"), 195.0, 307.0 - rise) }
  tab.finger_up()
  tab
}

test "a tap that slips selects a bend, and doesn't move it" {
  tab = touch_bottom_bend([each(4.0, 10.0, 12.0)])
  expect tab.value("Reach") == "97" and tab.is_disabled("Undo")
}

test "a longer drag moves the bend as one step, even if it comes back" {
  (rises, reach) = each<(List<F64>, Text)>(([25.0], "37"), ([25.0, 4.0], "87"), ([13.0], "66"))
  tab = touch_bottom_bend(rises)
  expect tab.value("Reach") == reach
  tab.tap("Undo")
  expect tab.is_disabled("Undo")
  tab.finger_down(css("canvas"), 195.0, 307.0)
  expect tab.value("Reach") == "97"
}
