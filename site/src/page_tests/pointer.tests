// Taps and drags on the stage.
import math { tau }
import random
import test_tabs { BrowserTab, css }
import vectors { vec2 }
import ../bench { Bench }
import ../challenges
import ../physics/layout { socket_count }
import ../physics/optics { Optics }
import ../physics/shape { Point }
import ../physics/track { Track }
import ../readings
import ./visitor { beside, events_in, open_logbook, open_page, pixel_of, windows }

with test_tabs

// Touches the bottom bend of Three arms, and moves to each of these heights above it, in pixels.
fn touch_bottom_bend(rises: [F64]) -> BrowserTab {
  tab = open_page(window: (390, 800), has_touch: true, frame_rate: 10)
  tab.finger_down(css("canvas"), 195.0, 307.0)
  for rise in rises { tab.finger_move(css("canvas"), 195.0, 307.0 - rise) }
  tab.finger_up()
  tab
}

test "a tap that slips selects a bend, and doesn't move it" {
  tab = touch_bottom_bend([each(4.0, 10.0, 12.0)])
  expect tab.value("Reach") == "97" and tab.is_disabled("Undo")
}

test "a longer drag moves the bend as one step, even if it comes back" {
  (rises, reach) = each<(List<F64>, Text)>(([25.0], "37"), ([25.0, 4.0], "87"), ([13.0], "66"))
  tab = touch_bottom_bend(rises)
  expect tab.value("Reach") == reach
  tab.tap("Undo")
  expect tab.is_disabled("Undo")
  tab.finger_down(css("canvas"), 195.0, 307.0)
  expect tab.value("Reach") == "97"
}

test "a second finger builds nothing, and a drag that's interrupted is still one step" {
  tab = open_page(window: (390, 800), has_touch: true, frame_rate: 10)
  tab.finger_down(css("canvas"), 195.0, 307.0)
  tab.finger_down(css("canvas"), 214.0, 302.0, finger: 2)
  tab.finger_up(finger: 2)
  tab.finger_up()
  expect tab.value("Reach") == "97" and tab.is_disabled("Undo")

  tab.finger_down(css("canvas"), 195.0, 307.0)
  tab.finger_move(css("canvas"), 195.0, 282.0)
  tab.cancel_touch()
  expect tab.value("Reach") == "37"
  tab.tap("Undo")
  tab.finger_down(css("canvas"), 195.0, 307.0)
  tab.finger_up()
  expect tab.value("Reach") == "97" and tab.is_disabled("Undo")
}

type Click = on_portrait | right_on_portrait | on_floor

test "a click on the portrait nudges the bunch, but a right click or one on the floor doesn't" {
  tab = open_page(window: (1100, 680))
  tab.click("Pause")
  click = each(Click.on_portrait, :right_on_portrait, :on_floor)
  match click {
    :on_portrait => tab.click(css("canvas"))
    :right_on_portrait => tab.right_click(css("canvas"))
    :on_floor => {
      tab.point_at(css("canvas"), 23.0, 340.0)
      tab.pointer_down()
      tab.pointer_up()
    }
  }

  expect tab.is_disabled("Undo")
  open_logbook(tab)
  expect events_in(tab)
    == if click is :on_portrait {
      "Lap 1 lost none. The bunch was nudged."
    } else {
      "Lap 1 lost none."
    }
}

// Where a press lands on the canvas, and the stops that it slides to from there, in pixels.
data Gesture { landing: Point, stops: List<Point>, is_finger: Bool }

fn Gesture.make_in(self, tab: BrowserTab) {
  if @is_finger {
    tab.finger_down(css("canvas"), @landing.x, @landing.y)
    for stop in @stops { tab.finger_move(css("canvas"), stop.x, stop.y) }
    tab.finger_up()
  } else {
    tab.point_at(css("canvas"), @landing.x, @landing.y)
    tab.pointer_down()
    for stop in @stops { tab.point_at(css("canvas"), stop.x, stop.y) }
    tab.pointer_up()
  }
}

// Each pixel that the page hears of after the landing. A test's finger gets to a stop in eight
// moves.
fn Gesture.path(self) -> List<Point> {
  var path = List<Point>(), from = copy @landing
  moves = if @is_finger { 8 } else { 1 }
  for stop in @stops {
    for move in 1..=moves { path.push(from.mix(stop, F64(move) / F64(moves))) }
    from = stop
  }

  path
}

// The model is a bench that's dragged along the path from where that first goes over 30 cm, or not
// at all if it was a finger's tap.
test "in any window, a finger that stays within 12 pixels moves nothing, and any other press drags" {
  set_time_limit(8m)
  tab = open_page(window: (390, 800), has_touch: true, frame_rate: 10)
  tab.tap("Pause")
  given = challenges.design_of(:three_arms)
  (is_finger, farthest) = each((true, 12.0), (true, 12.1), (true, 40.0), (false, 12.0))
  var dice = random.new(1)
  for (columns, rows) in windows(drawn: 4) {
    tab.resize(columns, rows)
    middle = pixel_of(tab, vec2(0.0, 0.0))
    pixels_a_meter = pixel_of(tab, vec2(1.0, 0.0)).x - middle.x

    // These are a bend, a lens and any socket at all.
    for socket in [2 + 4 * dice.below(9), 4 + 4 * dice.below(8), dice.below(socket_count)] {
      landing = middle + beside(given.layout, socket, dice.float() - 0.5) * pixels_a_meter
      var stops = List<Point>()
      for slip in [farthest, farthest * dice.float()] {
        angle = tau * dice.float()
        stops.push(landing + vec2(angle.cos(), angle.sin()) * slip)
      }

      gesture = Gesture { landing, stops, is_finger }
      gesture.make_in(tab)

      var model = Bench(given)
      model.press((landing - middle) / pixels_a_meter)
      if not (is_finger and farthest <= 12.0) {
        path = gesture.path()
        start = path.find_where(pixel => (pixel - landing).length() > 0.3 * pixels_a_meter)
        for pixel in path[(start else path.size)..] {
          model.drag((pixel - middle) / pixels_a_meter)
        }
      }

      model.release()
      expect_to_show(tab, model)
      while tab.is_enabled("Undo") { tab.press_in("Undo", "enter") }
    }
  }
}

fn expect_to_show(tab: BrowserTab, model: Bench) {
  if model.selected_part() is some(part) {
    expect tab.value(part.kind.dial) == "{part.setting}"
    expect tab.texts(css(".selection strong")) == ["{part.kind.label}:"]
  } else {
    expect tab.is_disabled("Remove")
  }

  expect tab.is_visible(readings.explanation(Optics.of(Track.of(model.design))))
  expect tab.is_enabled("Undo") == model.can_undo()
}
