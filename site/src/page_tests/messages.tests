// The scores and refusals, as a visitor meets them on the page.
import test_tabs { BoundingBox, BrowserTab, css, role, wait }
import vectors { vec2 }
import ../challenges
import ../physics/layout { socket_count }
import ./visitor {
  beside, bottom_buttons, expect_in_view, finish_runs, key_for, messages_in, open_page,
  open_running_fast, pace_in, pixel_of, point_at, select_socket, tally, tap, windows,
}

with test_tabs

// The square that holds every socket of every ring. A bend stands up to 11.6 meters from the
// middle, and takes a press from 1.7 farther out.
fn room_for_sockets(tab: BrowserTab) -> BoundingBox {
  (canvas, corner) = (tab.bounding_box(css("canvas")), vec2(13.3, 13.3))
  (from, to) = (pixel_of(tab, corner * -1.0), pixel_of(tab, corner))
  BoundingBox {
    x: canvas.x + from.x,
    y: canvas.y + from.y,
    width: to.x - from.x,
    height: to.y - from.y,
  }
}

fn expect_whole_and_clear(tab: BrowserTab, message: Str, width: Int, height: Int) {
  expect messages_in(tab) == [message]
  expect_in_view(tab, [css(".toast"), css(".toast > :first-child")], width, height)
  expect not tab.overflows_horizontally(css(".toasts, .toast, .toast > :first-child"))
  (toast, list) = (tab.bounding_box(css(".toast")), tab.bounding_box(css(".toasts")))
  expect not toast.overlaps(room_for_sockets(tab))
  buttons = tab.bounding_boxes(css(".transport button"))
  expect buttons.size == bottom_buttons.size
  expect buttons.all(button => not button.overlaps(toast) and not button.overlaps(list))
}

test "on a small phone, the score can be read whole, and Pause can be tapped while it shows" {
  set_time_limit(5m)
  tab = open_page(window: (667, 375), has_touch: true, frame_rate: 10)
  tab.tap("Fast")
  finish_runs(tab, 1)
  for (width, height) in [(667, 375), (640, 360), (568, 320), (844, 390), (320, 568)] {
    tab.resize(width, height)
    tab.tap("Normal")
    expect_whole_and_clear(tab, "55% delivered.", width, height)
    tab.tap("Pause")
    expect pace_in(tab) == "Pause" and messages_in(tab) == ["55% delivered."]
  }
}

test "at 568 by 320, the whole of a win can be read" {
  set_time_limit(5m)
  tab = open_page(window: (568, 320), has_touch: true, frame_rate: 10)
  tab.tap("Fast")
  finish_runs(tab, 1)
  tab.type("Focus knob", "1000")
  finish_runs(tab, 1)
  expect_whole_and_clear(tab, "100% delivered. You solved Three arms!", 568, 320)
}

// No message is longer than this one.
const open_ring = "The ring wouldn't close without a bend near there."

test "in any window, a message is whole, and clear of the sockets and the bottom buttons" {
  set_time_limit(3m)
  tab = open_page(window: (1100, 680), has_touch: each(false, true), frame_rate: 10)
  tab.type("Challenge", "Free play: Bare floor")
  tab.focus("Next")
  select_socket(tab, 4)
  tab.press("x")
  for (width, height) in windows(drawn: 60) {
    tab.resize(width, height)
    expect_whole_and_clear(tab, open_ring, width, height)
  }

  // It stays so once it has been up for a while.
  wait(500ms)
  for (width, height) in [(1100, 680), (1100, 1100), (390, 800)] {
    tab.resize(width, height)
    expect_whole_and_clear(tab, open_ring, width, height)
  }
}

const crowded = "Two bends need a socket between them."

test "three refusals leave one message, and the next click builds" {
  tab = open_page(window: (1100, 680), frame_rate: 10)
  layout = challenges.layout_of(:hairpins)
  tab.type("Challenge", "3. Hairpins")
  for socket in [5, 10, 12] {
    wait(500ms)
    tap(tab, beside(layout, socket, 0.0))
  }

  expect messages_in(tab) == [crowded] and tab.is_disabled("Undo")
  tab.point_at(css("canvas"), 296.0, 548.0)
  tab.pointer_down()
  tab.pointer_up()
  expect tab.value("Reach") == "90"
  tab.click("Undo")
  expect tab.is_disabled("Undo")

  // Going backward, this selects socket 20, which is empty again.
  for _ in 0..16 { tab.press("a") }
  expect tab.is_disabled("Remove")
}

type Deed = crowd_a_bend | open_the_ring | linger | dismiss | toggle_logbook
type Deeds = List<Deed> where it.size <= 10

test "only the newest message shows, for five seconds, unless the logbook is open" (deeds: Deeds) {
  set_time_limit(3m)
  tab = open_page(frame_rate: 1)
  tab.type("Challenge", "Free play: Bare floor")

  // Socket 5 is empty, and the ring can't do without the bend in the one before it.
  tab.press_in("Next", "p")
  select_socket(tab, 5)
  var newest = "", seconds_left = 0, is_looking_back = false
  for deed in deeds {
    match deed {
      :crowd_a_bend => tab.press_in("Next", "1")
      :open_the_ring => for key in ["a", "x", "d"] { tab.press_in("Next", key) }
      :linger => wait(2s)
      :dismiss => if tab.is_visible("Dismiss") { tab.press_in("Dismiss", "enter") }
      :toggle_logbook => {
        tab.press_in("Next", "l")
        wait(2s)
      }
    }

    match deed {
      :linger | :toggle_logbook => seconds_left -= 2
      _ if is_looking_back => continue
      :crowd_a_bend => (newest, seconds_left) = (crowded, 5)
      :open_the_ring => (newest, seconds_left) = (open_ring, 5)
      :dismiss => seconds_left = 0
    }

    if deed is :toggle_logbook { is_looking_back = not is_looking_back }
    if seconds_left > 0 and not is_looking_back {
      expect messages_in(tab) == [newest]
    } else {
      expect messages_in(tab).is_empty()
    }
  }
}

test "a score replaces a refusal, and a refusal replaces a score" {
  set_time_limit(3m)
  tab = open_running_fast("1. Three arms")
  select_socket(tab, 3)
  while tally(tab).0 > 0 {
    tab.press("1")
    wait(1s)
  }

  expect messages_in(tab) == ["55% delivered."]
  tab.press("1")
  expect messages_in(tab) == [crowded]
}

// point_at fails if anything but its target would take a press there. This tab has no GPU, so the
// notice that says so is showing too.
test "in any window, every socket and bottom button takes its press while a message shows" {
  set_time_limit(3m)
  tab = open_page(window: (1100, 680), has_touch: each(false, true), frame_rate: 10)
  layout = challenges.layout_of(:roller_coaster)
  tab.type("Challenge", "Free play: Roller coaster")
  tab.focus("Next")
  select_socket(tab, 1)
  for _ in 0..3 { tab.press(key_for(:bend)) }
  for (width, height) in windows(drawn: 2) {
    tab.resize(width, height)
    for socket in 0..socket_count { point_at(tab, beside(layout, socket, 0.0)) }
    for button in bottom_buttons { tab.point_at(role(:button, button), 10.0, 2.0) }
    expect tab.is_visible(crowded) and tab.is_visible("This page needs WebGPU.")
  }
}
