// What the page's tests share: ways to open the page, to look at it, to touch it and to play on.
import random
import test_tabs { BrowserTab, TestColor, css, open_blank_tab, wait }
import vectors { vec2 }

// A tab loads the page by itself. This tells `stet test` that these are that page's tests.
import ../app
import ../physics/layout { Kind, Layout, Socket }
import ../physics/shape { Point, Shape }
import ../scene/stage

// ## Opening the page

// Every test's tab comes from here. Unless it's told otherwise, it's 1280 by 800, with about 60
// frames a second. A GPU is drawn in software, so it gets a smaller window, and stays off until
// `draw_frames`.
pub fn open_page(
  window: (Int, Int)? = none,
  has_touch: Bool = false,
  has_gpu: Bool = false,
  frame_rate: Int? = none,
) -> BrowserTab {
  tab = open_blank_tab()
  if has_touch { tab.add_touch_screen() }
  if has_gpu {
    tab.add_gpu()
    tab.resize(980, 560)
    tab.set_gpu_drawing(false)
  }

  if window is some((width, height)) { tab.resize(width, height) }
  if frame_rate is some(per_second) { tab.set_frame_rate(per_second) }
  tab.visit("/")
  if has_gpu { wait(100ms) }
  tab
}

// A challenge that has just begun at the fast pace, at 20 frames a second.
pub fn open_running_fast(challenge: Str, has_gpu: Bool = false) -> BrowserTab {
  tab = open_page(has_gpu: has_gpu)
  tab.set_frame_rate(20)
  tab.type("Challenge", challenge)
  tab.click("Fast")
  wait(100ms)
  tab
}

// Bare floor, paused, with a lens in socket 2 and the Focus knob at 80%.
pub fn open_own_ring() -> BrowserTab {
  tab = open_page(frame_rate: 10)
  tab.type("Challenge", "Free play: Bare floor")
  tab.focus("Next")
  tab.press("p")
  put_in_socket(tab, 2, :focus)
  tab.type("Focus knob", "800")
  tab
}

// Windows that are at least 320 by 568, either way up. The first have the least room to spare, and
// the rest are drawn, mostly from small ones. Resizing one tab is far quicker than opening many.
pub fn windows(drawn: Int) -> List<(Int, Int)> {
  var sizes: List<(Int, Int)> = [
    (320, 568), (568, 320), (568, 568), (569, 568), (381, 568), (320, 2560), (2560, 320),
    (1100, 680),
  ]
  var dice = random.new(1)
  for k in 0..drawn {
    (short, long) = (320 + dice.below(1 + dice.below(1200)), 568 + dice.below(1 + dice.below(2000)))
    sizes.push(if k % 2 == 0 { (short, long) } else { (long, short) })
  }

  sizes
}

// ## The stage

pub fn draw_frames(tab: BrowserTab, time: Duration = 34ms) {
  tab.set_gpu_drawing(true)
  wait(time)
  tab.set_gpu_drawing(false)
}

// Where a place on the stage is on the canvas.
pub fn pixel_of(tab: BrowserTab, at: Point) -> Point {
  box = tab.bounding_box(css("canvas"))
  vec2(box.width, box.height) / 2.0 + at * min(box.width / stage.width, box.height / stage.height)
}

pub fn color_at(tab: BrowserTab, at: Point) -> TestColor {
  pixel = pixel_of(tab, at)
  tab.color_at(css("canvas"), pixel.x, pixel.y)
}

pub fn lamp_color(tab: BrowserTab) -> TestColor {
  color_at(tab, stage.lamp_at.to_f64() + vec2(0.3, 0.3))
}

// The place that's this far out from the middle of the pipe, at a socket.
pub fn beside(layout: Layout, socket: Socket, meters_out: F64) -> Point {
  node = Shape.of(layout).socket(socket)
  node.at + node.outward * meters_out
}

pub fn brightness(color: TestColor) -> Int { Int(color.r) + color.g + color.b }

// For things that are made of dots, which one pixel could fall between.
pub fn brightest_near(tab: BrowserTab, at: Point) -> Int {
  var brightest = 0
  for k in -2..=2 {
    brightest = max(brightest, brightness(color_at(tab, at + vec2(0.06, 0.03) * F64(k))))
  }

  brightest
}

pub fn point_at(tab: BrowserTab, at: Point) {
  pixel = pixel_of(tab, at)
  tab.point_at(css("canvas"), pixel.x, pixel.y)
}

pub fn drag(tab: BrowserTab, from: Point, to: Point) {
  point_at(tab, from)
  tab.pointer_down()
  point_at(tab, to)
  tab.pointer_up()
}

pub fn tap(tab: BrowserTab, at: Point) { drag(tab, at, at) }

// ## Building with the keys

// Nothing may be selected yet, since "d" steps on from the selection, or else from the station.
pub fn select_socket(tab: BrowserTab, socket: Socket) {
  for _ in 0..socket { tab.press("d") }
}

pub fn key_for(kind: Kind) -> Text { "{Int(kind) + 1}" }

pub fn put_in_socket(tab: BrowserTab, socket: Socket, kind: Kind) {
  select_socket(tab, socket)
  tab.press(key_for(kind))
}

// ## The panel

pub const bottom_buttons: List<Text> = [
  "Pause", "Slow", "Normal", "Fast", "Nudge", "Inject", "Logbook",
]

pub fn expect_in_view(tab: BrowserTab, controls: [Text], width: Int, height: Int) {
  for control in controls {
    box = tab.bounding_box(control)
    expect 0.0 <= box.x and box.x + box.width <= F64(width)
    expect 0.0 <= box.y and box.y + box.height <= F64(height)
  }
}

// A slider's thumb is this wide, and its middle stops half of that short of each end.
const thumb_pixels = 16.0

// Takes hold of a slider, moves it to each of these shares of its length, and keeps hold of it.
pub fn hold_through(tab: BrowserTab, slider: Str, shares: [F64]) {
  box = tab.bounding_box(slider)
  for k, share in shares {
    tab.point_at(slider, thumb_pixels / 2.0 + share * (box.width - thumb_pixels), box.height / 2.0)
    if k == 0 { tab.pointer_down() }
  }
}

pub fn slide(tab: BrowserTab, slider: Str, shares: [F64]) {
  hold_through(tab, slider, shares)
  tab.pointer_up()
}

// The numbers circulating, delivered, lost and injected, as the panel shows them.
pub fn tally(tab: BrowserTab) -> (Int, Int, Int, Int) {
  counts = tab.texts(css(".tally dd")).filter_map(text => text.replace(",", "").to_int())
  [circulating, delivered, lost, injected] = counts else panic("there are four counts")
  expect circulating + delivered + lost == injected
  (circulating, delivered, lost, injected)
}

// The label of the pace button that's lit.
pub fn pace_in(tab: BrowserTab) -> Text { tab.name_of(css(".transport [aria-pressed=true]")) }

pub fn events_in(tab: BrowserTab) -> Text { tab.texts(css(".events")).join("") }

pub fn messages_in(tab: BrowserTab) -> List<Text> { tab.texts(css(".toast > :first-child")) }

// ## Playing on

pub fn open_logbook(tab: BrowserTab) {
  tab.press("l")
  wait(100ms)
}

pub fn run_to_lap(tab: BrowserTab, lap: Int) {
  while not tab.is_visible("Lap {lap}") { wait(50ms) }
}

// This stops in the rest after the last of them.
pub fn finish_runs(tab: BrowserTab, count: Int) {
  for _ in 0..count {
    while tally(tab).0 == 0 { wait(200ms) }
    while tally(tab).0 > 0 { wait(200ms) }
  }
}
