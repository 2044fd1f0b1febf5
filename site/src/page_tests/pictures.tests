// What the GPU draws of the live machine.
import test_tabs { TestColor, wait }
import vectors { vec2 }
import ../challenges
import ../physics/beam
import ../physics/machine { Machine }
import ../physics/shape { Point }
import ../physics/track { Track }
import ../scene/glows
import ../scene/stage
import ./visitor {
  beside, brightest_near, brightness, color_at, drag, draw_frames, lamp_color, open_page, tally,
}

with test_tabs

test "the pipe and the parts are drawn where the layout has them" {
  set_time_limit(3m)
  (tab, layout) = (open_page(has_gpu: true), challenges.layout_of(:three_arms))
  draw_frames(tab)

  (wall, bore) = (color_at(tab, beside(layout, 3, 0.76)), color_at(tab, beside(layout, 3, 0.0)))
  expect brightness(wall) > brightness(bore) + 100
  bend = color_at(tab, beside(layout, 6, 1.08))
  expect bend.b > 130 and bend.b > bend.r + 60
  focus = color_at(tab, beside(layout, 8, 1.0))
  expect focus.g > 130 and focus.g > focus.r + 60
  twist = color_at(tab, beside(layout, 13, 0.0))
  expect twist.r > twist.g + 40
  push = color_at(tab, beside(layout, 9, 1.18))
  expect push.r > 130 and push.r > push.b + 50

  expect color_at(tab, stage.source_at.to_f64()).b > 220
  for x in [-11.0, 11.0] {
    y = F64(if x < 0.0 { stage.source_at.y } else { stage.target_at.y })
    expect brightness(color_at(tab, vec2(x, y - 0.3)))
      > brightness(color_at(tab, vec2(x, y - 1.0))) + 60
  }
}

// At 44 meters a second, the bunch takes 0.39 s to reach the station and 0.76 s more to socket 18.
test "the bunch goes clockwise round the pipe, and leaves threads behind it" {
  set_time_limit(3m)
  (tab, layout) = (open_page(has_gpu: true), challenges.layout_of(:three_arms))
  wait(800ms)
  draw_frames(tab, time: 250ms)

  behind = brightness(color_at(tab, beside(layout, 14, 0.0)))
  bunch = brightness(color_at(tab, beside(layout, 18, 0.0)))
  ahead = brightness(color_at(tab, beside(layout, 26, 0.0)))
  expect bunch > 600 and bunch > behind + 100 and behind > ahead + 100
}

test "the instruments show an amber lamp, the bunch on its wave, and its portrait once it's in" {
  set_time_limit(3m)
  tab = open_page(has_gpu: true)
  draw_frames(tab)
  lamp = lamp_color(tab)
  expect lamp.r > 220 and lamp.r > lamp.g > lamp.b + 60
  expect brightest_near(tab, vec2(0.5, 0.5)) < 120

  // A tune of 2.34 puts the needle at four o'clock, and the wave's crest is behind the bunch.
  (dial, wave) = (stage.lamp_at.to_f64(), stage.surf_at.to_f64())
  expect brightest_near(tab, dial + vec2(0.85, 0.53) * 1.3) > 520
  expect brightest_near(tab, dial - vec2(0.85, 0.53) * 1.3) < 420
  expect brightest_near(tab, wave + vec2(-1.5, -1.11))
    > brightest_near(tab, wave + vec2(1.5, -1.11)) + 120

  wait(600ms)
  draw_frames(tab)
  expect brightest_near(tab, vec2(0.5, 0.5)) > 350
  expect brightest_near(tab, stage.surf_at.to_f64()) > 600
}

fn is_orange(color: TestColor) -> Bool { color.r > 200 and color.r > color.b + 50 }

// Where the most particles are lost in this challenge, and the place that's farthest from any loss.
fn worst_and_best_wall(challenge: challenges.Challenge) -> (Point, Point) {
  var machine = Machine(Track.of(challenges.design_of(challenge)))
  machine.inject()
  while not machine.is_empty() { _ = machine.step(0.7) }

  counts = machine.beam.marks
  places = List.filled_by(counts.size, patch => {
    (counts[patch], glows.place_of(beam.middle_of(patch), machine.track.shape))
  })

  marked = places.filter(((count, _)) => count > 0)
  worst = marked.max_by(((count, _)) => count) else panic("there were losses")
  best = places.max_by(((_, at)) => marked.map(((_, mark)) => (mark - at).length()).min() else 0.0)
  (worst.1, best?.1 else panic("there are walls"))
}

test "the wall keeps a glow where particles were lost, until the visitor starts over" {
  set_time_limit(3m)
  (tab, (worst, best)) = (open_page(has_gpu: true), worst_and_best_wall(:out_of_order))
  tab.type("Challenge", "5. Out of order")
  tab.click("Fast")
  wait(100ms)
  while tally(tab).0 > 0 { wait(200ms) }

  // This leaves time for the flash and the sparks to die down.
  wait(2500ms)
  draw_frames(tab)
  expect is_orange(color_at(tab, worst)) and not is_orange(color_at(tab, best))
  tab.click("Start over")
  draw_frames(tab)
  expect not is_orange(color_at(tab, worst))
}

// Each loss in this challenge that's over half a meter from any other, and the way out of the pipe
// there. These strides are the page's own, when its pace is fast and its frames are slow.
fn lone_losses(challenge: challenges.Challenge) -> List<(Point, Point)> {
  var machine = Machine(Track.of(challenges.design_of(challenge)))
  var losses = List<(Point, Point)>()
  machine.inject()
  while not machine.is_empty() {
    for hit in machine.step(11.0 / 14.0).hits {
      at = machine.track.shape.place(hit.along, if hit.wall is :outer { 0.72 } else { -0.72 })
      losses.push((at, (at - machine.track.shape.place(hit.along, 0.0)) / 0.72))
    }
  }

  losses.filter(((at, _)) => losses.count(((other, _)) => (other - at).length() < 0.5) == 1)
}

// How much more red than blue there is, which sets a glow apart from the wall and the bends.
fn warmth(color: TestColor) -> Int { color.r - color.b }

test "a lone loss glows at its own place, and not 20 cm away in any direction" {
  set_time_limit(3m)
  (tab, losses) = (open_page(has_gpu: true), lone_losses(:adrift))
  tab.resize(980, 560, pixel_ratio: 2.0)
  tab.set_frame_rate(10)
  tab.type("Challenge", "2. Adrift")
  tab.click("Fast")
  wait(100ms)
  while tally(tab).0 > 0 { wait(100ms) }

  // The sparks are gone by now, and the next bunch hasn't started.
  wait(4800ms)
  draw_frames(tab, time: 200ms)
  expect tally(tab) == (0, 0, 2400, 2400) and losses.size >= 2
  for (at, out) in losses {
    expect warmth(color_at(tab, at)) > 25
    for away in [out, out * -1.0, out.perpendicular(), out.perpendicular() * -1.0] {
      expect warmth(color_at(tab, at + away * 0.2)) < 15
    }
  }
}

test "a delivery lights the target's rim as far round as the score, and bursts there" {
  set_time_limit(5m)
  (tab, target) = (open_page(has_gpu: true), stage.target_at.to_f64())
  tab.set_frame_rate(20)
  tab.click("Fast")
  while tally(tab).0 > 0 { wait(200ms) }
  expect 1000 < tally(tab).1 < 1600
  wait(300ms)
  draw_frames(tab, time: 100ms)
  expect brightest_near(tab, target + vec2(-0.7, 0.6)) > 350

  wait(2200ms)
  draw_frames(tab, time: 100ms)
  (lit, unlit) =
    (color_at(tab, target + vec2(1.5, 0.0)), color_at(tab, target + vec2(-1.06, -1.06)))
  expect lit.g > 200 and unlit.g < 140
  expect brightest_near(tab, target + vec2(-0.7, 0.6)) < 350
}

test "a bend that's too sharp has a red rim, and the run outlasts the loss of the GPU" {
  set_time_limit(3m)
  (tab, layout) = (open_page(has_gpu: true), challenges.layout_of(:hairpins))
  tab.type("Challenge", "3. Hairpins")
  tab.lose_gpu(missing_for: 1s)
  wait(2500ms)
  draw_frames(tab)
  rim = color_at(tab, beside(layout, 11, 1.31))
  expect rim.r > 150 and rim.r > rim.b + 30
  expect tab.is_visible("Lap 2") and tally(tab).3 == 2400
}

test "dragging one magnet onto another swaps them, and turns the lamp from red to green" {
  set_time_limit(3m)
  (tab, layout) = (open_page(has_gpu: true), challenges.layout_of(:out_of_order))
  tab.type("Challenge", "5. Out of order")
  tab.click("Pause")
  draw_frames(tab)
  (red, spread) = (lamp_color(tab), color_at(tab, beside(layout, 15, 1.1)))
  expect tab.is_visible("Unstable") and red.r > red.g + 80
  expect spread.b > spread.r > spread.g

  drag(tab, beside(layout, 12, 0.0), beside(layout, 15, 0.0))
  draw_frames(tab)
  (green, focus) = (lamp_color(tab), color_at(tab, beside(layout, 15, 1.0)))
  expect tab.is_visible("Stable") and green.g > green.r + 80
  expect focus.g > focus.r + 60

  // The frame of the selection has gone with it.
  expect brightness(color_at(tab, beside(layout, 15, 1.58))) > 350
  expect brightness(color_at(tab, beside(layout, 12, 1.58))) < 200
}

test "a browser with no GPU is told so" { expect open_page().is_visible("This page needs WebGPU.") }
