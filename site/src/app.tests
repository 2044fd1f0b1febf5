import test_tabs { open_tab, wait }
import vectors { vec2 }
import ./scene/stage
import ./visitor { beside, brightest_near, brightness, color_at, draw_frames, open_with_gpu }

with test_tabs

test "the pipe and the parts are drawn where the layout has them" {
  set_time_limit(3m)
  (tab, ring) = (open_with_gpu(), challenges.layout_of(:three_arms))
  draw_frames(tab)

  (wall, bore) = (color_at(tab, beside(ring, 3, 0.76)), color_at(tab, beside(ring, 3, 0.0)))
  expect brightness(wall) > brightness(bore) + 100
  bend = color_at(tab, beside(ring, 6, 1.08))
  expect bend.b > 130 and bend.b > bend.r + 60
  focus = color_at(tab, beside(ring, 8, 1.0))
  expect focus.g > 130 and focus.g > focus.r + 60
  push = color_at(tab, beside(ring, 9, 1.18))
  expect push.r > 130 and push.r > push.b + 50
}

// At 44 meters a second, the bunch takes 0.39 s to reach the station and 0.76 s more to socket 18.
test "the bunch goes clockwise round the pipe, and leaves threads behind it" {
  set_time_limit(3m)
  (tab, ring) = (open_with_gpu(), challenges.layout_of(:three_arms))
  wait(800ms)
  draw_frames(tab, time: 250ms)

  behind = brightness(color_at(tab, beside(ring, 14, 0.0)))
  bunch = brightness(color_at(tab, beside(ring, 18, 0.0)))
  ahead = brightness(color_at(tab, beside(ring, 26, 0.0)))
  expect bunch > 600 and bunch > behind + 100 and behind > ahead + 100
}

test "the instruments show an amber lamp, the bunch on its wave, and its portrait after a lap" {
  set_time_limit(3m)
  tab = open_with_gpu()
  draw_frames(tab)
  lamp = color_at(tab, stage.lamp_at.to_f64() + vec2(0.3, 0.3))
  expect lamp.r > 220 and lamp.r > lamp.g > lamp.b + 60
  expect brightest_near(tab, vec2(0.5, 0.5)) < 120

  wait(2s)
  draw_frames(tab)
  expect brightest_near(tab, vec2(0.5, 0.5)) > 350
  expect brightest_near(tab, stage.surf_at.to_f64()) > 600
}

test "a browser with no GPU is told so" {
  expect open_tab("/").is_visible("This page needs WebGPU.")
}
