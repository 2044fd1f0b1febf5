import vectors { vec2 }

// This many pixels to the right of the landing, where a meter is 16 pixels, as on a phone.
fn right_by(pixels: F64) -> Position {
  Position { pixel: vec2(pixels, 0.0), place: vec2(pixels / 16.0, 0.0) }
}

test "a mouse hovers until it has gone over 30 cm, and then drags, even if it comes back" {
  var press = Press(1, right_by(0.0), false)
  expect press.move_to(right_by(4.0)) == [:hover(vec2(0.25, 0.0))]
  expect press.move_to(right_by(8.0)) == [:drag(vec2(0.5, 0.0))]
  expect press.move_to(right_by(4.0)) == [:drag(vec2(0.25, 0.0))]
}

test "a finger's slips are held back until it has gone over 12 pixels, and then all are made" {
  var press = Press(1, right_by(0.0), true)
  for pixels in [4.0, 12.0] { expect press.move_to(right_by(pixels)).is_empty() }
  expect press.move_to(right_by(16.0))
    == [:hover(vec2(0.25, 0.0)), :drag(vec2(0.75, 0.0)), :drag(vec2(1.0, 0.0))]
  expect press.move_to(right_by(4.0)) == [:drag(vec2(0.25, 0.0))]
}
