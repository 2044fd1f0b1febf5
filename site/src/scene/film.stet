// Turns the scene's light into a picture, in which bright things glow.
import graphics { Extent, Frame, Texture }
import math { tau }
import shading { Rgb, black, direction, exp, transparent, vec2 }

const blur_samples = 8

pub fn develop(take frame: Frame, scene: Texture) {
  near = halve(edit frame, halve(edit frame, scene))
  far = halve(edit frame, halve(edit frame, near))
  frame.render_to_screen(black, (edit pass) => pass.fill(pixel => {
    glow = pixel.sample(near, pixel.uv) * 0.16 + pixel.sample(far, pixel.uv) * 0.22
    expose((pixel.sample(scene, pixel.uv) + glow).rgb())
  }))
}

// A blurred copy at half the size.
fn halve(edit frame: Frame, picture: Texture) -> Texture {
  (width, height): (Extent, Extent) = (max(picture.width / 2, 1), max(picture.height / 2, 1))
  radius = vec2(1.1 / F32(width), 1.1 / F32(height))
  frame.render_to_texture(width, height, transparent, (edit pass) => pass.fill(pixel => {
    var sum = pixel.sample(picture, pixel.uv).rgb() * 2
    for k in 0..blur_samples {
      around = direction(F32(k) * F32(tau / F64(blur_samples)))
      sum += pixel.sample(picture, pixel.uv + around * radius).rgb()
    }

    sum / F32(blur_samples + 2)
  }))
}

// Deepens the shadows. The brightest colors spill into the other channels, and so fade to white.
fn expose(light: Rgb) -> Rgb {
  spill = max(light.r + light.g + light.b - 1.5, 0) * 0.04
  (light + spill).map(amount => max(1 - exp(amount * -1.5), 0).pow(1.2))
}
