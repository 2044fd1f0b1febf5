// The colors that several parts of the scene share, as amounts of light.
import shading { Rgb, Rgba, rgb, saturate }
import ../physics/layout { Kind }

pub const steel = rgb(0.2, 0.26, 0.36)
pub const dark_glass = rgb(0.002, 0.004, 0.011)

// style.css gives the toolbar the same colors.
pub table of_part(kind: Kind) -> Rgb {
  :bend   => rgb(0.06, 0.24, 0.9)
  :focus  => rgb(0.04, 0.75, 0.4)
  :spread => rgb(0.5, 0.2, 1.0)
  :twist  => rgb(1.0, 0.12, 0.42)
  :push   => rgb(1.0, 0.68, 0.12)
}

// Paints over a premultiplied color.
pub fn paint(under: Rgba, color: Rgb, alpha: F32) -> Rgba { under.mix(color.opaque(), alpha) }

// Adds light to a premultiplied color, without hiding any more of what's behind it.
pub fn light(under: Rgba, color: Rgb) -> Rgba { under + color.with_alpha(0) }

// Particles run from green through blue to pink and back, which leaves orange to mean a loss.
pub fn of_particle(hue: F32) -> Rgb {
  (mint, blue, pink) = (rgb(0.05, 0.9, 0.7), rgb(0.1, 0.3, 1.4), rgb(1.1, 0.16, 0.9))
  round_trip = 1 - (hue * 2 - 1).abs()
  mint.mix(blue, saturate(round_trip * 2)).mix(pink, saturate(round_trip * 2 - 1))
}
