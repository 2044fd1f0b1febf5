// The portrait in the middle of the ring. Each time that a particle passes the station it leaves a
// dot, to the right if it's toward the outer wall and higher if it's heading that way. The picture
// is stretched to make the ring's ellipse a circle, so a healthy bunch is round.
import gpu
import graphics { RenderPass }
import shading { Quad, Rgba, Vec2, exp, rgb, smoothstep, vec2 }
import ../physics/machine { Machine }
import ../physics/optics { Optics, Ray }
import ../physics/particle { Particle }
import ../physics/pipe { half_width_meters }
import ../physics/shape { Shape }
import ./colors { light, steel }
import ./dots { Dot }
import ./stage { Viewport, repeat_distance }

// A particle that stays outside this circle will touch the wall where the beam is widest. The rim
// of the portrait is at 1.0.
const wall_circle = 0.86
const most_specks = 14_000

// The dot that one particle leaves as it passes. `lap` is the pacer's lap when it was made.
data Speck { at: Vec2, hue: F32, lap: F32 }

// Once `specks` is full, each new one replaces the oldest, which is at `next`.
pub type Portrait { specks: List<Speck> = [], next: Int = 0, lap: F32 = 0.0 }

pub fn Portrait.new() -> Portrait { Portrait {} }

pub fn Portrait.add(edit self, passing: [Particle], machine: Machine) {
  lap = F32(machine.pacer.laps)

  // A new bunch gets a clean sheet.
  if lap < @lap { self = Portrait {} }
  @lap = lap
  if passing.is_empty() { return }

  scale = F32(scale_of(machine.optics))
  for particle in passing {
    speck = Speck { at: place_of(particle, machine) * scale, hue: particle.hue, lap }
    if @specks.size < most_specks { @specks.push(speck) } else { @specks[@next] = speck }
    @next = (@next + 1) % most_specks
  }
}

fn scale_of(optics: Optics) -> F64 {
  wall_circle / half_width_meters * (optics.widest_beta() / optics.ellipse().beta).sqrt()
}

fn place_of(particle: Particle, machine: Machine) -> Vec2 {
  ray = Ray { out: particle.spot.meters_out(), slope: particle.slope }
  (x, y) = machine.optics.ellipse().to_circle(ray, 1.0 - machine.pacer.speed / particle.speed)
  vec2(F32(x), F32(-y))
}

// The portrait takes up as much room as the ring leaves it.
pub fn radius_in(shape: Shape) -> F32 {
  nearest = shape.nodes.map(node => node.at.length()).min() else panic("a ring has nodes")
  F32(min(nearest - 1.6 - (nearest - 5.0) * 0.25, 6.5))
}

pub fn Portrait.draw(self, edit pass: RenderPass, shape: Shape, viewport: Viewport) {
  (radius, lap) = (radius_in(shape), @lap)
  pass.draw_quads(
    gpu.Buffer.of([radius]),
    :premultiplied,
    size => Quad.square(Vec2.zero(), size + 0.1),
    (pixel, size) => screen_color(pixel.position_2d(), size, viewport),
  )

  pass.draw_quads(
    gpu.Buffer.of(@specks),
    :add,
    speck => speck.dot(lap, radius).quad(viewport),
    (pixel, speck) => speck.dot(lap, radius).color_at(pixel.uv, viewport),
  )
}

// The latest lap is in color, and the ones before it sink into a blue haze.
fn Speck.dot(self, lap: F32, radius: F32) -> Dot {
  age = lap - @lap
  fresh = smoothstep(fresh_laps, 0.85, age) * (1 + exp(-age * 7) * 0.8)
  color = colors.of_particle(@hue) * (fresh * 1.1) + rgb(0.04, 0.12, 0.4) * exp(-age * 0.22)

  // The few that stray far from the crowd are the ones to watch.
  from_middle = @at.length()
  emphasis = (0.16 + from_middle * 2.4) * smoothstep(0.99, 0.97, from_middle)
  Dot { at: @at * radius, radius: 0.007 * radius, color: color * emphasis }
}

fn screen_color(at: Vec2, radius: F32, viewport: Viewport) -> Rgba {
  (from_middle, wall) = (at.length(), radius * F32(wall_circle))
  axes = viewport.line(min(at.x.abs(), at.y.abs()), 0.02)
  circles = viewport.line(repeat_distance(from_middle, wall / 4), 0.02)
  graticule = steel * (max(axes, circles) * 0.12 * viewport.inside(from_middle - wall + 0.1))

  dashes = smoothstep(0.02, 0.012, repeat_distance(at.x.atan2(at.y), 0.06545))
  danger = rgb(0.5, 0.11, 0.02) * (viewport.line(from_middle - wall, 0.035) * dashes)
  light(viewport.instrument(from_middle - radius), graticule + danger)
}

// ## Sketches

// A thinned copy of a portrait. The logbooks can hold thousands, so each speck is just four small
// numbers: its x, y, hue and age, in thousandths.
pub type Sketch { numbers: List<i16> = [] }

// A speck is in color until it's this many laps old, and too faint to see once it's that many.
const fresh_laps = 1.3
const faded_laps = 30.0

// It's the specks in color that show the arms, so a sketch keeps more of those.
const most_fresh_specks = 2400
const most_hazy_specks = 1200

pub fn Sketch.new() -> Sketch { Sketch {} }

pub fn Portrait.sketch(self, machine: Machine) -> Sketch {
  // A new bunch's clean sheet only comes with its first step.
  if F32(machine.pacer.laps) < @lap { return Sketch() }

  seen = @specks.filter(speck => speck.at.length() < 1 and @lap - speck.lap < faded_laps)
  fresh = thinned(seen.filter(speck => @lap - speck.lap < fresh_laps), most_fresh_specks)
  hazy = thinned(seen.filter(speck => @lap - speck.lap >= fresh_laps), most_hazy_specks)
  var numbers = List.filled(4 * (fresh.size + hazy.size), i16(0))
  for k, speck in fresh + hazy {
    for part, number in [speck.at.x, speck.at.y, speck.hue, @lap - speck.lap] {
      numbers[4 * k + part] = i16((number * 1000).round().to_int() else panic("it can be seen"))
    }
  }

  Sketch { numbers }
}

fn thinned(specks: [Speck], most: Size) -> List<Speck> {
  kept = min(specks.size, most)
  List.filled_by(kept, k => specks[k * specks.size / kept])
}

pub fn Sketch.portrait(self) -> Portrait {
  specks = List.filled_by(@numbers.size / 4, k => {
    parts = @numbers[4 * k..4 * k + 4].map(number => F32(number) / 1000)
    Speck { at: vec2(parts[0], parts[1]), hue: parts[2], lap: -parts[3] }
  })

  Portrait { specks, next: specks.size }
}
