// Draws the machine, and keeps whatever is only for show.
import browser
import graphics { Frame }
import shading { transparent }
import ../bench { Bench }
import ../physics/beam { Report }
import ../physics/machine { Machine }
import ./bunch
import ./cursor
import ./dots { Dot }
import ./film
import ./floor
import ./glows { Heat }
import ./lamp
import ./magnets
import ./portrait { Portrait }
import ./sidings
import ./sparks { Sparks }
import ./stage { Viewport }
import ./surf
import ./tube

// The clock that animates the scene starts again after this long, since an F32 has so few digits.
const clock_seconds = 600.0

// At full speed, the ride to the target would be over in a blink.
const exit_slowdown = 0.25

// `meters_undrawn` is how far the bunch has gone since the last frame.
pub type Scene {
  heat: Heat = Heat(),
  sparks: Sparks = Sparks(),
  pub readonly portrait: Portrait = Portrait(),
  time: F64 = 0.0,
  meters_undrawn: F64 = 0.0,
}

pub fn Scene.new() -> Scene { Scene {} }

pub fn Scene.record(edit self, report: Report, machine: Machine) {
  for hit in report.hits {
    @heat.add(hit)
    @sparks.add_loss(hit, machine.track.shape)
  }

  for leaver in report.leaving { @sparks.add_delivery(leaver) }
  @portrait.add(report.passing, machine)
}

// A glow goes with the beam's mark. This takes away the rest of what a loss leaves at the wall.
pub fn Scene.wipe(edit self) {
  @heat = Heat()
  @sparks.remove_losses()
}

// Moves on by this many seconds, in which the bunch has gone this many meters.
pub fn Scene.age(edit self, seconds: F64, meters: F64) {
  @time = (@time + seconds).floor_mod(clock_seconds)
  @meters_undrawn += meters
  @heat.cool(seconds)
  @sparks.age(F32(seconds), meters * exit_slowdown)
}

pub fn Scene.draw(edit self, canvas: HTMLCanvasElement, machine: Machine, work: Bench) {
  claim before lamp.draw(_, shown, _) { identical(shown, machine.optics) }

  var frame = Frame.new(canvas)
  viewport = Viewport.fitting(F64(frame.width), F64(frame.height))
  ribs = tube.ribs_of(machine.track.shape, machine.optics)
  pacer = if machine.is_empty() { none } else { some(machine.pacer) }
  threads = bunch.threads(edit frame, machine, replace(edit @meters_undrawn, 0.0))
  picture = frame.render_to_texture(frame.width, frame.height, transparent, (edit pass) => {
    pass.camera = viewport.camera
    pass.fill(pixel => floor.color_at(pixel.position_2d(), viewport))
    @portrait.draw(edit pass, machine.track.shape, viewport)
    lamp.draw(edit pass, machine.optics, viewport)
    surf.draw(edit pass, machine.track, machine.pacer, viewport)
    sidings.draw_pipes(edit pass, machine.track.shape, viewport)
    tube.draw(edit pass, ribs, viewport)
    bunch.draw_threads(edit pass, ribs, threads)
    magnets.draw(edit pass, machine.track, pacer, F32(@time), viewport)
    sidings.draw_buildings(edit pass, machine.track.shape, pacer, machine.score(), viewport)
    @heat.draw(edit pass, machine)
    dots.draw(edit pass, @dots(machine), viewport)
    cursor.draw(edit pass, work, machine.track.shape, viewport)
  })

  film.develop(frame, picture)
}

fn Scene.dots(self, machine: Machine) -> List<Dot> {
  var all = List<Dot>()
  bunch.add_dots(edit all, machine)
  surf.add_dots(edit all, machine)
  @sparks.add_dots(edit all, machine.track.shape)
  all
}
