// Draws the machine, and keeps whatever is only for show.
import browser
import ../bench { Bench }
import ../physics/beam { Report }
import ../physics/machine { Machine }
import ./bunch
import ./dots { Dot }
import ./glows { Heat }
import ./lamp
import ./layers { Present, Subject }
import ./portrait { Portrait }
import ./sparks { Sparks }
import ./surf

// The clock that animates the scene starts again after this long, since an F32 has so few digits.
const clock_seconds = 600.0

// At full speed, the ride to the target would be over in a blink.
const exit_slowdown = 0.25

// `meters_undrawn` is how far the bunch has gone since the last frame.
pub type Scene {
  heat: Heat = Heat(),
  sparks: Sparks = Sparks(),
  pub readonly portrait: Portrait = Portrait(),
  time: F64 = 0.0,
  meters_undrawn: F64 = 0.0,
}

pub fn Scene.new() -> Scene { Scene {} }

pub fn Scene.record(edit self, report: Report, machine: Machine) {
  for hit in report.hits {
    @heat.add(hit)
    @sparks.add_loss(hit, machine.track.shape)
  }

  for leaver in report.leaving { @sparks.add_delivery(leaver) }
  @portrait.add(report.passing, machine)
}

// A glow goes with the beam's mark. This takes away the rest of what a loss leaves at the wall.
pub fn Scene.wipe(edit self) {
  @heat = Heat()
  @sparks.remove_losses()
}

// Moves on by this many seconds, in which the bunch has gone this many meters.
pub fn Scene.age(edit self, seconds: F64, meters: F64) {
  @time = (@time + seconds).floor_mod(clock_seconds)
  @meters_undrawn += meters
  @heat.cool(seconds)
  @sparks.age(F32(seconds), meters * exit_slowdown)
}

pub fn Scene.draw(edit self, canvas: HTMLCanvasElement, machine: Machine, work: Bench) {
  claim before lamp.draw(_, shown, _) { identical(shown, machine.optics) }

  meters_undrawn = replace(edit @meters_undrawn, 0.0)
  layers.draw(canvas, Subject {
    track: machine.track,
    optics: machine.optics,
    portrait: @portrait,
    pacer: machine.pacer,
    is_empty: machine.is_empty(),
    score: machine.score(),
    glows: @heat.glows(machine.beam, machine.track.shape),
    present: Present { machine, work, dots: @dots(machine), time: F32(@time), meters_undrawn },
  })
}

fn Scene.dots(self, machine: Machine) -> List<Dot> {
  var all = List<Dot>()
  bunch.add_dots(edit all, machine)
  surf.add_dots(edit all, machine)
  @sparks.add_dots(edit all, machine.track.shape)
  all
}
