// Draws the machine, and keeps whatever is only for show.
import browser
import graphics { Frame }
import shading { transparent }
import ../physics/machine { Machine }
import ./film
import ./floor
import ./magnets
import ./stage { Viewport }
import ./tube

// The clock that animates the scene starts again after this long, since an F32 has so few digits.
const clock_seconds = 600.0

pub type Scene { time: F64 = 0.0 }

pub fn Scene.new() -> Scene { Scene {} }

pub fn Scene.age(edit self, seconds: F64) { @time = (@time + seconds).floor_mod(clock_seconds) }

pub fn Scene.draw(self, canvas: HTMLCanvasElement, machine: Machine) {
  var frame = Frame.new(canvas)
  viewport = Viewport.fitting(F64(frame.width), F64(frame.height))
  ring = tube.ribs(machine)
  picture = frame.render_to_texture(frame.width, frame.height, transparent, (edit pass) => {
    pass.camera = viewport.camera
    pass.fill(pixel => floor.color_at(pixel.position_2d(), viewport))
    tube.draw(edit pass, ring, viewport)
    magnets.draw(edit pass, machine, F32(@time), viewport)
  })

  film.develop(frame, picture)
}
