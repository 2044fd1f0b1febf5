// Draws one frame of the stage, a layer at a time. The live machine and a lap from the logbook both
// come through here, so a new layer is added just once.
import browser
import graphics { Frame }
import shading { transparent }
import ../bench { Bench }
import ../physics/machine { Machine }
import ../physics/optics { Optics }
import ../physics/pacer { Pacer }
import ../physics/track { Track }
import ./bunch
import ./cursor
import ./dots { Dot }
import ./film
import ./floor
import ./glows { Glow }
import ./lamp
import ./magnets
import ./portrait { Portrait }
import ./sidings
import ./stage { Viewport }
import ./surf
import ./tube

// What a frame shows. A lap from the logbook has no `present`.
pub data Subject {
  track: read Track,
  optics: read Optics,
  portrait: read Portrait,
  pacer: Pacer,
  is_empty: Bool,
  score: Int,
  glows: List<Glow>,
  present: Present?,
}

// What only the live machine has. `meters_undrawn` is how far its bunch has gone since the last
// frame.
pub data Present {
  machine: read Machine,
  work: read Bench,
  dots: List<Dot>,
  time: F32,
  meters_undrawn: F64,
}

pub fn draw(canvas: HTMLCanvasElement, shown: Subject) {
  var frame = Frame.new(canvas)
  viewport = Viewport.fitting(F64(frame.width), F64(frame.height))
  shape = shown.track.shape
  ribs = tube.ribs_of(shape, shown.optics)
  pacer = if shown.is_empty { none } else { some(shown.pacer) }
  threads = shown.present.map(it => bunch.threads(edit frame, it.machine, it.meters_undrawn))
  picture = frame.render_to_texture(frame.width, frame.height, transparent, (edit pass) => {
    pass.camera = viewport.camera
    if shown.present is none {
      floor.draw_in_sepia(edit pass, viewport)
    } else {
      floor.draw(edit pass, viewport)
    }

    shown.portrait.draw(edit pass, shape, viewport)
    lamp.draw(edit pass, shown.optics, viewport)
    surf.draw(edit pass, shown.track, shown.pacer, viewport)
    sidings.draw_pipes(edit pass, shape, viewport)
    tube.draw(edit pass, ribs, viewport)
    if threads is some(texture) { bunch.draw_threads(edit pass, ribs, texture) }
    magnets.draw(edit pass, shown.track, pacer, shown.present?.time else 0, viewport)
    sidings.draw_buildings(edit pass, shape, pacer, shown.score, viewport)
    glows.draw(edit pass, shown.glows)
    if shown.present is some(present) {
      dots.draw(edit pass, present.dots, viewport)
      cursor.draw(edit pass, present.work, shape, viewport)
    }
  })

  film.develop(frame, picture)
}
