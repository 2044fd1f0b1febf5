// Draws a lap from the logbook, on a floor that's as brown as an old photograph. It's given nothing
// of the live machine, so it can neither show it nor change it.
import browser
import graphics { Frame }
import shading { Rgb, rgb, transparent }
import ../logbook/flashback { Flashback }
import ./film
import ./floor
import ./glows
import ./lamp
import ./magnets
import ./sidings
import ./stage { Viewport }
import ./surf
import ./tube

pub fn draw(canvas: HTMLCanvasElement, shown: Flashback) {
  claim before lamp.draw(_, lit, _) { identical(lit, shown.optics) }
  claim before magnets.draw(_, built, _, _, _) { identical(built, shown.track) }

  var frame = Frame.new(canvas)
  viewport = Viewport.fitting(F64(frame.width), F64(frame.height))
  (entry, shape) = (shown.entry, shown.track.shape)
  pacer = if entry.circulating == 0 { none } else { some(entry.pacer) }
  picture = frame.render_to_texture(frame.width, frame.height, transparent, (edit pass) => {
    pass.camera = viewport.camera
    pass.fill(pixel => sepia(floor.color_at(pixel.position_2d(), viewport)))
    shown.portrait.draw(edit pass, shape, viewport)
    lamp.draw(edit pass, shown.optics, viewport)
    surf.draw(edit pass, shown.track, entry.pacer, viewport)
    sidings.draw_pipes(edit pass, shape, viewport)
    tube.draw(edit pass, tube.ribs_of(shape, shown.optics), viewport)
    magnets.draw(edit pass, shown.track, pacer, 0, viewport)
    sidings.draw_buildings(edit pass, shape, pacer, entry.score, viewport)
    glows.draw_past(edit pass, shown.marks_so_far, entry.marks, shape)
  })

  film.develop(frame, picture)
}

fn sepia(color: Rgb) -> Rgb { rgb(0.5, 0.32, 0.15) * (color.r + color.g + color.b) }
