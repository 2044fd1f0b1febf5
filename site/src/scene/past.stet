// Draws a lap from the logbook. It's given nothing of the live machine, so it can neither show it
// nor change it.
import browser
import ../logbook/flashback { Flashback }
import ./glows
import ./lamp
import ./layers { Subject }
import ./magnets

pub fn draw(canvas: HTMLCanvasElement, shown: Flashback) {
  claim before lamp.draw(_, lit, _) { identical(lit, shown.optics) }
  claim before magnets.draw(_, built, _, _, _) { identical(built, shown.track) }

  entry = shown.entry
  layers.draw(canvas, Subject {
    track: shown.track,
    optics: shown.optics,
    portrait: shown.portrait,
    pacer: entry.pacer,
    is_empty: entry.circulating == 0,
    score: entry.score,
    glows: glows.past_glows(shown.marks_so_far, entry.marks, shown.track.shape),
    present: none,
  })
}
