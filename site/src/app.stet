// The page: it finds the GPU, and draws the machine on each frame.
import browser
import gpu
import graphics
import ./challenges
import ./exhibit { Exhibit }
import ./physics/track { Track }

var screen: HTMLCanvasElement? = none
var has_gpu: Bool? = none

// A browser may take its GPU away, as after a long sleep, and then have none for a while.
task find_gpu {
  loop {
    @has_gpu = await gpu.start()
    if @has_gpu == true {
      await gpu.lost()
      @has_gpu = none
    }

    await sleep(2s)
  }
}

task play {
  run while @has_gpu == true and @screen is some(canvas)

  var exhibit =
    Exhibit(Track(challenges.layout_of(:three_arms), knobs: challenges.knobs_of(:three_arms)))
  var last_frame = await Window.next_frame()
  loop {
    now = await Window.next_frame()
    _ = exhibit.advance((now - last_frame) / 1000.0, :normal)
    last_frame = now
    graphics.resize_to_display(canvas)
    exhibit.scene.draw(canvas, exhibit.machine)
  }
}

view Page() {
  <main>
    <canvas role="img" aria-label="A ring of magnets" on.mount={@screen = element}></canvas>
    if @has_gpu == false { <p>"This page needs WebGPU."</p> }
  </main>
}
