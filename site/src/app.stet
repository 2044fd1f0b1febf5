// The page: the stage that the GPU draws, and a panel beside it.
import browser
import widgets/toasts
import widgets/tooltips
import ./operator
import ./panel/controls { Dials, Transport }
import ./panel/status { Status }
import ./panel/story { Story }

view Page() {
  <main class="dark">
    <div class="stage">
      <canvas
        role="img"
        aria-label="A ring of magnets, with a bunch of particles going round inside it"
        on.mount={operator.draw_on(element)}
      ></canvas>
      if operator.has_gpu == false { <p class="alert">"This page needs WebGPU."</p> }
    </div>
    <aside>
      <h1>"Keep the Beam Together"</h1>
      <Story/>
      <Status/>
      <Dials/>
      <Transport/>
    </aside>
    <toasts.ToastList/>
    <tooltips.Tooltips/>
  </main>
}
