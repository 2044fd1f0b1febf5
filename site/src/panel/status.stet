// The lamp in words, and the count of every particle.
import ../archive
import ../physics/optics { Optics }
import ../physics/track { Track, full_speed }
import ../readings { Readings }
import ../wishes

pub view Status(track: Track, optics: Optics, now: Readings) {
  live lamp = optics.lamp()

  <section class="lamp" class.amber={@lamp is :amber(_)} class.red={@lamp is :red}>
    <h2 role="status">{readings.verdict(optics)}</h2>
    <p>{readings.explanation(optics)}</p>
    if readings.warning(track) is some(why) { <p class="warning">{why}</p> }
  </section>
  <Tally now={now}/>
}

view Tally(now: Readings) {
  <section class="tally">
    <div class="bar" aria-hidden="true">
      <span class="circulating" style.flex-grow={now.circulating}></span>
      <span class="delivered" style.flex-grow={now.delivered}></span>
      <span class="lost" style.flex-grow={now.lost}></span>
    </div>
    <div class="line counts">
      <dl style.--figures={now.injected.with_commas().size}>
        <div class="circulating">
          <dt>"Circulating"</dt><dd>{now.circulating.with_commas()}</dd>
        </div>
        <div class="delivered"><dt>"Delivered"</dt><dd>{now.delivered.with_commas()}</dd></div>
        <div class="lost"><dt>"Lost"</dt><dd>{now.lost.with_commas()}</dd></div>
        <div class="injected"><dt>"Injected"</dt><dd>{now.injected.with_commas()}</dd></div>
      </dl>
      if not archive.is_open {
        <button
          class="small"
          data-tip="Clean the walls, and begin the count again"
          on.click={wishes.make(:run(:wipe))}
        >
          "Wipe"
        </button>
      }
    </div>
    <div class="line speed">
      <span>"Lap {now.lap}"</span>
      <progress aria-label="Speed" max={full_speed - 1.0} value={now.speed - 1.0}></progress>
      <span>"{now.speed.to_fixed(2)}× of {full_speed.to_fixed(1)}× speed"</span>
    </div>
  </section>
}
