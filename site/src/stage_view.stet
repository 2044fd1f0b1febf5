// The canvas, the labels that lie over it, and what the pointer does there.
import browser
import ./archive
import ./operator
import ./physics/shape { Point }
import ./press { Position, Press }
import ./scene/portrait
import ./scene/stage { Viewport, height, lamp_at, source_at, surf_at, target_at, width }
import ./wishes
import ./workshop

pub view Stage() {
  // Only the first finger down can build.
  var pressing: Press? = none
  live portrait_radius = portrait.radius_in(archive.shown?.track.shape else workshop.track.shape)

  fn press(event: PointerEvent) {
    if event.button != 0 or @pressing is not none { return }
    landing = position_of(event)
    @pressing = Press(event.id, landing, event.touch)
    wishes.make(:build(:press(landing.place)))
    if landing.place.length() < @portrait_radius and not workshop.work.is_holding() {
      wishes.make(:run(:nudge))
    }
  }

  fn move(event: PointerEvent) {
    if edit @pressing is some(held) {
      if held.pointer_id != event.id { return }
      for step in held.move_to(position_of(event)) { wishes.make(:build(step)) }
    } else {
      wishes.make(:build(:hover(position_of(event).place)))
    }
  }

  fn release(event: PointerEvent) {
    if @pressing?.pointer_id != event.id { return }
    @pressing = none
    wishes.make(:build(:release))
  }

  <div class="stage">
    <canvas
      role="img"
      aria-label="A ring of magnets, with a bunch of particles going round inside it"
      class.pointing={workshop.work.hovered is not none}
      class.holding={workshop.work.is_holding()}
      on.mount={operator.draw_on(element)}
      on.pointerdown={press(event)}
      on.pointermove={move(event)}
      on.pointerup={release(event)}
      on.pointercancel={release(event)}
      on.pointerleave={wishes.make(:build(:leave))}
    ></canvas>
    if operator.has_gpu == false {
      <p class="alert">"This page needs WebGPU."</p>
    } else {
      <Labels portrait_radius={@portrait_radius}/>
    }
  </div>
}

fn position_of(event: PointerEvent) -> Position {
  viewport = Viewport.fitting(event.width, event.height)
  on_canvas = Point { x: event.x, y: event.y }
  Position {
    pixel: Point { x: event.client_x, y: event.client_y },
    place: viewport.camera.top_left.to_f64() + on_canvas * F64(viewport.pixel),
  }
}

// A browser fits a viewBox into its element just as the stage is fitted into the canvas.
view Labels(portrait_radius: F32) {
  <svg viewBox="{-width / 2.0} {-height / 2.0} {width} {height}">
    <text x={source_at.x} y={source_at.y + 1.7}>"Source"</text>
    <text x={target_at.x} y={target_at.y + 2.4}>"Target"</text>
    <text x={lamp_at.x} y={lamp_at.y + 2.95}>"Stability"</text>
    <text x={surf_at.x} y={surf_at.y + 2.5}>"Riding the push"</text>
    <text x="0" y={portrait_radius + 0.6}>"Lap-by-lap portrait"</text>
    if archive.chosen is some(record) and archive.shown is some(shown) {
      <text class="when" x="0" y={1.0 - height / 2.0}>
        "Looking back at run {record.number}, lap {shown.entry.lap}"
      </text>
    }
  </svg>
}
