// The canvas, the labels that lie over it, and what the pointer does there.
import browser
import ./archive
import ./operator
import ./physics/shape { Point }
import ./scene/portrait
import ./scene/stage { Viewport, height, lamp_at, source_at, surf_at, target_at, width }
import ./wishes
import ./workshop

// A finger that stays this near to where it landed has only tapped.
const tap_pixels = 12.0

// A finger that has only tapped so far. Its slips are kept in case they turn out to begin a drag.
data Tap { landed_at: Point, slips: List<Point> = [] }

pub view Stage() {
  // Only the first finger down can build.
  var pressing: Int? = none
  var tapping: Tap? = none
  live portrait_radius = portrait.radius_in(archive.shown?.track.shape else workshop.track.shape)

  fn press(event: PointerEvent) {
    if event.button != 0 or @pressing is not none { return }
    @pressing = event.id
    if event.touch { @tapping = Tap { landed_at: window_pixel_of(event) } }
    wishes.make(:build(:press(place_of(event))))
    if place_of(event).length() < @portrait_radius and not workshop.work.is_holding() {
      wishes.make(:run(:nudge))
    }
  }

  fn move(event: PointerEvent) {
    if (@pressing else event.id) != event.id { return }
    if edit @tapping is some(so_far) {
      // A browser rounds a finger's place, which can make a slip of just 12 pixels a hair longer.
      if (window_pixel_of(event) - so_far.landed_at).length().round_to(2) <= tap_pixels {
        so_far.slips.push(place_of(event))
        return
      }
    }

    if @tapping.take() is some(so_far) {
      for slip in so_far.slips { wishes.make(:build(:point(slip))) }
    }

    wishes.make(:build(:point(place_of(event))))
  }

  fn release(event: PointerEvent) {
    if @pressing != event.id { return }
    (@pressing, @tapping) = (none, none)
    wishes.make(:build(:release))
  }

  <div class="stage">
    <canvas
      role="img"
      aria-label="A ring of magnets, with a bunch of particles going round inside it"
      class.pointing={workshop.work.hovered is not none}
      class.holding={workshop.work.is_holding()}
      on.mount={operator.draw_on(element)}
      on.pointerdown={press(event)}
      on.pointermove={move(event)}
      on.pointerup={release(event)}
      on.pointercancel={release(event)}
      on.pointerleave={wishes.make(:build(:leave))}
    ></canvas>
    if operator.has_gpu == false {
      <p class="alert">"This page needs WebGPU."</p>
    } else {
      <Labels portrait_radius={@portrait_radius}/>
    }
  </div>
}

fn window_pixel_of(event: PointerEvent) -> Point { Point { x: event.client_x, y: event.client_y } }

fn place_of(event: PointerEvent) -> Point {
  viewport = Viewport.fitting(event.width, event.height)
  viewport.camera.top_left.to_f64() + Point { x: event.x, y: event.y } * F64(viewport.pixel)
}

// A browser fits a viewBox into its element just as the stage is fitted into the canvas.
view Labels(portrait_radius: F32) {
  <svg viewBox="{-width / 2.0} {-height / 2.0} {width} {height}">
    <text x={source_at.x} y={source_at.y + 1.7}>"Source"</text>
    <text x={target_at.x} y={target_at.y + 2.4}>"Target"</text>
    <text x={lamp_at.x} y={lamp_at.y + 2.95}>"Stability"</text>
    <text x={surf_at.x} y={surf_at.y + 2.5}>"Riding the push"</text>
    <text x="0" y={portrait_radius + 0.6}>"Lap-by-lap portrait"</text>
    if archive.chosen is some(record) and archive.shown is some(shown) {
      <text class="when" x="0" y={1.0 - height / 2.0}>
        "Looking back at run {record.number}, lap {shown.entry.lap}"
      </text>
    }
  </svg>
}
