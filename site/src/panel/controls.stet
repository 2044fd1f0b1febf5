// The knobs, and the buttons that run the machine.
import icons { Icon }
import ../archive
import ../exhibit { Pace }
import ../operator
import ../physics/knobs { Knobs, percentage_of }
import ../wishes
import ../workshop

// Beside one of these controls, a tip would hide a knob. The widget only knows the four sides, so
// they ask for the left, and style.css moves any tip that does so on out to the edge of the stage.
const out_on_stage = "left"

pub view Dials() {
  live dials = workshop.dials

  <section class="dials">
    // A screen reader has to tell this from the Focus tool.
    <Slider
      label="Focus"
      spoken_label="Focus knob"
      tip="Scales every lens at once"
      scale={:gain}
      level={@dials.focus}
      on.slide={wishes.make(:build(:turn(Knobs { ..@dials, focus: value })))}
    />
    <Slider
      label="Timing"
      tip="More raises the speed sooner, and less gathers stragglers better"
      level={@dials.timing}
      on.slide={wishes.make(:build(:turn(Knobs { ..@dials, timing: value })))}
    />

    // These two are part of a puzzle, so they can only be changed in free play.
    if not workshop.challenge.is_puzzle {
      <Slider
        label="Crowding"
        tip="How hard the particles repel each other"
        level={@dials.crowding}
        on.slide={wishes.make(:build(:turn(Knobs { ..@dials, crowding: value })))}
      />
      <Slider
        label="Flaws"
        tip="How badly the magnets are made"
        level={@dials.flaws}
        on.slide={wishes.make(:build(:turn(Knobs { ..@dials, flaws: value })))}
      />
    }
  </section>
}

// A slider sets a Percent or a Gain.
pub table Scale | least: Int | most: Int | step: Int {
  percent       | 0          | 100       | 1
  gain          | 500        | 1500      | 5
}

// A slider reports a change when it's let go, which ends the slide. But it also does so at each
// repeat of an arrow key, and those would soon crowd everything else out of the history. An
// interrupted touch reports none, so taking hold ends any earlier slide.
pub view Slider(
  label: Str,
  spoken_label: Str? = none,
  tip: Str,
  scale: Scale = :percent,
  level: Int,
  on.slide: Int,
) {
  var is_arrow_down = false

  fn lift_arrow() {
    if replace(edit @is_arrow_down, false) { wishes.make(:build(:end_slide)) }
  }

  <label
    class="slider"
    on.pointerdown={wishes.make(:build(:end_slide))}
    on.change={if not @is_arrow_down { wishes.make(:build(:end_slide)) }}
    on.keydown={if event.key.starts_with("Arrow") { @is_arrow_down = true }}
    on.keyup={lift_arrow()}
    on.focusout={lift_arrow()}
  >
    <span>{label}</span>
    <input
      type="range"
      aria-label={spoken_label else label}
      data-tip={tip}
      data-tip-side={out_on_stage}
      min={scale.least}
      max={scale.most}
      step={scale.step}
      value={level}
      on.input={on.slide(value)}
    />
    <output>
      if scale is :gain { {percentage_of(level)} } else { "{level}%" }
    </output>
  </label>
}

pub view Transport() {
  <section class="line transport">
    <div class="segmented" role="group" aria-label="Pace">
      for pace in Pace.all {
        <button
          aria-label={pace.label}
          data-tip={pace.label}
          data-tip-side={out_on_stage}
          aria-pressed={operator.pace == pace}
          disabled={archive.is_open}
          on.click={wishes.make(:set_pace(pace))}
        >
          <Icon name={icon_of(pace)}/>
        </button>
      }
    </div>
    if archive.is_open {
      <button on.click={wishes.make(:use_shown_ring)}>"Use this ring"</button>
    } else {
      <button
        data-tip="Knock the bunch sideways"
        data-tip-side={out_on_stage}
        on.click={wishes.make(:run(:nudge))}
      >
        "Nudge"
      </button>
      <button
        data-tip="Send in a new bunch, and turn the magnets down to suit it"
        data-tip-side={out_on_stage}
        disabled={not operator.latest.has_room}
        on.click={wishes.make(:run(:inject))}
      >
        "Inject"
      </button>
    }
    <button aria-expanded={archive.is_open} on.click={wishes.make(:toggle_logbook)}>
      "Logbook"
    </button>
  </section>
}

table icon_of(pace: Pace) -> icons.Drawing {
  :paused => icons.pause
  :slow   => icons.snail
  :normal => icons.play
  :fast   => icons.fast_forward
}
