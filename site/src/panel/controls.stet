// The knobs, and the buttons that run the machine.
import icons { Icon }
import ../archive
import ../exhibit { Pace }
import ../operator
import ../physics/knobs { Gain, Knobs, Percent }
import ../wishes
import ../workshop

pub view Dials() {
  live dials = workshop.dials

  <section class="dials">
    <SliderRow label="Focus" reading="{(F64(@dials.focus) / 10.0).to_fixed(1)}%">
      <input
        type="range"
        aria-label="Focus knob"
        data-tip="Scales every lens at once"
        data-tip-side="left"
        min="500"
        max="1500"
        step="5"
        value={@dials.focus}
        on.input={wishes.make(:build(:turn(Knobs { ..@dials, focus: value })))}
      />
    </SliderRow>
    <Slider
      label="Timing"
      tip="More raises the speed sooner, and less gathers stragglers better"
      level={@dials.timing}
      on.slide={wishes.make(:build(:turn(Knobs { ..@dials, timing: value })))}
    />

    // These two are part of a puzzle, so they can only be changed in free play.
    if not workshop.challenge.is_puzzle {
      <Slider
        label="Crowding"
        tip="How hard the particles repel each other"
        level={@dials.crowding}
        on.slide={wishes.make(:build(:turn(Knobs { ..@dials, crowding: value })))}
      />
      <Slider
        label="Flaws"
        tip="How badly the magnets are made"
        level={@dials.flaws}
        on.slide={wishes.make(:build(:turn(Knobs { ..@dials, flaws: value })))}
      />
    }
  </section>
}

pub view Slider(label: Str, tip: Str, level: Percent, on.slide: Percent) {
  <SliderRow label={label} reading="{level}%">
    <input
      type="range"
      aria-label={label}
      data-tip={tip}
      data-tip-side="left"
      min="0"
      max="100"
      value={level}
      on.input={on.slide(value)}
    />
  </SliderRow>
}

// A slider reports a change when it's let go, which ends the slide. But it also does so at each
// repeat of an arrow key, and those would soon crowd everything else out of the history. An
// interrupted touch reports none, so taking hold ends any earlier slide.
view SliderRow(label: Str, reading: Str, children: view()) {
  var is_arrow_down = false

  fn lift_arrow() {
    if replace(edit @is_arrow_down, false) { wishes.make(:build(:end_slide)) }
  }

  <label
    class="slider"
    on.pointerdown={wishes.make(:build(:end_slide))}
    on.change={if not @is_arrow_down { wishes.make(:build(:end_slide)) }}
    on.keydown={if event.key.starts_with("Arrow") { @is_arrow_down = true }}
    on.keyup={lift_arrow()}
    on.focusout={lift_arrow()}
  >
    <span>{label}</span>
    children()
    <output>{reading}</output>
  </label>
}

pub view Transport() {
  <section class="line transport">
    <div class="segmented" role="group" aria-label="Pace">
      for pace in Pace.all {
        <button
          aria-label={pace.label}
          data-tip={pace.label}
          data-tip-side="left"
          aria-pressed={operator.pace == pace}
          disabled={archive.is_open}
          on.click={wishes.make(:set_pace(pace))}
        >
          <Icon name={icon_of(pace)}/>
        </button>
      }
    </div>
    if archive.is_open {
      <button on.click={wishes.make(:use_shown_ring)}>"Use this ring"</button>
    } else {
      <button
        data-tip="Knock the bunch sideways"
        data-tip-side="left"
        on.click={wishes.make(:run(:nudge))}
      >
        "Nudge"
      </button>
      <button
        data-tip="Send in a new bunch, and turn the magnets down to suit it"
        data-tip-side="left"
        disabled={not operator.latest.has_room}
        on.click={wishes.make(:run(:inject))}
      >
        "Inject"
      </button>
    }
    <button aria-expanded={archive.is_open} on.click={wishes.make(:toggle_logbook)}>
      "Logbook"
    </button>
  </section>
}

table icon_of(pace: Pace) -> icons.Drawing {
  :paused => icons.pause
  :slow   => icons.snail
  :normal => icons.play
  :fast   => icons.fast_forward
}
