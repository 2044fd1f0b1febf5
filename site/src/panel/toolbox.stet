// The parts that can be placed, and the settings of the one that's selected.
import icons { Icon }
import ../physics/layout { Kind }
import ../wishes
import ../workshop
import ./controls { Slider }

pub view Toolbox() {
  <section class="toolbox">
    <div class="tools" role="group" aria-label="Part to place">
      for kind in Kind.all {
        <button
          class="tool tool-{kind.name}"
          aria-pressed={workshop.work.tool == kind}
          on.click={wishes.make(:build(:choose(kind)))}
        >
          <svg viewBox="0 0 24 24" aria-hidden="true"><path d={outline_of(kind)}/></svg>
          {kind.label}
        </button>
      }
    </div>
    <Selection/>
  </section>
}

view Selection() {
  live part = workshop.work.selected_part()
  live kind = @part?.kind else workshop.work.tool

  <div class="line selection">
    <p><strong>"{@kind.label}: "</strong>{@kind.purpose}</p>
    <button
      class="icon ghost"
      aria-label="Remove"
      data-tip="Remove"
      data-tip-side="top"
      disabled={@part is none}
      on.click={wishes.make(:build(:remove))}
    >
      <Icon name={icons.trash_2}/>
    </button>
    <button
      class="icon ghost"
      aria-label="Undo"
      data-tip="Undo"
      data-tip-side="top"
      disabled={not workshop.work.can_undo()}
      on.click={wishes.make(:build(:undo))}
    >
      <Icon name={icons.undo_2}/>
    </button>
    <button
      class="icon ghost"
      aria-label="Redo"
      data-tip="Redo"
      data-tip-side="top"
      disabled={not workshop.work.can_redo()}
      on.click={wishes.make(:build(:redo))}
    >
      <Icon name={icons.redo_2}/>
    </button>
  </div>
  if @part is some(part) {
    <Slider
      label={part.kind.dial}
      tip="For the selected part alone"
      level={part.setting}
      on.slide={wishes.make(:build(:adjust(value)))}
    />
  } else {
    <p class="hint">"Tap an empty socket to add one, or drag any part."</p>
  }
}

table outline_of(kind: Kind) -> Str {
  :bend   => "M2 13Q12 1 22 13L19 16Q12 8 5 16ZM8 19Q12 15 16 19L14 21Q12 19 10 21Z"
  :focus  => "M12 2Q20 12 12 22Q4 12 12 2Z"
  :spread => "M7 2H17Q10 12 17 22H7Q14 12 7 2Z"
  :twist  => "M11 2H15Q21 8 14 13Q9 17 13 22H9Q3 16 10 11Q15 7 11 2Z"
  :push   => "M14 2L5 14H11L10 22L19 10H13Z"
}
